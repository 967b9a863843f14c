import ./network { Member, Network }
import ./opening { Opened, open }
import ./roster { Row }
import ./ties { Group, Stint }
import ./years { Years }

fn rower(first: u16, last: u16) -> Member {
  group = Group { id: "crew", name: "Crew", kind: :club, size: 10 }
  stints: List<Stint> = [Stint { group, years: Years { first, last } }]
  Member { name: "", class_year: last, field: :law, job: none, topic: "", stints }
}

// Each of them overlaps with just the one before and the one after.
fn crew_of(count: u16) -> Network {
  Network(List.filled_by(count, id => rower(u16(2020 + id), u16(2021 + id))))
}

fn rows_of(count: u16) -> Roster {
  List.filled_by(count, id => Row { name: "Rower {id}", offer: Offer { allowance: 2 } })
}

// Today's text has its own roster, so it needs no `first`.
fn open_for_crew(text: Str, count: u16, first: Roster = []) -> Opened? {
  open(try read_ledger(text, first), crew_of(count), rows_of(count))
}

fn read_for_crew(text: Str, count: u16) -> Ledger? {
  open_for_crew(text, count).map(found => found.ledger() else panic("the requests fit"))
}

// How today's text ends, after the requests.
fn ending_for(count: u16) -> Text {
  `"term":0,"roster":`
    + json.encode(rows_of(count))
    + `,"notice":{"has_lost_requests":false,"departed":[]}}`
}

const saved = `{"offers":[`
  + `{"allowance":1,"is_opted_out":true},`
  + `{"allowance":2,"is_opted_out":false},`
  + `{"allowance":3,"is_opted_out":false}],"requests":[`
  + `{"introduction":0,"seeker":0,"target":2,"sender":0,"helper":1,"status":"agreed"},`
  + `{"introduction":0,"seeker":0,"target":2,"sender":1,"helper":2,"status":"canceled"},`
  + `{"introduction":2,"seeker":0,"target":2,"sender":0,"helper":1,"status":"waiting"},`
  + `{"introduction":2,"seeker":0,"target":2,"sender":1,"helper":2,"status":"waiting"}],`
  + ending_for(3)

test "a saved ledger keeps its opt-outs, allowances and answers" {
  ledger = read_for_crew(saved, 3) else panic("it should be read")
  expect ledger.offers.map(offer => (offer.allowance, offer.is_opted_out))
    == [(1, true), (2, false), (3, false)]
  expect ledger.requests.map(request => request.status) == [:agreed, :canceled, :waiting, :waiting]
}

test "a ledger is saved with its roster, and with an empty notice" {
  ledger = read_for_crew(saved, 3) else panic("it should be read")
  text = json.encode(Saved { ledger: Flat(ledger), roster: rows_of(3) })
  expect text.replace(`,"is_follow_up":false`, "") == saved
}

test "a ledger that breaks a rule is refused" {
  (sound, damaged) = each(
    (`"allowance":2`, `"allowance":1`),  // More is used than was offered.
    (`"allowance":3`, `"allowance":7`),  // An allowance is too large.
    (`3,"is_opted_out":false`, `3,"is_opted_out":true`),  // A request waits on an opt-out.
    (`"canceled"`, `"agreed"`),  // The target is asked twice.
    (`"introduction":2`, `"introduction":0`),  // Two introductions share a number.
    (`"introduction":2`, `"introduction":4`),  // The next one drafted would share this.
    (`"sender":1`, `"sender":2`),  // A request doesn't come from the helper before.
    (`"seeker":0`, `"seeker":1`),  // A chain doesn't start at its seeker.
    (`"target":2`, `"target":0`),  // It doesn't end at its target.
    (`0,"target":2,"sender":1`, `1,"target":2,"sender":1`),  // It changes seekers partway.
    (`]}`, ""),  // The text is cut short.
  )
  expect read_for_crew(saved.replace(sound, damaged), 3) is none
}

test "a saved no is read, unless a request to that helper for that graduate is waiting" {
  declined = saved.replace(`"agreed"`, `"declined"`)
  expect read_for_crew(declined, 3) is none
  expect read_for_crew(declined.replace(`"waiting"`, `"canceled"`), 3)?.has_refused(0, 1) == true
}

test "a ledger is refused if it names a stranger, and doesn't fit if its pair never overlapped" {
  (seeker, target, is_read) = each((0, 1, true), (0, 2, true), (3, 1, false), (1, 3, false))
  text = saved.cut_text(`"requests"`).0
    + `"requests":[{"introduction":0,`
    + "\"seeker\":{seeker},\"target\":{target},\"sender\":{seeker},\"helper\":{target}"
    + `}],`
    + ending_for(3)
  opened = open_for_crew(text, 3)
  expect (opened is not none) == is_read and (opened?.misfit() is not none) == (target == 2)
}

// This is how a no and a follow-up are saved. Rower 0 never overlapped with rower 2.
const carried_on =
  `{"offers":[{"allowance":2},{"allowance":2},{"allowance":2},{"allowance":2}],"requests":[`
    + `{"introduction":0,"seeker":0,"target":3,"sender":0,"helper":1,"status":"agreed"},`
    + `{"introduction":0,"seeker":0,"target":3,"sender":1,"helper":2,"status":"agreed"},`
    + `{"introduction":0,"seeker":0,"target":3,"sender":2,"helper":3,"status":"declined"},`
    + `{"introduction":3,"seeker":0,"target":1,"sender":0,"helper":2,"is_follow_up":true},`
    + `{"introduction":3,"seeker":0,"target":1,"sender":2,"helper":1}],`
    + ending_for(4)

test "a saved follow-up needs no tie, but it does need its yes in a declined introduction" {
  expect read_for_crew(carried_on, 4)?.requests[3].is_follow_up == true
  expect open_for_crew(carried_on.replace(`:true`, `:false`), 4)?.misfit()?.unlinked
    == [("Rower 0", "Rower 2")]
  (sound, damaged) = each(
    (`"declined"`, `"canceled"`),
    (`2,"status":"agreed"`, `2,"status":"canceled"`),
    (`"sender":2,"helper":1`, `"sender":2,"helper":1,"is_follow_up":true`),
  )
  expect read_for_crew(carried_on.replace(sound, damaged), 4) is none
}

test "a term that starts over isn't taken for the one before" {
  expect read_for_crew(saved, 3)?.term == 0 and read_offers(saved, [])?.ledger.value.term == 1
}

test "a saved roster is refused if it repeats a name, or doesn't match the offers" {
  text = saved.replace(json.encode(rows_of(3)[1]) + ",", each("", json.encode(rows_of(3)[0]) + ","))
  expect read_for_crew(text, 3) is none and read_offers(text, rows_of(3)) is none
}
