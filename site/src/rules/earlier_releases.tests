import random
import test_tabs { css }
import ../changing_roster/rosters { by_name, opened, padded, roster_from, todays_entries, work_on }
import ../college/larkfield { alumni, current_roster, first_release_roster, fresh_ledger }
import ../helpers {
  chain_of, first_chain, first_release_text, left_on_profile, open_with, row_of, saved_text,
}
import ./opening { Opened }
import ./roster { Row }

// This is how the first release saved a ledger, so it has to go on being read.
const by_first_release = `{"offers":[`
  + `{"allowance":1,"is_opted_out":true},`
  + `{"allowance":2,"is_opted_out":false},`
  + `{"allowance":3,"is_opted_out":false}],"requests":[`
  + `{"introduction":0,"seeker":0,"target":2,"sender":0,"helper":1,"status":"agreed"},`
  + `{"introduction":0,"seeker":0,"target":2,"sender":1,"helper":2,"status":"canceled"},`
  + `{"introduction":2,"seeker":0,"target":2,"sender":0,"helper":1,"status":"waiting"},`
  + `{"introduction":2,"seeker":0,"target":2,"sender":1,"helper":2,"status":"waiting"}]}`

test "the first release's text has the same ledger as today's, in the first term" {
  found = open_for_crew(by_first_release, 3, first: rows_of(3))
  expect found is not none and found == open_for_crew(saved, 3)
  expect read_offers(by_first_release, rows_of(3))?.ledger.value.term == 1
}

test "the first release's text is refused if it's for a smaller or a larger roster" {
  larger = by_first_release.replace(`}],"requests"`, `},{"allowance":1}],"requests"`)
  expect read_ledger(by_first_release, rows_of(4)) is none
  expect read_ledger(larger, rows_of(3)) is none
  expect read_ledger(larger, rows_of(4)) is not none
}

test "what the first release saved means its own rows, whatever the file has now" {
  var ledger = Ledger(first_release_roster.map(row => row.offer))
  ledger.set_opted_out(row_of("Poppy", first_release_roster), true)
  expect ledger.set_allowance(row_of("Ingrid", first_release_roster), 3)
  expect ledger.draft(chain_of(["Maya", "Jonah", "Zadie", "Dev"], first_release_roster))
  ledger.agree(0)

  var entries = todays_entries.reversed().filter(entry => entry.member.name != "Stellan Berg")
  entries.insert(9, entries[9].renamed("Ada Newman"))
  found = opened(first_release_text(ledger.offers, ledger.requests), entries)
  (after, rows) = (found.ledger() else panic("it fits"), roster_from(entries))
  expect found.notice == Notice {} and after.is_opted_out(row_of("Poppy", rows))
  expect after.offers[row_of("Omar", rows)] == Offer { allowance: 2 }
  expect after.offers[row_of("Ingrid", rows)] == Offer { allowance: 3 }
  expect by_name(after, rows).map(request => "{request.helper} {request.status.name}")
    == ["Jonah Whitfield agreed", "Zadie Brooks waiting", "Dev Malhotra waiting"]
}

test "the first release's offers are kept when its requests can't be read, or are said to be lost"
    with test_tabs {
  var first = Ledger(first_release_roster.map(row => row.offer))
  expect first.draft(first_chain(first_release_roster))
  first.set_opted_out(row_of("Hugo", first_release_roster), true)
  text = first_release_text(first.offers, first.requests)

  tab = open_with(text.replace("waiting", "lost"))
  expect tab.has_text(css(".alert"), "Opt-outs and allowances have been kept.")
  expect left_on_profile(tab, "hugo-delacroix") == "Opted out"

  other = open_with(text.replace(`}],"requests"`, `},{"allowance":1}],"requests"`))
  expect other.has_text(css(".alert"), "opt-outs and allowances that you had set are lost")
}

test "spaces at either end of the names that an earlier release saved don't count" {
  var rng = random.new(each(1, 2, 3)), ledger = copy fresh_ledger
  var rows: List<Row> = copy current_roster
  work_on(edit ledger, alumni, edit rng)
  for edit row in rows { row.name = padded(row.name, edit rng) }
  text = saved_text(ledger, rows)
  expect opened(text, todays_entries) == Opened { fit: :fitting(ledger), notice: Notice {} }
}

// This is how later releases saved a roster, a notice and a flag, so it has to go on being read
// too.
const named = `{"offers":[{"allowance":5,"is_opted_out":true},{"allowance":4},{"allowance":3}],`
  + `"requests":[{"introduction":0,"seeker":2,"target":1,"sender":2,"helper":1}],"term":7,"roster":[`
  + `{"name":"Cox","offer":{"allowance":2}},`
  + `{"name":"Rower 1","offer":{"allowance":2}},`
  + `{"name":"Rower 0","offer":{"allowance":2}}],`
  + `"notice":{"has_lost_requests":false,"departed":["Coach"]},"is_carried_over":false}`

test "a ledger that was saved with a notice is read by name, and saves back the same" {
  found = open_for_crew(named, 3) else panic("it should be read")
  ledger = found.ledger() else panic("it fits")
  expect ledger.offers == [3, 4, 2].map(allowance => Offer { allowance }) and ledger.term == 7
  expect ledger.requests.map(request => (request.sender, request.helper)) == [(0, 1)]
  expect found.notice == Notice { departed: ["Coach", "Cox"] }
  again = Saved { ledger: Flat(ledger), roster: rows_of(3), notice: found.notice }
  expect open_for_crew(json.encode(again), 3) == found
}

test "an opt-out that an earlier release lost to a space comes back, if its notice still has it" {
  (row, notice) = each((`"Rower 1 "`, `"Rower 1"`), (`"Rower 1"`, `"Rower 1 "`))
  text = named.replace(`"Rower 1"`, row).replace(`"Coach"`, notice)
  found = open_for_crew(text, 3) else panic("it should be read")
  expect found.offers().map(offer => offer.is_opted_out) == [false, true, false]
  expect found.notice.departed == ["Cox"] and found.misfit() is none
}

test "two saved names that differ only by a space are still read, and the plain one is the member" {
  found = open_for_crew(named.replace("Cox", "Rower 1 "), 3) else panic("it should be read")
  expect found.offers()[1] == Offer { allowance: 4 } and found.ledger()?.requests.size == 1
  expect found.notice.departed == ["Coach", "Rower 1 "]
}
