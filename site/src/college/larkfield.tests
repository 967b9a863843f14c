import format { Flat }
import json
import random
import ../helpers { chain_of, first_release_text, row_of, saved_text }
import ../rules/introductions { introductions_in }
import ../rules/ledger { Status, Yes }
import ../rules/letters { letter_for }
import ../rules/opening { Opened, open, start_term }
import ../rules/routes { Route, Wish, find_routes, route_forgone }
import ../rules/saving { Notice, Saved, read_ledger }

expect read_stint("crew 2019-2023")?.years == Years { first: 2019, last: 2023 }
expect read_stint("econ 2021")?.years == Years { first: 2021, last: 2021 }
expect read_stint(each("crew", "crew 2023-2019", "chess 2020", "crew soon")) is none

test "every member and group has an address of their own" {
  for id, one in alumni.members { expect alumni.find(one.slug()) == id }
  for group in groups { expect find_group(group.id) == group }
  expect alumni.find("lucia-ferrer") == row_of("Lucía")
}

test "no graduate knows anybody in the field that they hope to enter" {
  expect graduates.size == 8
  for id in graduates {
    known = alumni.contacts(id).filter(contact => member(contact.id).works_in(member(id).field))
    expect known.map(contact => member(contact.id).name) == []
  }
}

test "no group ever holds more members than its size" {
  for group in groups {
    seats = alumni.seats(group)
    expect seats.size >= 2
    for year in 1985..=2026 {
      expect seats.count(seat => seat.years.has(u16(year))) <= group.size
    }
  }
}

test "a link is as strong both ways" {
  for id in alumni.ids() {
    expect alumni.strengths[id] == alumni.strengths.map(row => row[id])
  }
}

test "contacts come strongest first, each by their best tie" {
  contacts = alumni.contacts(row_of("Maya"))
    .map(contact => "{member(contact.id).name} {contact.tie.group.id} {contact.tie.strength()}")
  expect contacts == [
    "Jonah Whitfield buttery 63",
    "Poppy Lang buttery 63",
    "Arlo Finch crew 46",
    "Tess Holloway crew 46",
    "Eli Navarro buttery 46",
    "Theo Lindqvist econ 4",
  ]
}

test "every graduate begins with a choice of routes" {
  for seeker in graduates {
    wish = Wish { seeker, goal: :anyone_in(member(seeker).field), max_hops: 4 }
    routes = find_routes(alumni, opening_ledger, wish)
    expect routes.size >= 2
  }
}

test "the other routes are the best with one hop fewer, and the best without each helper" {
  seeker = graduates[each(0..graduates.size)]
  wish = Wish { seeker, goal: :anyone_in(Field.all[each(0..Field.all.size)]), max_hops: 5 }
  routes = find_routes(alumni, opening_ledger, wish)
  best = routes[0].chain

  shorter = Wish { ..wish, max_hops: u8(best.size - 2) }
  var searches: List<List<Route>> = [find_routes(alumni, opening_ledger, shorter)]
  for helper in best[1..] {
    var without = copy opening_ledger
    without.set_opted_out(helper, true)
    searches.push(find_routes(alumni, without, wish))
  }

  var others = List<Route>()
  for found in searches {
    if found.first() is some(route) and not others.has(route) and others.size < 3 {
      others.push(route)
    }
  }

  others.sort_by(route => (-route.weakest, route.chain.size))
  expect routes[1..].map(route => route.chain) == others.map(route => route.chain)
}

// Looks for routes for a random wish, and checks what the claims leave out.
fn any_route(ledger: Ledger, edit rng: random.Rng) -> List<MemberId>? {
  wish = Wish {
    seeker: graduates[rng.below(graduates.size)],
    goal: :anyone_in(Field.all[rng.below(Field.all.size)]),
    max_hops: u8(2 + rng.below(5)),
  }

  routes = find_routes(alumni, ledger, wish)
  scores = routes.map(route => route.weakest)
  expect scores == scores.sorted().reversed()
  expect Set.of(routes.map(route => route.chain)).size == routes.size
  if route_forgone(alumni, ledger, wish, scores.first() else 0) is some(forgone) {
    expect forgone.chain[1..].any(id => not ledger.can_ask(id))
  }

  if routes.is_empty() { none } else { routes[rng.below(routes.size)].chain }
}

// The claims say nothing of a call that panics, and small tests never wear a network out.
test "through a long term, the ledger agrees with a countdown and can be read back" {
  set_time_limit(120s)
  var rng = random.new(each(1, 2)), ledger = copy opening_ledger
  var left = ledger.offers.map(offer => Int(offer.allowance))
  var chains = List<List<MemberId>>()
  for _ in 0..120 {
    if any_route(ledger, edit rng) is some(chain) {
      expect ledger.draft(chain)
      for helper in chain[1..] { left[helper] -= 1 }
      chains.insert(0, chain)
    }

    if chains.is_empty() { continue }
    id = rng.below(ledger.requests.size)
    request = ledger.requests[id]
    if request.status == :canceled {
      if ledger.restore(id) { left[request.helper] -= 1 }
    } else if ledger.is_next(id) and rng.below(2) == 0 {
      ledger.agree(id)
    } else {
      yeses = ledger.requests[id..].count(
        other => other.introduction == request.introduction and other.status == :agreed
      )
      ledger.cancel(id)
      if request.status == :waiting or yeses == 1 { left[request.helper] += 1 }
    }

    expect alumni.ids().map(one => ledger.left(one)) == left
  }

  expect left.count(count => count == 0) >= 20
  expect reopened(ledger, member_rows, member_rows) == ledger
  expect chains == introductions_in(ledger)
    .map(one => [one.seeker()] + one.steps.map(step => step.request.helper))
}

// Each round drafts a route, from an earlier yes if it can, and takes it as far as a no.
fn term_of_nos(take ledger: Ledger, rounds: Int, edit rng: random.Rng) -> Ledger {
  for _ in 0..rounds {
    first = ledger.requests.size
    seeker = graduates[rng.below(graduates.size)]
    from = List
      .filled_by(first, id => Yes { term: 0, id })
      .last_where(
        yes => ledger.giver_of(yes, seeker) is some(helper) and ledger.can_ask_for(seeker, helper)
      )
    wish = Wish {
      seeker,
      goal: :anyone_in(Field.all[rng.below(Field.all.size)]),
      max_hops: 6,
      from,
    }

    route = find_routes(alumni, ledger, wish).first() else continue
    expect ledger.draft(route.chain, from: wish.from)
    no = first + rng.below(route.chain.size)
    for id in first..no { ledger.agree(id) }
    if no < ledger.requests.size { ledger.decline(no) }
  }

  ledger
}

test "after a long term of nos and follow-ups, each letter can be written, and all reads back" {
  set_time_limit(120s)
  var rng = random.new(each(1, 2))
  ledger = term_of_nos(opening_ledger, 80, edit rng)
  expect ledger.requests.count(request => request.is_follow_up) >= 3
  for request in ledger.requests {
    expect letter_for(alumni, request, none).text().contains("once already") == request.is_follow_up
  }

  rows = member_rows.reversed()
  expect reopened(reopened(ledger, member_rows, rows), rows, member_rows) == ledger
}

test "after a long term, taking back each no changes no other introduction, and all reads back" {
  set_time_limit(120s)
  var rng = random.new(each(1, 2))
  var ledger = term_of_nos(opening_ledger, 80, edit rng), outcomes = Set<Status>()
  for id in 0..ledger.requests.size {
    before = copy ledger.requests
    if before[id].status != :declined { continue }
    ledger.take_back(id)
    outcomes.add(ledger.requests[id].status)
    for at, was in before {
      expect was.introduction == before[id].introduction or ledger.requests[at] == was
    }
  }

  expect outcomes.has(:waiting) and outcomes.has(:declined)
  expect reopened(ledger, member_rows, member_rows) == ledger
}

// Tries every way to finish a chain that has reached the one whose yes it carries on from. It
// returns the weakest link and the size of each.
fn ways_on(
  chain: List<MemberId>,
  weakest: Int,
  wish: Wish,
  usable: [MemberId],
) -> List<(Int, Int)> {
  var ways = List<(Int, Int)>()
  last = chain[chain.size - 1]
  if chain.size > 2 and wish.goal.is_met_by(alumni, last) { ways.push((weakest, -chain.size)) }
  for next in usable {
    score = alumni.strengths[last][next]
    if score > 0 and not chain.has(next) and chain.size <= wish.max_hops {
      ways.append(ways_on(chain + [next], min(weakest, score), wish, usable))
    }
  }

  ways
}

test "from each yes before a no, the first route is the best of every way to carry on" {
  set_time_limit(120s)
  seeker = graduates[each(0..graduates.size)]
  wish = Wish { seeker, goal: :anyone_in(member(seeker).field), max_hops: 4 }
  var ledger = copy opening_ledger
  first = find_routes(alumni, ledger, wish)[0].chain
  for id in first { expect ledger.set_allowance(id, 3) }
  expect ledger.draft(first)
  for id in 0..first.size - 2 { ledger.agree(id) }
  ledger.decline(first.size - 2)

  usable = alumni.ids().filter(id => not ledger.is_opted_out(id) and not first.has(id))
  for id in 0..first.size - 2 {
    for field in Field.all {
      onward = Wish { ..wish, goal: :anyone_in(field), from: Yes { term: 0, id } }
      start: List<MemberId> = [seeker, first[id + 1]]
      routes = find_routes(alumni, ledger, onward)
      expect routes.first().map(route => (route.weakest, -route.chain.size))
        == ways_on(start, 100, onward, usable).max()
      for route in routes {
        expect route.chain.starts_with(start) and route.chain[2..].all(one => usable.has(one))
      }
    }
  }
}

fn roster_from(rows: [MemberRow]) -> Roster {
  roster_of(rows.map(row => OfferRow {
    name: row.name,
    allowance: row.allowance,
    is_opted_out: row.is_opted_out,
  }))
}

fn network_from(rows: [MemberRow]) -> Network { Network(rows.map(row => read_member(row))) }

// What a page that's built with these rows makes of a saved text.
fn opened(text: Str, rows: [MemberRow]) -> Opened {
  saved = read_ledger(text, first_roster) else panic("it can be read")
  open(saved, network_from(rows), roster_from(rows))
}

// What a browser that saved a ledger under one members.csv makes of it under another.
fn reopened(ledger: Ledger, was: [MemberRow], now: [MemberRow]) -> Ledger {
  opened(saved_text(ledger, roster_from(was)), now).ledger
}

test "an opt-out stays with its member when two rows are swapped" {
  var ledger = copy opening_ledger, rows = copy member_rows
  ledger.set_opted_out(row_of("Poppy"), true)
  rows.swap(row_of("Poppy"), row_of("Omar"))
  after = reopened(ledger, member_rows, rows)
  expect after.is_opted_out(row_of("Poppy", roster_from(rows)))
  expect not after.is_opted_out(row_of("Omar", roster_from(rows)))
}

test "what the first release saved means its own rows, whatever the file has now" {
  var ledger = Ledger(first_roster.map(row => row.offer))
  ledger.set_opted_out(row_of("Poppy", first_roster), true)
  expect ledger.set_allowance(row_of("Ingrid", first_roster), 3)
  expect ledger.draft(chain_of(["Maya", "Jonah", "Zadie", "Dev"], first_roster))
  ledger.agree(0)
  text = first_release_text(ledger.offers, ledger.requests)

  var rows = member_rows.reversed().filter(row => row.name != "Stellan Berg")
  rows.insert(9, MemberRow { ..rows[9], name: "Ada Newman" })
  saved = opened(text, rows)
  after = saved.ledger
  expect saved.notice == Notice {} and after.is_opted_out(row_of("Poppy", roster_from(rows)))
  expect after.offers[row_of("Omar", roster_from(rows))] == Offer { allowance: 2 }
  expect after.offers[row_of("Ingrid", roster_from(rows))] == Offer { allowance: 3 }
  expect by_name(after, rows).map(request => "{request.helper} {request.status.name}")
    == ["Jonah Whitfield agreed", "Zadie Brooks waiting", "Dev Malhotra waiting"]
}

// A spreadsheet can leave any of these at either end of a cell.
fn padded(text: Str, edit rng: random.Rng) -> Text {
  spaces = ["", " ", "  ", "\t", "\u{a0}"]
  "{spaces[rng.below(spaces.size)]}{text}{spaces[rng.below(spaces.size)]}"
}

test "spaces at either end of a name or a job change no member" (seed: u64) {
  var rng = random.new(seed), rows = copy member_rows
  for edit row in rows {
    row.name = padded(row.name, edit rng)
    row.job = padded(row.job else "", edit rng)
  }

  expect read_members(rows) == alumni.members and roster_from(rows) == current_roster
}

test "nor does it matter if an earlier release saved the names with such spaces" {
  var rng = random.new(each(1, 2, 3)), ledger = copy opening_ledger
  var rows: List<Row> = copy current_roster
  work_on(edit ledger, alumni, edit rng)
  for edit row in rows { row.name = padded(row.name, edit rng) }
  text = saved_text(ledger, rows)
  expect opened(text, member_rows) == Opened { ledger, notice: Notice {}, misfit: none }
}

// Next year's file, in a new order. A few have left, joined or been renamed, and a few have had
// their allowance, their mark or their groups changed.
fn next_year(rows: [MemberRow], year: Int, edit rng: random.Rng) -> List<MemberRow> {
  var next = List<MemberRow>()
  for row in rows {
    match rng.below(60) {
      0 => {}
      1 => next.push(MemberRow { ..row, name: "{row.name} {year}" })
      2 => next.extend([row, MemberRow { ..row, name: "{row.name} Jr. {year}" }])
      3..=9 => next.push(MemberRow { ..row, is_opted_out: not row.is_opted_out })
      10..=19 => next.push(MemberRow { ..row, allowance: rng.below(7) })
      20..=23 => next.push(MemberRow { ..row, stints: rows[rng.below(rows.size)].stints })
      else => next.push(row)
    }
  }

  rng.shuffle(edit next)
  next
}

// The officer changes some offers, and takes a few introductions part of the way.
fn work_on(edit ledger: Ledger, network: Network, edit rng: random.Rng) {
  count = network.members.size
  for _ in 0..10 {
    _ = ledger.set_allowance(rng.below(count), rng.below(7))
    ledger.set_opted_out(rng.below(count), rng.below(2) == 0)
  }

  for _ in 0..3 {
    wish = Wish { seeker: rng.below(count), goal: :person(rng.below(count)), max_hops: 4 }
    first = ledger.requests.size
    route = find_routes(network, ledger, wish).first() else continue
    expect ledger.draft(route.chain)
    if rng.below(2) == 0 { ledger.agree(first) }
    if rng.below(4) == 0 { ledger.cancel(ledger.requests.size - 1) }
  }
}

data NamedRequest { seeker: Text, target: Text, sender: Text, helper: Text, status: Status }

fn by_name(ledger: Ledger, rows: [MemberRow]) -> List<NamedRequest> {
  ledger.requests.map(request => NamedRequest {
    seeker: rows[request.seeker].name,
    target: rows[request.target].name,
    sender: rows[request.sender].name,
    helper: rows[request.helper].name,
    status: request.status,
  })
}

test "however the file changes from year to year, each name keeps its own offer and requests" {
  set_time_limit(120s)
  var rng = random.new(each(1, 2, 3)), rows = copy member_rows, ledger = copy opening_ledger
  var outcomes = Set<(Bool, Bool)>()
  for year in 2027..2067 {
    work_on(edit ledger, network_from(rows), edit rng)
    next = next_year(rows, year, edit rng)
    (network, roster) = (network_from(next), roster_from(next))
    var saved = Saved { ledger: Flat(ledger), roster: roster_from(rows) }
    found = opened(json.encode(saved), next)

    var requests = by_name(ledger, rows), offers = List<Offer>()
    for row in next {
      var offer = Offer { allowance: row.allowance, is_opted_out: row.is_opted_out }
      if rows.find_where(was => was.name == row.name) is some(id) {
        offer = ledger.offers[id]
        if row.is_opted_out and not rows[id].is_opted_out {
          offer.is_opted_out = true
          for edit request in requests {
            is_theirs = request.helper == row.name
              or (request.sender == row.name and request.seeker != row.name)
            if is_theirs and request.status == :waiting { request.status = :canceled }
          }
        }
      }

      offers.push(offer)
    }

    names = next.map(row => row.name)
    var gone = Set<Text>(), unlinked = Set<List<Text>>()
    for request in requests {
      pair = [request.sender, request.helper].sorted()
      for name in pair.filter(name => not names.has(name)) { gone.add(name) }
      if pair.filter_map(name => names.find(name)) is [one, other]
          and network.tie(one, other) is none {
        unlinked.add(pair)
      }
    }

    outcomes.add((gone.is_empty(), unlinked.is_empty()))
    expect (found.misfit is none) == (gone.is_empty() and unlinked.is_empty())
    expect found.ledger.term == ledger.term
    var after = copy found.ledger
    if found.misfit is some(misfit) {
      expect misfit.gone.size == gone.size and misfit.gone.all(name => gone.has(name))
      expect misfit.unlinked.size == unlinked.size
        and misfit.unlinked.all(pair => unlinked.has([pair.0, pair.1].sorted()))
      expect misfit.used == names.map(name => {
        by_name(ledger, rows)
          .count(request => request.helper == name and request.status != :canceled)
      })

      expect start_term(edit saved, ledger.term, network, roster)
      after = saved.ledger.value
      expect after.term == ledger.term + 1
      requests.clear()
    }

    expect after.offers == offers and by_name(after, next) == requests
    (rows, ledger) = (next, after)
  }

  expect outcomes.has((true, true)) and outcomes.has((true, false)) and outcomes.has((false, true))
}
