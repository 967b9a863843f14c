// Whole terms of random work, on today's roster.
import random
import ./changing_roster/rosters { reopened, todays_entries }
import ./college/larkfield { alumni, graduates, fresh_ledger }
import ./rules/introductions { introductions_in }
import ./rules/ledger { Ledger, Status, Yes }
import ./rules/letters { letter_for }
import ./rules/network { Field, MemberId }
import ./rules/routes { Wish, find_routes, route_forgone }

// Looks for routes for a random wish, and checks what the claims leave out.
fn any_route(ledger: Ledger, edit rng: random.Rng) -> List<MemberId>? {
  wish = Wish {
    seeker: graduates[rng.below(graduates.size)],
    goal: :anyone_in(Field.all[rng.below(Field.all.size)]),
    max_go_betweens: u8(1 + rng.below(5)),
  }

  routes = find_routes(alumni, ledger, wish)
  scores = routes.map(route => route.weakest)
  expect scores == scores.sorted().reversed()
  expect Set.of(routes.map(route => route.chain)).size == routes.size
  if route_forgone(alumni, ledger, wish, scores.first() else 0) is some(forgone) {
    expect forgone.chain[1..].any(id => not ledger.can_ask(id))
  }

  if routes.is_empty() { none } else { routes[rng.below(routes.size)].chain }
}

// The claims say nothing of a call that panics, and small tests never wear a network out.
test "through a long term, the ledger agrees with a countdown and can be read back" {
  set_time_limit(120s)
  var rng = random.new(each(1, 2)), ledger = copy fresh_ledger
  var left = ledger.offers.map(offer => Int(offer.allowance))
  var chains = List<List<MemberId>>()
  for _ in 0..120 {
    if any_route(ledger, edit rng) is some(chain) {
      expect ledger.draft(chain)
      for helper in chain[1..] { left[helper] -= 1 }
      chains.insert(0, chain)
    }

    if chains.is_empty() { continue }
    id = rng.below(ledger.requests.size)
    request = ledger.requests[id]
    if request.status == :canceled {
      if ledger.restore(id) { left[request.helper] -= 1 }
    } else if ledger.is_next(id) and rng.below(2) == 0 {
      ledger.agree(id)
    } else {
      yeses = ledger.requests[id..].count(
        other => other.introduction == request.introduction and other.status == :agreed
      )
      ledger.cancel(id)
      if request.status == :waiting or yeses == 1 { left[request.helper] += 1 }
    }

    expect alumni.ids().map(one => ledger.left(one)) == left
  }

  expect left.count(count => count == 0) >= 20
  expect reopened(ledger, todays_entries, todays_entries) == ledger
  expect chains == introductions_in(ledger)
    .map(one => [one.seeker()] + one.steps.map(step => step.request.helper))
}

// Each round drafts a route, from an earlier yes if it can, and takes it as far as a no.
fn term_of_nos(take ledger: Ledger, rounds: Int, edit rng: random.Rng) -> Ledger {
  for _ in 0..rounds {
    first = ledger.requests.size
    seeker = graduates[rng.below(graduates.size)]
    from = List
      .filled_by(first, id => Yes { term: 0, id })
      .last_where(
        yes => ledger.giver_of(yes, seeker) is some(helper) and ledger.can_ask_for(seeker, helper)
      )
    wish = Wish {
      seeker,
      goal: :anyone_in(Field.all[rng.below(Field.all.size)]),
      max_go_betweens: 5,
      from,
    }

    route = find_routes(alumni, ledger, wish).first() else continue
    expect ledger.draft(route.chain, from: wish.from)
    no = first + rng.below(route.chain.size)
    for id in first..no { ledger.agree(id) }
    if no < ledger.requests.size { ledger.decline(no) }
  }

  ledger
}

test "after a long term of nos and follow-ups, each letter can be written, and all reads back" {
  set_time_limit(120s)
  var rng = random.new(each(1, 2))
  ledger = term_of_nos(fresh_ledger, 80, edit rng)
  expect ledger.requests.count(request => request.is_follow_up) >= 3
  for request in ledger.requests {
    expect letter_for(alumni, request, none).text().contains("once already") == request.is_follow_up
  }

  rows = todays_entries.reversed()
  expect reopened(reopened(ledger, todays_entries, rows), rows, todays_entries) == ledger
}

test "after a long term, taking back each no changes no other introduction, and all reads back" {
  set_time_limit(120s)
  var rng = random.new(each(1, 2))
  var ledger = term_of_nos(fresh_ledger, 80, edit rng), outcomes = Set<Status>()
  for id in 0..ledger.requests.size {
    before = copy ledger.requests
    if before[id].status != :declined { continue }
    ledger.take_back(id)
    outcomes.add(ledger.requests[id].status)
    for at, was in before {
      expect was.introduction == before[id].introduction or ledger.requests[at] == was
    }
  }

  expect outcomes.has(:waiting) and outcomes.has(:declined)
  expect reopened(ledger, todays_entries, todays_entries) == ledger
}
