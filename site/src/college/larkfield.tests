import random
import ../changing_roster/rosters { padded }
import ../helpers { row_of }
import ../rules/ledger { Yes }
import ../rules/routes { Route, Wish, find_routes }

expect read_stint("crew 2019-2023")?.years == Years { first: 2019, last: 2023 }
expect read_stint("econ 2021")?.years == Years { first: 2021, last: 2021 }
expect read_stint(each("crew", "crew 2023-2019", "chess 2020", "crew soon")) is none

test "every member and group has an address of their own" {
  for id, one in alumni.members { expect alumni.find(one.slug()) == id }
  for group in groups { expect find_group(group.id) == group }
  expect alumni.find("lucia-ferrer") == row_of("Lucía")
}

test "no graduate knows anybody in the field that they hope to enter" {
  expect graduates.size == 8
  for id in graduates {
    known = alumni.contacts(id).filter(contact => member(contact.id).works_in(member(id).field))
    expect known.map(contact => member(contact.id).name) == []
  }
}

test "no group ever holds more members than its size" {
  for group in groups {
    memberships = alumni.memberships(group)
    expect memberships.size >= 2
    for year in 1985..=2026 {
      expect memberships.count(one => one.years.has(u16(year))) <= group.size
    }
  }
}

test "a link is as strong both ways" {
  for id in alumni.ids() {
    expect alumni.strengths[id] == alumni.strengths.map(row => row[id])
  }
}

test "contacts come strongest first, each by their best tie" {
  contacts = alumni.contacts(row_of("Maya"))
    .map(contact => "{member(contact.id).name} {contact.tie.group.id} {contact.tie.strength()}")
  expect contacts == [
    "Jonah Whitfield buttery 63",
    "Poppy Lang buttery 63",
    "Arlo Finch crew 46",
    "Tess Holloway crew 46",
    "Eli Navarro buttery 46",
    "Theo Lindqvist econ 4",
  ]
}

test "every graduate begins with a choice of routes" {
  for seeker in graduates {
    wish = Wish { seeker, goal: :anyone_in(member(seeker).field), max_go_betweens: 3 }
    routes = find_routes(alumni, fresh_ledger, wish)
    expect routes.size >= 2
  }
}

test "the other routes are the best with one hop fewer, and the best without each helper" {
  seeker = graduates[each(0..graduates.size)]
  wish = Wish { seeker, goal: :anyone_in(Field.all[each(0..Field.all.size)]), max_go_betweens: 4 }
  routes = find_routes(alumni, fresh_ledger, wish)
  best = routes[0].chain

  var searches = List<List<Route>>()
  if u8.of(best.size - 3) is some(fewer) {
    searches.push(find_routes(alumni, fresh_ledger, Wish { ..wish, max_go_betweens: fewer }))
  }

  for helper in best[1..] {
    var without = copy fresh_ledger
    without.set_opted_out(helper, true)
    searches.push(find_routes(alumni, without, wish))
  }

  var others = List<Route>()
  for found in searches {
    if found.first() is some(route) and not others.has(route) and others.size < 3 {
      others.push(route)
    }
  }

  others.sort_by(route => (-route.weakest, route.chain.size))
  expect routes[1..].map(route => route.chain) == others.map(route => route.chain)
}

// Tries every way to finish a chain that has reached the one whose yes it carries on from. It
// returns the weakest link and the size of each.
fn ways_on(
  chain: List<MemberId>,
  weakest: Int,
  wish: Wish,
  usable: [MemberId],
) -> List<(Int, Int)> {
  var ways = List<(Int, Int)>()
  last = chain[chain.size - 1]
  if chain.size > 2 and wish.goal.is_met_by(alumni, last) { ways.push((weakest, -chain.size)) }
  for next in usable {
    score = alumni.strengths[last][next]
    if score > 0 and not chain.has(next) and chain[1..].size <= wish.max_go_betweens {
      ways.append(ways_on(chain + [next], min(weakest, score), wish, usable))
    }
  }

  ways
}

test "from each yes before a no, the first route is the best of every way to carry on" {
  set_time_limit(120s)
  seeker = graduates[each(0..graduates.size)]
  wish = Wish { seeker, goal: :anyone_in(member(seeker).field), max_go_betweens: 3 }
  var ledger = copy fresh_ledger
  first = find_routes(alumni, ledger, wish)[0].chain
  for id in first { expect ledger.set_allowance(id, 3) }
  expect ledger.draft(first)
  for id in 0..first.size - 2 { ledger.agree(id) }
  ledger.decline(first.size - 2)

  usable = alumni.ids().filter(id => not ledger.is_opted_out(id) and not first.has(id))
  for id in 0..first.size - 2 {
    for field in Field.all {
      onward = Wish { ..wish, goal: :anyone_in(field), from: Yes { term: 0, id } }
      start: List<MemberId> = [seeker, first[id + 1]]
      routes = find_routes(alumni, ledger, onward)
      expect routes.first().map(route => (route.weakest, -route.chain.size))
        == ways_on(start, 100, onward, usable).max()
      for route in routes {
        expect route.chain.starts_with(start) and route.chain[2..].all(one => usable.has(one))
      }
    }
  }
}

test "spaces at either end of a name or a job change no member" (seed: u64) {
  var rng = random.new(seed), rows = copy member_rows
  for edit row in rows {
    row.name = padded(row.name, edit rng)
    row.job = padded(row.job else "", edit rng)
  }

  offers = rows.map(row => OfferRow {
    name: row.name,
    allowance: row.allowance,
    is_opted_out: row.is_opted_out,
  })

  expect read_members(rows) == alumni.members and roster_of(offers) == current_roster
}
