import ./ledger { Offer }
import ./network { Member }
import ./ties { Group, Headcount, Stint }
import ./years { Years }

const ann = 0
const bo = 1
const cy = 2
const di = 3
const ed = 4
const flo = 5

fn stint(name: Str, size: Headcount, year: u16 = 2020) -> Stint {
  Stint {
    group: Group { id: name, name, kind: :club, size },
    years: Years { first: year, last: year },
  }
}

fn person(field: Field, stints: [Stint]) -> Member {
  Member { name: "", class_year: 2020, field, job: "Worker", topic: "", stints }
}

// Ann reaches Di by Bo and Cy over links of 50, 67 and 50, or by Ed over links of 25 and 84. Flo
// is in law too, but joined Ann's club a year too late.
const town = Network([
  person(:film, [stint("chess", 10), stint("choir", 30)]),
  person(:film, [stint("chess", 10), stint("darts", 5)]),
  person(:food, [stint("darts", 5), stint("tennis", 10)]),
  person(:law, [stint("tennis", 10), stint("duet", 2)]),
  person(:food, [stint("choir", 30), stint("duet", 2)]),
  person(:law, [stint("chess", 10, year: 2021)]),
])

const fresh = Ledger(List.filled(6, Offer { allowance: 1 }))
const to_law = Wish { seeker: ann, goal: :anyone_in(:law), max_go_betweens: 3 }

test "the strongest route comes first, and no route comes twice" {
  expect find_routes(town, fresh, to_law) == [
    Route { chain: [ann, bo, cy, di], weakest: 50, merit: :strongest },
    Route { chain: [ann, ed, di], weakest: 25, merit: :shorter },
  ]
  expect route_forgone(town, fresh, to_law, 50) is none
}

test "routes go around someone who has opted out or has nothing left" {
  var ledger = copy fresh
  if each(true, false) { ledger.set_opted_out(cy, true) } else { expect ledger.draft([bo, cy]) }
  expect find_routes(town, ledger, to_law).map(route => route.chain) == [[ann, ed, di]]
  expect route_forgone(town, ledger, to_law, 25)?.chain == [ann, bo, cy, di]
}

test "someone who said no is on none of that seeker's routes, but is on another's" {
  var ledger = Ledger(List.filled(6, Offer { allowance: 2 }))
  expect ledger.draft([ann, bo, cy, di])
  ledger.agree(0)
  ledger.decline(1)
  expect find_routes(town, ledger, to_law).map(route => route.chain) == [[ann, ed, di]]
  expect route_forgone(town, ledger, to_law, 25)?.chain == [ann, bo, cy, di]
  expect find_routes(town, ledger, Wish { ..to_law, goal: :person(cy) }).is_empty()
  expect find_routes(town, ledger, Wish { ..to_law, seeker: bo })[0].chain == [bo, cy, di]
}

test "there's no route to yourself, or to someone whose years never overlapped" {
  expect find_routes(town, fresh, Wish { ..to_law, goal: :person(each(ann, flo)) }).is_empty()
}

test "someone whom the seeker knows is asked directly" {
  expect find_routes(town, fresh, Wish { ..to_law, goal: :person(bo), max_go_betweens: 0 })
    == [Route { chain: [ann, bo], weakest: 50, merit: :strongest }]
}

test "someone who has been asked to meet the seeker isn't offered again" {
  var ledger = copy fresh
  expect ledger.set_allowance(di, 2) and ledger.draft([ann, ed, di])
  expect find_routes(town, ledger, to_law).is_empty()
}

// Ann reaches Di by Bo or by Cy, and every link is 50.
const fork = Network([
  person(:film, [stint("chess", 10)]),
  person(:film, [stint("chess", 10), stint("darts", 10)]),
  person(:film, [stint("chess", 10), stint("darts", 10)]),
  person(:law, [stint("darts", 10)]),
])

test "between equal routes, it's what a helper has left that counts, and not what they offered" {
  var ledger = Ledger(List.filled(4, Offer { allowance: 2 }))
  expect ledger.set_allowance(bo, 3)
  expect find_routes(fork, ledger, to_law)[0].chain == [ann, bo, di]
  expect ledger.draft([cy, bo]) and ledger.draft([di, bo])
  expect find_routes(fork, ledger, to_law) == [
    Route { chain: [ann, cy, di], weakest: 50, merit: :strongest },
    Route { chain: [ann, bo, di], weakest: 50, merit: :spares(cy) },
  ]
}

test "the route that was passed over goes by someone who can be asked, where it makes no odds" {
  var ledger = Ledger(List.filled(4, Offer { allowance: 2 }))
  for member in [bo, di] { ledger.set_opted_out(member, true) }
  expect route_forgone(fork, ledger, to_law, 0)?.chain == [ann, cy, di]
}

// Ann's introduction to Di, by way of Bo and Cy, has had two yeses and then Di's no.
fn declined_by_di() -> Ledger {
  var ledger = Ledger(List.filled(6, Offer { allowance: 2 }))
  expect ledger.draft([ann, bo, cy, di])
  for id in 0..2 { ledger.agree(id) }
  ledger.decline(2)
  ledger
}

test "carrying on never goes back through the seeker, or through another yes" {
  wish = Wish {
    seeker: ann,
    goal: :person(each(bo, cy, ed)),
    max_go_betweens: 5,
    from: Yes { term: 0, id: each(0, 1) },
  }

  expect find_routes(town, declined_by_di(), wish).is_empty()
}
