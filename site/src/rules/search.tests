const people = 6

type Person = Size where it < people
type Strength = Int where 0 <= it <= full_strength
type Spare = Int where 0 <= it <= 3
type Limit = u8 where it <= 4

// Member 0 seeks member 5.
fn search_of(
  links: [(Person, Person, Strength)],
  spare: [Int] = [1; people],
  max_go_betweens: u8 = 4,
) -> Search {
  var strengths = List.filled(people, List.filled(people, 0))
  for (a, b, strength) in links {
    strengths[a][b] = strength
    strengths[b][a] = strength
  }

  Search {
    strengths,
    spare,
    is_target: List.filled_by(people, id => id == 5),
    seeker: 0,
    max_go_betweens,
  }
}

test "a longer chain wins if its weakest link is stronger, unless it's too long" {
  links: List<(Person, Person, Strength)> = [
    (0, 1, 100), (1, 5, 40), (0, 2, 41), (2, 3, 41), (3, 5, 41),
  ]
  expect search_of(links).strongest_chain() == [0, 2, 3, 5]
  expect search_of(links, max_go_betweens: 1).strongest_chain() == [0, 1, 5]
  expect search_of(links, max_go_betweens: 0).strongest_chain() is none
}

test "between equal chains, the helper with more to spare is asked" {
  links: List<(Person, Person, Strength)> = [(0, 1, 90), (1, 5, 50), (0, 2, 60), (2, 5, 50)]
  expect search_of(links, spare: [1, 1, 2, 1, 1, 1]).strongest_chain() == [0, 2, 5]
  expect search_of(links, spare: [1, 2, 2, 1, 1, 1]).strongest_chain() == [0, 1, 5]
}

// Tries every way to finish a chain.
fn every_chain(search: Search, start: List<MemberId>) -> List<List<MemberId>> {
  last = start[start.size - 1]
  if search.is_target[last] { return [start] }
  var chains = List<List<MemberId>>()
  for next in 0..search.spare.size {
    is_open = search.spare[next] > 0 and search.strengths[last][next] > 0 and not start.has(next)
    if is_open and start[1..].size <= search.max_go_betweens {
      chains.append(every_chain(search, start + [next]))
    }
  }

  chains
}

// A stronger weakest link is better, and after that a shorter chain.
fn merit(search: Search, chain: [MemberId]) -> (Int, Int) {
  var weakest = full_strength
  for at in 1..chain.size {
    weakest = min(weakest, search.strengths[chain[at - 1]][chain[at]])
  }

  (weakest, -chain.size)
}

test "it's as strong and as short as the best of every chain" (
  links: [(Person, Person, Strength); 14],
  spare: [Spare; people],
  max_go_betweens: Limit,
) {
  search = search_of(links, spare.map(count => Int(count)), max_go_betweens)
  expect search.strongest_chain().map(chain => merit(search, chain))
    == every_chain(search, [0]).map(chain => merit(search, chain)).max()
}
