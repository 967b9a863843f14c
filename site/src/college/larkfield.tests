import ../rules/routes { Wish, find_routes }

expect read_stint("crew 2019-2023")?.years == Years { first: 2019, last: 2023 }
expect read_stint("econ 2021")?.years == Years { first: 2021, last: 2021 }
expect read_stint(each("crew", "crew 2023-2019", "chess 2020", "crew soon")) is none

test "every member and group has an address of their own" {
  for id, one in alumni.members { expect alumni.find(one.slug()) == id }
  for group in groups { expect find_group(group.id) == group }
  expect alumni.find("lucia-ferrer") == 4
}

test "no graduate knows anybody in the field that they hope to enter" {
  expect graduates.size == 8
  for id in graduates {
    known = alumni.contacts(id).filter(contact => member(contact.id).works_in(member(id).field))
    expect known.map(contact => member(contact.id).name) == []
  }
}

test "no group ever holds more members than its size" {
  for group in groups {
    seats = alumni.seats(group)
    expect seats.size >= 2
    for year in 1985..=2026 {
      expect seats.count(seat => seat.years.has(year)) <= group.size
    }
  }
}

// A tie counts the years of one stint each, so a second stint would be scored apart from the first.
test "nobody has two stints in one group, and a link is as strong both ways" {
  for id, one in alumni.members {
    expect Set.of(one.stints.map(stint => stint.group.id)).size == one.stints.size
    expect alumni.strengths[id] == alumni.strengths.map(row => row[id])
  }
}

test "contacts come strongest first, each by their best tie" {
  contacts = alumni.contacts(0)
    .map(contact => "{member(contact.id).name} {contact.tie.group.id} {contact.tie.strength()}")
  expect contacts == [
    "Jonah Whitfield buttery 63",
    "Poppy Lang buttery 63",
    "Arlo Finch crew 46",
    "Tess Holloway crew 46",
    "Eli Navarro buttery 46",
    "Theo Lindqvist econ 4",
  ]
}

test "every graduate begins with a choice of routes" {
  for seeker in graduates {
    wish = Wish { seeker, goal: :anyone_in(member(seeker).field), max_hops: 4 }
    routes = find_routes(alumni, opening_ledger, wish)
    expect routes.size >= 2
  }
}
