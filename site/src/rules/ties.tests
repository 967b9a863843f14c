const crew = Group { id: "crew", name: "Crew", kind: :club, size: 10 }
const lecture = Group { id: "lecture", name: "Lecture", kind: :class, size: 300 }

fn stint(group: Group, first: u16, last: u16) -> Stint {
  Stint { group, years: Years { first, last } }
}

expect strength(10, 1) == 50
expect strength(10, 3) == 75
expect strength(300, 1) == 4
expect strength(4_000_000_000, 1) == 1

expect [24, 25, 49, 50, 69, 70].map(score => warmth(score))
  == [:faint, :familiar, :familiar, :warm, :warm, :close]

test "one year in common is a tie" {
  ties = ties_between([stint(crew, 2015, 2018)], [stint(crew, 2018, 2021)])
  expect ties.map(tie => (tie.years.label(), tie.strength())) == [("2018", 50)]
}

test "someone who joined the year after another left isn't tied to them" {
  expect best_tie([stint(crew, 2015, 2018)], [stint(crew, 2019, 2021)]) is none
}

test "the same years in different groups are no tie" {
  expect best_tie([stint(crew, 2015, 2018)], [stint(lecture, 2015, 2018)]) is none
  expect best_tie([], [stint(lecture, 2015, 2018)]) is none
}

test "two years in a boat beat four in a lecture hall" {
  ours = [stint(lecture, 2015, 2018), stint(crew, 2015, 2018)]
  theirs = [stint(crew, 2017, 2020), stint(lecture, 2015, 2018)]
  expected = Tie { group: crew, years: Years { first: 2017, last: 2018 } }
  expect best_tie(ours, theirs) == expected and best_tie(theirs, ours) == expected
  expect expected.years.label() == "2017–2018"
}
