import ./years { describe_years }

const crew = Group { id: "crew", name: "Crew", kind: :club, size: 10 }
const lecture = Group { id: "lecture", name: "Lecture", kind: :class, size: 300 }

fn stint(group: Group, first: u16, last: u16) -> Stint {
  Stint { group, years: Years { first, last } }
}

expect strength(10, 1) == 50
expect strength(10, 3) == 75
expect strength(300, 1) == 4
expect strength(4_000_000_000, 1) == 1

expect [24, 25, 49, 50, 69, 70].map(score => warmth(score))
  == [:faint, :familiar, :familiar, :warm, :warm, :close]

test "one year in common is a tie" {
  tie = tie_in(crew, [stint(crew, 2015, 2018)], [stint(crew, 2018, 2021)])
  expect tie.map(found => (describe_years(found.years), found.strength())) == ("2018", 50)
}

test "someone who joined the year after another left isn't tied to them" {
  expect best_tie([stint(crew, 2015, 2018)], [stint(crew, 2019, 2021)]) is none
}

test "the same years in different groups are no tie" {
  expect best_tie([stint(crew, 2015, 2018)], [stint(lecture, 2015, 2018)]) is none
  expect best_tie([], [stint(lecture, 2015, 2018)]) is none
}

test "two years in a boat beat four in a lecture hall" {
  ours = [stint(lecture, 2015, 2018), stint(crew, 2015, 2018)]
  theirs = [stint(crew, 2017, 2020), stint(lecture, 2015, 2018)]
  expected = Tie { group: crew, years: [2017, 2018] }
  expect best_tie(ours, theirs) == expected and best_tie(theirs, ours) == expected
  expect describe_years(expected.years) == "2017–2018"
}

test "stints that touch make one run, and a gap begins another" {
  ours = [
    stint(crew, 2021, 2030),
    stint(crew, 2010, 2012),
    stint(crew, 2013, 2015),
    stint(crew, 2018, 2018),
  ]
  tie = tie_in(crew, ours, [stint(crew, 2011, 2022)]) else panic("they overlap")
  expect describe_years(tie.years) == "2011–2015, 2018 and 2021–2022" and tie.strength() == 89
}

test "the first and last years that the file can hold count too" {
  ends = [stint(crew, 0, 0), stint(crew, 65534, 65535)]
  expect tie_in(crew, ends, [stint(crew, 0, 65535)]).map(tie => describe_years(tie.years))
    == "0 and 65534–65535"
}

// Few groups and years, so that stints often repeat, overlap, touch or leave a gap.
data Drawn { is_crew: Bool, start: u8, length: u8 }

fn stints_of(drawn: [Drawn]) -> List<Stint> {
  drawn.map(one => {
    first = 2010 + u16(one.start % 12)
    stint(if one.is_crew { crew } else { lecture }, first, first + one.length % 4)
  })
}

fn years_by_hand(group: Group, ours: [Stint], theirs: [Stint]) -> List<Int> {
  List.filled_by(20, at => 2010 + at).filter(year => [ours, theirs].all(stints => {
    stints.any(one => one.group == group and one.years.first <= year <= one.years.last)
  }))
}

test "a link counts each shared year once, however the stints are cut" (
  our_drawn: List<Drawn>,
  their_drawn: List<Drawn>,
) {
  (ours, theirs) = (stints_of(our_drawn), stints_of(their_drawn))
  scores = [crew, lecture].filter_map(group => {
    shared = years_by_hand(group, ours, theirs).size
    if shared > 0 { some(strength(group.size, shared)) } else { none }
  })

  expect best_tie(ours, theirs)?.strength() == scores.max()
  expect best_tie(theirs, ours)?.strength() == scores.max()
  expect years_in(crew, ours).map(year => Int(year)) == years_by_hand(crew, ours, ours)
  expect (tie_in(crew, ours, theirs)?.years else []).map(year => Int(year))
    == years_by_hand(crew, ours, theirs)
}
