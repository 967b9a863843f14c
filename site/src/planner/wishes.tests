expect [-1, 0, 1, 2, 3, 4, 5, 6, 255, 257].map(via => read_wish("", "", via).max_go_betweens)
  == [3, 3, 1, 2, 3, 4, 5, 3, 3, 3]

test "each graduate's wish for any field or any other person reads back from its slugs" {
  seeker = graduates[each(0..graduates.size)]
  slug = member(seeker).slug()
  for field in Field.all {
    expect read_wish(slug, field.name, 2)
      == Wish { seeker, goal: :anyone_in(field), max_go_betweens: 2 }
  }

  for id, one in alumni.members {
    if id == seeker { continue }
    expect read_wish(slug, one.slug(), 5) == Wish { seeker, goal: :person(id), max_go_betweens: 5 }
  }
}

test "a goal that's unknown, or is the graduate himself, falls back to his own field" {
  expect read_wish("kenji-mori", each("", "nobody", "kenji-mori"), 3).goal == :anyone_in(:food)
}

test "only a graduate can be the seeker" {
  expect member(read_wish("greta-hoffman", "law", 3).seeker).name == "Maya Okafor"
}

test "a yes is read as a term and a request, and one that's garbled as none" {
  expect read_wish("", "", 3, yes: "2-15").from == Yes { term: 2, id: 15 }
  expect read_wish("", "", 3, yes: each("", "2", "2-", "poppy-lang")).from is none
}
