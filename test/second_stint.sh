#!/bin/sh
. test/support/roster.sh

# Hugo was away in 2023.
sed '/^Hugo Delacroix,/s/mill 2014-2026; choir 2016-2026/mill 2014-2022; mill 2024-2026; choir 2016-2022; choir 2024-2026/' \
  "$today" > "$members"

run_tests <<'END'
import test_tabs { css, open_tab }
import ./helpers { declined_after, open_requests, routes_on }

with test_tabs

test "Hugo's profile counts and gives the years on both sides of the one that he was away" {
  contacts = open_tab("/people/hugo-delacroix").texts(css(".contacts li"))
  expect contacts.has(
    "OM Odile Marchand Translator Warm 50 Larkfield Voices 2020–2022 and 2024–2026 · 60 people"
  )
  expect contacts.has(
    "GH Greta Hoffman Cookbook writer Close 79 Old Mill Bakery 2022 and 2024–2025 · 8 people"
  )
}

test "the bakery has Hugo once, and the same score for him and Greta whichever is picked" {
  tab = open_tab("/groups")
  expect tab.texts(css("[href='/groups/mill'] > small")) == ["8 people at a time · 4 in the network"]
  tab.visit("/groups/mill?who=hugo-delacroix")
  expect tab.texts(css(".membership .name"))
    == ["Hugo Delacroix", "Greta Hoffman", "Poppy Lang", "Samir Haddad"]
  expect tab.texts(css(".verdict > :last-child"))
    == ["2014–2022 and 2024–2026", "Close 79", "Close 79", "Close 72"]
  tab.click("Compare with Greta Hoffman")
  expect tab.texts(css(".verdict > :last-child")) == ["Close 79", "2022–2025", "Close 72", "Warm 56"]

  // Of the 13 years that are drawn, he shares the 9th with her, and the 11th and 12th.
  bars = "[aria-label='Compare with Hugo Delacroix']"
  expect tab.count(css("{bars} .stay")) == 2 and tab.count(css("{bars} .shared")) == 2
  for (which, left, width) in [(2, "61.54", "7.69"), (1, "76.92", "15.38")] {
    style = tab.attribute(css("{bars} .shared:nth-last-child({which})"), "style") else ""
    expect style.contains("left: {left}%") and style.contains("width: {width}%")
  }
}

test "on a phone, his years in the choir leave room for his name" {
  tab = open_tab("/groups/choir")
  tab.resize(360, 740)
  years = tab.bounding_box(css(".verdict small", text: "2016–2022 and 2024–2026"))
  expect years.width < 110.0 and not years.overlaps(tab.bounding_box("Hugo Delacroix"))
}

test "carrying on from Poppy goes by Hugo and Odile, and his letter gives both runs of years" {
  tab = open_requests(declined_after(1))
  tab.click("Carry on from Poppy")
  expect routes_on(tab)[0] == "Maya → Poppy → Hugo → Odile → Rafael 50"
  expect tab.texts(css(".chain .evidence"))[1]
    == "Larkfield Voices 2020–2022 and 2024–2026 · 60 people"
  tab.click("Draft 4 requests")
  expect tab.has_text(
    css(".letter"),
    "we were in Larkfield Voices together, from 2020 to 2022 and from 2024 to 2026.",
  )
}
END

sed '/^Hugo Delacroix,/s/$/; mill 2022-2024/' "$today" > "$members"

run_tests <<'END'
import test_tabs { css, open_tab }

with test_tabs

test "a year that two of Hugo's stints have counts once" {
  tab = open_tab("/people/hugo-delacroix")
  expect tab.texts(css(".contacts li"))
    .has("GH Greta Hoffman Cookbook writer Close 84 Old Mill Bakery 2022–2025 · 8 people")
  tab.visit("/groups/mill?who=greta-hoffman")
  expect tab.texts(css(".verdict"))[..2] == ["2014–2026 Close 84", "2022–2025"]
}
END
