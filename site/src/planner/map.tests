import test_tabs { css, open_tab }
import ../college/larkfield { alumni }
import ./helpers { open_each_route, place_on, translation_of }

with test_tabs

test "the map lights the open route, from dot to dot" {
  tab = open_tab("/")
  expect tab.texts(css(".label")) == ["Maya", "Poppy", "Greta", "Rafael"]
  expect tab.texts(css(".leg text")) == ["63", "72", "86"]
  tab.click(css(".names", text: "Maya → Poppy → Nell"))
  expect tab.texts(css(".leg text")) == ["63", "46"]

  (start, end) = (place_on(tab, "poppy-lang"), place_on(tab, "nell-abernathy"))
  path = tab.attribute(css(".leg:last-of-type path"), "d") else ""
  expect path.starts_with("M {start.text()}") and path.ends_with(end.text())
}

test "each route is drawn when it's opened" {
  expect open_each_route(open_tab("/")) == [
    "Maya → Poppy → Greta → Rafael 63",
    "Maya → Jonah → Zadie → Dev 63",
    "Maya → Poppy → Omar → Dev 63",
    "Maya → Poppy → Nell 46",
  ]
}

test "a click picks the graduate, the field or the person" {
  tab = open_tab("/")
  tab.click(css("#dot-kenji-mori"))
  expect tab.value("Graduate") == "kenji-mori"
  tab.click(css(".wedge text", text: "Law"))
  expect tab.value("Hopes to meet") == "someone in law"
  tab.click(css("#dot-walter-osei"))
  expect tab.value("Hopes to meet") == "Walter Osei"
}

test "pointing at someone shows each of their ties" {
  tab = open_tab("/?seeker=kenji-mori")
  tab.hover(css("#dot-maya-okafor"))
  expect tab.count(css(".tie")) == 6
  expect tab.has_text(css("figcaption"), "Maya Okafor · Recent graduate · Class of 2026")
}

test "a dot has an arc for each request, unless its member has opted out" {
  tab = open_tab("/")
  expect tab.count(css("#dot-ingrid-vance .arc")) == 4
  expect tab.count(css("#dot-judith-ashby .arc")) == 0 and tab.count(css(".slash")) == 6
}

// A dot reaches 21 from its middle and a score 11, and places are written to a tenth.
test "no score on the first screen covers a dot, as 86 once covered Eli's" {
  tab = open_tab("/")
  for leg in 1..=3 {
    score = translation_of(tab, ".leg:nth-of-type({leg}) g")
    for one in alumni.members { expect place_on(tab, one.slug()).distance(score) > 31.8 }
  }
}
