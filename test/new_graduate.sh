#!/bin/sh
. test/support/roster.sh

echo 'Ada Quill,2027,publishing,,2,false,how books are edited,crew 2023-2027' >> "$members"

run_tests <<'END'
import test_tabs { css, open_tab }
import ./planner/helpers { open_each_route, place_on }

with test_tabs

test "Ada's routes to publishing open, and are drawn" {
  expect open_each_route(open_tab("/?seeker=ada-quill")) == [
    "Ada → Maya → Poppy → Greta → Rafael 63",
    "Ada → Maya → Jonah → Zadie → Dev 63",
    "Ada → Maya → Poppy → Nell 46",
    "Ada → Tess → Caleb 30",
  ]
}

test "Ada and Maya have a dot each, which makes her the graduate" {
  tab = open_tab("/")
  expect place_on(tab, "ada-quill").distance(place_on(tab, "maya-okafor")) > 42.0
  for slug in ["ada-quill", "maya-okafor"] {
    tab.click(css("#dot-{slug}"))
    expect tab.value("Graduate") == slug
  }
}

test "neither's name is hidden behind the other's dot" {
  tab = open_tab("/?seeker=ada-quill")
  for (name, dot) in [("Maya", "ada-quill"), ("Ada", "maya-okafor")] {
    label = tab.bounding_box(css(".label", text: name))
    expect not label.overlaps(tab.bounding_box(css("#dot-{dot} .disc")))
  }
}
END
