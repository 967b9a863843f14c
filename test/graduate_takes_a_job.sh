#!/bin/sh
. test/support/roster.sh

sed 's/^Jonah Whitfield,2026,software,,/Jonah Whitfield,2026,software,Junior developer,/' \
  "$today" > "$members"

run_tests <<'END'
import test_tabs { css, open_tab }
import ./planner/helpers { field_at, open_each_route, place_on }

with test_tabs

test "routes through Jonah and to him open, and are drawn" {
  expect open_each_route(open_tab("/?seeker=maya-okafor&goal=film"))
    == ["Maya → Jonah → Zadie 63", "Maya → Poppy → Hugo → Colette 63"]
  expect open_each_route(open_tab("/?seeker=wren-calloway&goal=software"))
    == ["Wren → Jonah 82", "Wren → Ingrid → Noor 67"]
}

test "Jonah's dot is in the software wedge, and makes him the person to meet" {
  tab = open_tab("/")
  expect field_at(place_on(tab, "jonah-whitfield")) == :software
  tab.click(css("#dot-jonah-whitfield"))
  expect tab.value("Graduate") == "maya-okafor" and tab.value("Hopes to meet") == "Jonah Whitfield"
}
END
