#!/bin/sh
. test/support/roster.sh
. test/support/full.sh

for n in 3 4 5 6 7 8 9 10 11 12; do
  echo "Graduate publishing $n,2027,publishing,,2,false,work,crew 2023-2026"
done >> "$members"

run_tests <<'END'
import test_tabs { open_tab }
import ./college/larkfield { alumni }
import ./planner/helpers { is_inside_rim, open_each_route, place_on }

with test_tabs

test "past the limit, every dot is still inside the rim" {
  tab = open_tab("/")
  expect alumni.members.size == 130
  for one in alumni.members { expect is_inside_rim(place_on(tab, one.slug())) }
}

test "a route from each graduate in the crowd to Maya opens, and is drawn" {
  set_time_limit(5m)
  tab = open_tab("/?seeker=graduate-publishing-{each(1..=12)}&goal=maya-okafor")
  expect open_each_route(tab)[0] == "Graduate → Maya 63"
}
END
