#!/bin/sh
. test/support/roster.sh

{
  head -n 1 "$today"
  {
    tail -n +2 "$today"
    echo 'Ida Voss,1960,publishing,Retired editor,2,false,a life in books,heron 1990-2023'
  } | sort -t ' ' -k 2
} > "$members"

run_tests <<'END'
import test_tabs { open_tab }
import ./college/larkfield { alumni }
import ./planner/helpers { expect_dots_apart, is_inside_rim, middle, open_each_route, place_on }

with test_tabs

test "Maya's route to Ida has all of its dots and names on the map" {
  routes = open_each_route(open_tab("/?seeker=maya-okafor&goal=ida-voss"))
  expect routes[0] == "Maya → Poppy → Eli → Anika → Ida 53"
}

test "Ida's dot is inside the rim, and is the farthest out in publishing" {
  tab = open_tab("/")
  farthest = alumni.members.filter(one => one.field == :publishing)
    .max_by(one => place_on(tab, one.slug()).distance(middle).round().to_int() else 0)
  expect farthest?.name == "Ida Voss" and is_inside_rim(place_on(tab, "ida-voss"))
}

test "no two of the 73 dots touch" {
  expect alumni.members.size == 73 and alumni.members[0].name == "Nell Abernathy"
  expect_dots_apart(open_tab("/"))
}
END
