#!/bin/sh
. test/support/roster.sh
. test/support/full.sh

run_tests <<'END'
import test_tabs { css, open_tab }
import ./college/larkfield { alumni }
import ./planner/helpers { expect_dots_apart }

with test_tabs

test "no two of the 120 dots touch" {
  expect alumni.members.size == 120
  expect_dots_apart(open_tab("/"))
}

test "each of the 120 dots can be picked" {
  set_time_limit(5m)
  tab = open_tab("/?seeker=theo-lindqvist")
  for one in alumni.members {
    tab.click(css("#dot-{one.slug()}"))
    if one.is_graduate() {
      expect tab.value("Graduate") == one.slug()
    } else {
      expect tab.value("Hopes to meet") == one.name
    }
  }
}
END
