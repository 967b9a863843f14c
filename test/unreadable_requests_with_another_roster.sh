#!/bin/sh
. test/support/roster.sh

grep -v '^Hugo Delacroix,' "$today" > "$members"

run_tests <<'END'
import test_tabs { css }
import ./helpers { first_chain, left_on_profile, open_with, row_of, saved_under }
import ./unedited { unedited_roster }

with test_tabs

test "the lost requests and Hugo's opt-out have a notice each, until the next change" {
  text = saved_under(unedited_roster, it => {
    expect it.draft(first_chain(unedited_roster))
    it.set_opted_out(row_of("Hugo", unedited_roster), true)
    expect it.set_allowance(row_of("Ingrid", unedited_roster), 3)
  })

  tab = open_with(text.replace("waiting", "lost"), at: "/requests")
  expect tab.texts(css(".alert")) == [
    "The requests that this browser had saved couldn't be read, so the term has started over. Opt-outs and allowances have been kept.",
    "Hugo Delacroix had opted out, and is no longer in the list of members. If they've been renamed, opt them out again under People.",
  ]
  expect tab.is_visible("Nobody has been asked for anything yet")
  tab.click("Routes")
  expect tab.count(css(".route")) > 0
  expect left_on_profile(tab, "ingrid-vance") == "3 of 3 left" and tab.count(css(".alert")) == 2

  tab.click("Raise the allowance")
  expect tab.count(css(".alert")) == 0
}
END
