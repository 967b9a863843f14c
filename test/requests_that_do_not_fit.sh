#!/bin/sh
# Each test saves under today's rows, and opens an edited roster.
. test/support/roster.sh

grep -v '^Rafael Duarte,' "$today" > "$members"

run_tests <<'END'
import test_tabs { css }
import ./helpers { first_chain, left_on_profile, open_with, row_of, saved_under }
import ./unedited { unedited_roster }

with test_tabs

fn after_gretas_no() -> Text {
  saved_under(unedited_roster, it => {
    expect it.draft(first_chain(unedited_roster))
    it.agree(0)
    it.decline(1)
    it.set_opted_out(row_of("Rafael", unedited_roster), true)
    expect it.set_allowance(row_of("Ingrid", unedited_roster), 3)
  })
}

test "without Rafael, the page says why it offers no route, until a new term is accepted" {
  tab = open_with(after_gretas_no(), at: "/?goal=greta-hoffman")
  for _ in 0..2 {
    expect tab.count(css(".route")) == 0
    expect tab.texts(css(".misfit li"))
      == ["Rafael Duarte is in this term's requests and has left the roster."]
    expect tab.has_text(css(".alert"), "Rafael Duarte had opted out")
    tab.reload()
    tab.click("Start a new term")
    tab.click("Cancel")
  }

  expect tab.stored(:local, "ledger") == after_gretas_no()
  tab.click("Start a new term")
  tab.click("Clear and start")
  expect tab.count(css(".route")) > 0 and tab.count(css(".alert")) == 0
  expect left_on_profile(tab, "poppy-lang") == "3 of 3 left"
  expect left_on_profile(tab, "ingrid-vance") == "3 of 3 left"
  tab.click("Requests")
  expect tab.is_visible("Nobody has been asked for anything yet")
}
END

sed '/^Poppy Lang,/s/buttery 2020-2024/buttery 2020-2022/' "$today" > "$members"

run_tests <<'END'
import test_tabs { css }
import ./helpers { chain_of, first_chain, left_on_profile, open_with, saved_under }
import ./unedited { unedited_roster }

with test_tabs

test "with Poppy's years corrected, the page names her and Maya, and keeps Samir's requests" {
  text = saved_under(unedited_roster, it => {
    expect it.draft(first_chain(unedited_roster))
    it.call_off(0)
    expect it.draft(chain_of(["Samir", "Hugo", "Rosa"], unedited_roster))
  })

  tab = open_with(text)
  expect left_on_profile(tab, "hugo-delacroix") == "2 of 3 left"
  expect tab.texts(css(".misfit li"))
    == ["Maya Okafor and Poppy Lang are no longer linked, and a request needs their tie."]
  expect tab.count(css(".alert")) == 1 and tab.stored(:local, "ledger") == text
}
END

grep -v '^Dev Malhotra,' "$today" > "$members"

run_tests <<'END'
import test_tabs { css }
import ./helpers { chain_of, left_on_profile, open_with, saved_under }
import ./unedited { unedited_roster }

with test_tabs

test "without Dev, the letters are put away, but every screen still counts them" {
  text = saved_under(unedited_roster, it => {
    expect it.draft(chain_of(["Maya", "Jonah", "Zadie", "Dev"], unedited_roster))
  })

  tab = open_with(text, at: "/people?search=jonah")
  expect tab.has_text(css("hgroup"), "64 of 71 members can be asked for help")
  expect tab.texts(css("tbody td")).ends_with(["Used up", "0 of 1 left"])
  expect left_on_profile(tab, "zadie-brooks") == "1 of 2 left"
  tab.click("Requests")
  expect tab.is_visible("The letters are put away for now")
  tab.click("Routes")
  expect tab.count(css("#dot-jonah-whitfield.resting")) == 1
  expect tab.is_visible("A route depends on this term's requests, and they don't fit the roster.")
}
END
