#!/bin/sh
. test/support/roster.sh

sed -e 's/^Hugo Delacroix,/Hugo Delacroix ,/' \
  -e 's/^Maya Okafor,2026,publishing,,/Maya Okafor,2026,publishing, ,/' "$today" > "$members"

run_tests <<'END'
import test_tabs { css, open_tab }
import ./helpers { left_on_profile, open_with, row_of, saved_under }
import ./unedited { unedited_roster }

with test_tabs

test "with a space after his name, Hugo is still opted out" {
  tab = open_with(
    saved_under(unedited_roster, it => it.set_opted_out(row_of("Hugo", unedited_roster), true)),
    at: "/?seeker=samir-haddad&goal=medicine",
  )
  expect tab.texts(css(".names"))[0] == "Samir → Poppy → Greta → Rafael → Ingrid"
  expect tab.count(css(".alert")) == 0 and left_on_profile(tab, "hugo-delacroix") == "Opted out"
}

test "with a space for her job, Maya is still the first graduate" {
  expect open_tab("/").texts(css(".names"))[0] == "Maya → Poppy → Greta → Rafael"
}
END

{ cat "$today"; echo 'Hugo Delacroix ,2027,film,,2,false,work,crew 2023-2027'; } > "$members"
expect_build_to_say "members.csv"
expect_build_to_say "Hugo Delacroix"
