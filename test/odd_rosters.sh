#!/bin/sh
# Any roster that builds has screens that work, and links and dots that lead to the right person.
. test/support/roster.sh

write_roster() { { head -n 1 "$today"; printf '%s\n' "$@"; } > "$members"; }

try_every_screen() {
  run_tests <<'END'
import test_tabs { css, open_tab }
import ./college/larkfield { alumni, graduates, member }

with test_tabs

test "each screen opens" {
  tab = open_tab(each("/", "/people", "/groups", "/groups/crew", "/groups/econ", "/requests"))
  expect tab.count(css("h1")) == 1
}

test "each name leads to its own profile, and from there to its own routes" {
  one = alumni.members[each(0..alumni.members.size)]
  tab = open_tab("/people")
  tab.click(css("a.name", text: one.name))
  expect tab.texts(css("h1")) == [one.name]
  tab.click(css(".heading a.button"))
  if one.is_graduate() {
    expect tab.texts(css(".backstory .name")) == [one.name]
  } else {
    expect tab.value("Hopes to meet") == one.name
  }
}

test "each graduate's routes are drawn, and another can be found once one is called off" {
  seeker = member(graduates[each(0..graduates.size)])
  target = alumni.members[each(0..alumni.members.size)]
  address: Href = "/?seeker={seeker.slug()}&goal={target.slug()}"
  tab = open_tab(address)
  expect tab.texts(css(".backstory .name")) == [seeker.name]
  if target != seeker {
    expect tab.texts(css(".label")) == [seeker.first_name(), target.first_name()]
    tab.click("Draft 1 request")
    tab.click("Cancel all that are waiting")
    tab.click("Find another route")
    expect tab.texts(css(".chain .name")) == [seeker.name, target.name]
  }
}
END
}

graduate='Ada Quill,2027,law,,2,false,work,crew 2023'
worker='Ida Voss,1960,law,Judge,2,false,work,crew 2023'

echo "One graduate, alone"
write_roster "$graduate"
try_every_screen

echo "Nobody with a job, and one class"
write_roster "$graduate" 'Bo Reed,2027,law,,2,false,work,crew 2023'
try_every_screen

echo "The earliest and latest classes that the file can hold"
write_roster 'Al Old,0,law,,2,false,,crew 2023' "$worker" \
  'Zed New,65535,law,Judge,2,false,,crew 1023-3023'
try_every_screen

echo "Names that an address has to escape"
write_roster "\"Seán O'Brien, Jr.\",2027,law,,2,false,work,crew 2023" \
  '李 明,2027,law,,2,false,work,crew 2023' 'A/B & C?#%+=,2001,film,Actor,2,false,work,crew 2023'
try_every_screen

# These may stop the build instead, as no_graduate.sh and name_without_an_address.sh expect.
echo "No graduate"
write_roster "$worker"
if builds; then try_every_screen; fi

for name in 'ADA QUILL' 'Ada Quíll' 'Film' '' '..'; do
  for job in '' 'Judge'; do
    echo "A member named \"$name\", with the job \"$job\""
    write_roster "$graduate" "$name,2027,law,$job,2,false,work,crew 2023"
    if builds; then try_every_screen; fi
  done
done
