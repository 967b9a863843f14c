#!/bin/sh
. test/support/roster.sh

# In an address, two are spelled like other members, and one like a field. The rest can't be in one.
for name in 'Lucia Ferrer' 'maya-okafor' 'Law' '' '..' 'a/../b'; do
  { cat "$today"; echo "$name,2027,film,,2,false,work,crew 2023-2027"; } > "$members"
  expect_build_to_say "each name in members.csv needs an address of its own"
  expect_build_to_say "one.name = \"$name\""
done
