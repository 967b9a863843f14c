#!/bin/sh
. test/support/roster.sh

# A graduate's row has an empty job.
awk -F , '$4 != ""' "$today" > "$members"
expect_build_to_say "the roster needs a graduate"

head -n 1 "$today" > "$members"
expect_build_to_say "the roster needs a graduate"
