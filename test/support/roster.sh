# members.csv is built into the page, so trying another roster takes a copy of the project. A script
# changes $members, which starts as a copy of $today, and then passes Stet tests to run_tests.
set -eu

today=$PWD/site/src/college/members.csv
copy=$(mktemp -d)
trap 'rm -rf "$copy"' EXIT
mkdir "$copy/site"
cp -R package.stet saved "$copy"
cp -R site/src site/index.html site/style.css "$copy/site"
members=$copy/site/src/college/members.csv

# In the copy, current_roster has the script's changes. A test saves under this one to begin without
# them.
cp "$today" "$copy/site/src/unedited_members.csv"
cat > "$copy/site/src/unedited.tests" <<'END'
import ./college/larkfield { read_roster }

const file: Str = embed "unedited_members.csv"
pub const unedited_roster = read_roster(file)
END

run_tests() {
  cat > "$copy/site/src/this_roster.tests"
  (cd "$copy" && stet test site/src/this_roster.tests)
}

# Builds as `stet run` does, with the fewest checks, and leaves what that printed in build.log.
builds() { (cd "$copy" && stet build --dev > build.log 2>&1); }

expect_build_to_say() {
  if builds; then
    echo "The build didn't stop, and should have said: $1"
    exit 1
  fi

  grep -F "$1" "$copy/build.log" || { cat "$copy/build.log"; exit 1; }
}
