# members.csv is built into the page, so trying another roster takes a copy of the project. A script
# changes $members, which starts as a copy of $today, and then passes Stet tests to run_tests.
set -eu

today=$PWD/site/src/college/members.csv
copy=$(mktemp -d)
trap 'rm -rf "$copy"' EXIT
mkdir "$copy/site"
cp -R package.stet saved "$copy"
cp -R site/src site/index.html site/style.css "$copy/site"
members=$copy/site/src/college/members.csv

run_tests() {
  cat > "$copy/site/src/this_roster.tests"
  (cd "$copy" && stet test site/src/this_roster.tests)
}

# Builds as `stet run` does, with the fewest checks, and leaves what that printed in build.log.
builds() { (cd "$copy" && stet build --dev > build.log 2>&1); }

expect_build_to_say() {
  if builds; then
    echo "The build didn't stop, and should have said: $1"
    exit 1
  fi

  grep -F "$1" "$copy/build.log" || { cat "$copy/build.log"; exit 1; }
}
