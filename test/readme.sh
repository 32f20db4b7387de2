#!/bin/sh
# Runs README.md's first example in a project of its own, as a user would, and reads what the test
# runner prints when it fails. No Stet test can see that.
set -eu

package=$PWD
work=$(mktemp -d)
trap 'rm -rf "$work"' EXIT
cd "$work"

awk '/^```stet$/ { inside = 1; next } inside && /^```$/ { exit } inside' "$package/README.md" > example
stet new shop tool empty > /dev/null
(cd shop && stet add "$package" acme/sentences > /dev/null)

give_up() {
  cut -c 1-200 printed | head -n 60
  echo "$1"
  exit 1
}

# Tests shop.tests with these options, and keeps what's printed, without its indentation.
run() {
  status=0
  (cd shop && stet test "$@") > raw 2>&1 || status=$?
  sed 's/^ *//' raw > printed
}

passes() {
  run
  [ "$status" = 0 ] || give_up "the test should have passed"
}

fails() {
  run "$@"
  [ "$status" = 1 ] || give_up "the test should have failed"
  grep -qF "failed: \"the shop's scenarios pass\"" printed || give_up "something else failed"
}

# Each line of standard input has to be a whole line of what was printed.
prints() {
  if grep -vxFf printed > missing; then give_up "this wasn't printed: $(head -n 1 missing)"; fi
}

# Copies the example, with the lines of standard input at the end of its feature.
add_to_feature() {
  cat > added
  sed '/| 10 *| 0 *|/r added' example
}

cp example shop/src/shop.tests
passes

add_to_feature <<'END' | sed 's/| 3 *| 7 *|/| 3 | 8 |/' > shop/src/shop.tests
    Scenario: Buying
      When I buy 2 figs
END
fails
prints <<'END'
expected 8, but got 7
I buy {number:int} figs
3 scenarios: 1 passed, 1 failed, 1 blocked
END
