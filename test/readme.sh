#!/bin/sh
# Runs README.md's examples in a project of its own, as a user would, and reads what the test
# runner prints when they fail. No Stet test can see that.
set -eu

package=$PWD
work=$(mktemp -d)
trap 'rm -rf "$work"' EXIT
cd "$work"

code_block() {
  awk -v nth="$1" '/^```/ { inside = /stet/ && ++seen == nth; next } inside' "$package/README.md"
}

code_block 1 > example
stet new shop tool empty > /dev/null
(cd shop && stet add "$package" acme/sentences > /dev/null)

give_up() {
  cut -c 1-200 printed | head -n 60
  echo "$1"
  exit 1
}

# Tests shop.tests with these options, and keeps what's printed, without its indentation.
run() {
  status=0
  (cd shop && stet test "$@") > raw 2>&1 || status=$?
  sed 's/^ *//' raw > printed
}

passes() {
  run
  [ "$status" = 0 ] || give_up "the test should have passed"
}

fails() {
  run "$@"
  [ "$status" = 1 ] || give_up "the test should have failed"
  grep -qF "failed: \"the shop's scenarios pass\"" printed || give_up "something else failed"
}

# Each line of standard input has to be a whole line of what was printed.
prints() {
  if grep -vxFf printed > missing; then give_up "this wasn't printed: $(head -n 1 missing)"; fi
}

# Copies the example, with the lines of standard input at the end of its feature.
add_to_feature() {
  cat > added
  sed '/| 10 *| 0 *|/r added' example
}

cp example shop/src/shop.tests
passes

add_to_feature <<'END' | sed 's/| 3 *| 7 *|/| 3 | 8 |/' > shop/src/shop.tests
    Scenario: Buying
      When I buy 2 figs
END
fails
prints <<'END'
expected 8, but got 7
I buy {number:int} figs
3 scenarios: 1 passed, 1 failed, 1 blocked
END

# Suggestions can be pasted as they're printed, whatever they hold and however long they are.
long=$(seq -s ' step' 1 500)
add_to_feature <<END > awkward
    Scenario: Awkward
      When I post \\{"to":"Zoë"} to C:\\\\new\\\\tab
      And I saw a 5" nail's café for €2.50
      And I take step$long
END
cp awkward shop/src/shop.tests
fails
sed -n '/^Suggested templates:$/,/^3 scenarios/p' printed | sed '1d;$d;/^$/d' > suggested
[ "$(wc -l < suggested)" = 3 ] || give_up "there should be three suggestions"
sed 's/.*/  phrases.add(`&`, :close)/' suggested > pasted
sed '/var phrases/r pasted' awkward > shop/src/shop.tests
passes

# A run of nothing has no failed scenario to show, and still doesn't pass.
sed 's/\[sentences.parse(.*)\]/[]/' example > shop/src/shop.tests
fails
echo "0 scenarios: 0 passed, 0 failed, 0 blocked" | prints

# With -v, no line of a long report is left out.
seq 1 2000 | sed 's/.*/      | 3 | 1& |/' | add_to_feature > shop/src/shop.tests
fails -v
seq 1 2000 | sed 's/.*/expected 1&, but got 7/' | prints
echo "2,002 scenarios: 2 passed, 2000 failed, 0 blocked" | prints

# The last example replaces the end of the first. With no time at all, it starts nothing.
{ echo "import tasks"; sed '/expect_passed/,$d' example; code_block 3; echo "}"; } > limited
cp limited shop/src/shop.tests
passes
sed 's/30s/0s/' limited > shop/src/shop.tests
fails
echo "2 scenarios: 0 passed, 0 failed, 0 blocked, 2 stopped" | prints

# The second example has a table and a block. A bad cell is found before anything runs.
code_block 2 > shop/src/shop.tests
passes
code_block 2 | sed 's/| 3  */| free /' > shop/src/shop.tests
fails
prints <<'END'
shop.feature:5: mismatched: the column `unit price` needs a number, but has `free`
2 scenarios: 0 passed, 0 failed, 2 blocked
END
code_block 2 | sed 's/^      Dear customer/      Dear Ann/' > shop/src/shop.tests
fails
echo "2 scenarios: 0 passed, 2 failed, 0 blocked" | prints
