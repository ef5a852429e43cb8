#!/bin/sh
# Rejudges a large contest: 100 students, 3 problems of 40 tests, and a test of 20 MB.
set -eu
. "$(dirname "$0")/helpers"

groups='{"name": "small", "points": 30, "tests": ["1?"]}, {"name": "all", "points": 70, "tests": ["*"]}'
contest '"sed": {"run": ["sed", "-f", "{source}"], "control": ""}' \
  "$(problem a 10000 '' "$groups"), $(problem b 10000 '' "$groups"), $(problem c 10000 '' "$groups")"

# The task is to copy the input, and student N gets test N wrong.
for name in a b c; do
  for test in $(seq 10 49); do add_test $test $test $test $name; done
  for student in $(seq 100); do submit s$student/1.sed "/^$student\$/d" $name; done
done

rejudge 0 -j 4
expect_lines 60 ' 300$' out
expect_lines 30 ' 90$' out
expect_text 'Runs: 9660 made, 0 of them repeated alone, 0 reused, 2340 skipped'

# 91 students run the new test, as 9 still fail another in its group. Student 15 then runs 34 more.
yes 'a long line of a large test, which has some words in it' | head -c 20000000 > c/a/tests/15.in
cp c/a/tests/15.in c/a/tests/15.ans
rejudge 0 -j 4
expect_text 's15: 0 (place 91) -> 100 (place 61)'
expect_text 'Runs: 125 made'

# Everyone is shown everything, and the table stays as it was. 2,310 tests were skipped, but problems
# b and c can each reuse student 15's 34 runs.
head -101 out > table
rejudge 0 -j 4 --show '*' --full
head -101 out | diff table -
expect_text 'Runs: 2242 made, 0 of them repeated alone, 9758 reused, 0 skipped'
expect_lines 12000 '^  test ' out
