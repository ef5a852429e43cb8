#!/bin/sh
# Follows one contest through changes to its groups and submissions, and damage to what's saved.
set -eu
. "$(dirname "$0")/helpers"

regroup() { configure "$shell" "$(problem sum 2000 '' "$1")"; }

contest "$shell"
for test in 1 2 3 4; do add_test $test $test $test; done
submit ann/1.sh cat
submit ann/2.sh 'echo 1'
submit bo/1.sh 'tr 3 9'
submit cy/1.sh 'echo 0'
regroup '{"name": "small", "points": 30, "tests": ["1"]},
  {"name": "mid", "points": 20, "tests": ["1", "2"]},
  {"name": "all", "points": 50, "tests": ["1", "2", "3"]}'
expect_report 0 <<'END'
Place  Student  sum  Total
    1  ann      100    100
    2  bo        50     50
    3  cy         0      0

Runs: 9 made, 0 of them repeated alone, 0 reused, 7 skipped.
END
expect_log 'test 4 is in no group'

regroup '{"name": "small", "points": 40, "tests": ["1"]},
  {"name": "all", "points": 50, "tests": ["1", "2"]},
  {"name": "extra", "points": 10, "tests": ["4"]}'
expect_report 0 --publish <<'END'
Place  Student  sum  Total
    1  ann      100    100
    1  bo       100    100
    3  cy         0      0

Changed scores:
  ann: 100 (place 1) -> 100 (place 1)
    sum, 2.sh: 30 -> 40 (a better submission counts)
      group small: 30 -> 40
        it's now worth 40 points, not 30
  bo: 50 (place 2) -> 100 (place 1)
    sum, 1.sh: 50 -> 100
      group small: 30 -> 40
        it's now worth 40 points, not 30
      group all: 0 -> 50
        test 3 left the group, and had been: wrong answer
      group extra: 0 -> 10
        the group is new
      group mid: 20 -> 0
        the group was removed

Runs: 4 made, 0 of them repeated alone, 9 reused, 3 skipped.
END
expect_log published

regroup '{"name": "small", "points": 40, "tests": ["1"]},
  {"name": "all", "points": 50, "tests": ["1", "2", "3"]},
  {"name": "extra", "points": 10, "tests": ["4"]}'
submit cy/1.sh 'cat # mended'
submit dee/1.sh 'echo 1'
expect_report 0 <<'END'
Place  Student  sum  Total
    1  ann      100    100
    1  cy       100    100
    3  bo        50     50
    4  dee       40     40

Changed scores:
  cy: 0 (place 3) -> 100 (place 1)
    sum, 1.sh: 0 -> 100
      group small: 0 -> 40
        test 1: wrong answer -> accepted (the source or its language changed)
      group all: 0 -> 50
        test 1: wrong answer -> accepted (the source or its language changed)
      group extra: 0 -> 10
        test 4: wrong answer -> accepted (the source or its language changed)
  bo: 100 (place 1) -> 50 (place 3)
    sum, 1.sh: 100 -> 50
      group all: 50 -> 0
        test 3 joined the group: wrong answer
  dee: absent -> 40 (place 4)
    sum, 1.sh: new, and scores 40

Runs: 4 made, 0 of them repeated alone, 11 reused, 1 skipped.
END

# Without the saved results, only the counts of runs differ.
sed '$d' out > report
echo 'Runs: 15 made, 0 of them repeated alone, 0 reused, 1 skipped.' >> report
echo junk > c/.rejudge/results
expect_report 0 < report
expect_log damaged

printf '{' > c/.rejudge/published.json
expect_report 2 --publish < /dev/null
expect_log 'published.json is damaged'
