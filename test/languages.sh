#!/bin/sh
# Gives a slower language more time, with real programs.
set -eu
. "$(dirname "$0")/helpers"

# It's given the slow language's settings, and the problems.
set_up() {
  contest "$shell"', "slow": {"run": ["sh", "-e", "{source}"], "control": "true", '"$1}" "$2"
  for name in sum add; do add_test 1 '1 2' 3 $name; done
}

# The source of a program that answers after this many hundredths of a second of processor time.
busy_for() {
  echo 'while read -r a a a a a a a a a a a a a u s a < /proc/self/stat'
  echo "[ \$((u + s)) -lt $1 ]; do :; done; echo 3"
}

# The same work is only in time in the slow language.
set_up '"time_percent": 1000' "$(problem sum 200)"
submit ann/1.slow "$(busy_for 60)"
submit bo/1.sh "$(busy_for 60)"
expect_report 0 -j 2 <<'END'
Place  Student  sum  Total
    1  ann      100    100
    2  bo         0      0

Runs: 2 made, 0 of them repeated alone, 0 reused, 0 skipped.
END

# Each problem's own limit is scaled, and so is the time at which a run is stopped.
set_up '"time_percent": 1000' "$(problem sum 300), $(problem add 30)"
submit ann/1.slow "$(busy_for 130)"
submit ann/1.slow "$(busy_for 70)" add
expect_report 0 -j 2 <<'END'
Place  Student  sum  add  Total
    1  ann      100    0    100

Runs: 2 made, 0 of them repeated alone, 0 reused, 0 skipped.
END

set_up '"time_percent": 150' "$(problem sum 1001)"
submit ann/1.slow 'echo 3'
submit bo/1.sh 'echo 4'
expect_report 0 --show '*' <<'END'
Place  Student  sum  Total
    1  ann      100    100
    2  bo         0      0

ann, sum, 1.slow: 100 of 100 (counts)
  time limit: 1502 ms
  group all: 100 of 100
  test 1: accepted, 0.1 s

bo, sum, 1.sh: 0 of 100 (counts)
  group all: 0 of 100, weakest test 1
  test 1: wrong answer, 0.1 s: word 1: got "4", wanted "3"

Runs: 2 made, 0 of them repeated alone, 0 reused, 0 skipped.
END

build='["sh", "-c", "if grep -q oops \"$0\"; then echo bad word >&2; exit 1; fi", "{source}"]'
set_up "\"time_percent\": 300, \"build\": $build" "$(problem sum 1000)"
submit ann/1.slow oops
submit ann/2.slow 'echo 3'
expect_report 0 --show ann <<'END'
Place  Student  sum  Total
    1  ann      100    100

ann, sum, 1.slow: 0 of 100
  failed to build
    bad word

ann, sum, 2.slow: 100 of 100 (counts)
  time limit: 3000 ms
  group all: 100 of 100
  test 1: accepted, 0.1 s

Runs: 2 made, 1 of them repeated alone, 0 reused, 0 skipped.
END

set_up '"time_percent": 1000' "$(problem sum 1000 '"output_mb": 1,')"
submit ann/1.slow "echo 3; head -c 2000000 /dev/zero | tr '\\0' ' '"
submit bo/1.slow "echo 3; head -c 500000 /dev/zero | tr '\\0' ' '"
expect_report 0 <<'END'
Place  Student  sum  Total
    1  bo       100    100
    2  ann        0      0

Runs: 2 made, 0 of them repeated alone, 0 reused, 0 skipped.
END

for percent in 99 1001 150.5; do
  set_up "\"time_percent\": $percent" "$(problem sum 1000)"
  submit ann/1.sh 'echo 3'
  expect_report 2 < /dev/null
  expect_log time_percent
done

# The longest limit that can be set.
set_up '"time_percent": 1000' "$(problem sum 4294967295)"
submit ann/1.slow 'echo 3'
rejudge 0 --show ann
expect_lines 1 '^  time limit: 42949672950 ms$' out
expect_lines 1 '^  test 1: accepted' out
