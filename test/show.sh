#!/bin/sh
# Shows students their points, with real programs, checkers and compilers.
set -eu
. "$(dirname "$0")/helpers"

# set_up SMALL_TESTS [PROBLEM_SETTINGS] [LANGUAGE]
set_up() {
  groups='{"name": "small", "points": 30, "tests": ['$1']},
    {"name": "all", "points": 70, "tests": ["*"]}'
  contest "${3:-$shell}" "$(problem sum 5000 "${2:-}" "$groups")"
  add_test 1 '1 2' 3
  add_test 2 '2 2' 4
  add_test 3 '5 6' 11
}

set_up '"1"'
submit ann/1.sh 'echo 3'
submit ann/2.sh 'read a b; echo $((a + b))'
submit bo/1.sh 'read a b; [ $a = 1 ] || exit 3; echo $((a + b))'
submit cy/1.sh 'read a b'
expect_report 0 --show ann <<'END'
Place  Student  sum  Total
    1  ann      100    100
    2  bo        30     30
    3  cy         0      0

ann, sum, 1.sh: 30 of 100
  group small: 30 of 30
  group all: 0 of 70, weakest test 2
  test 1: accepted, 0.1 s
  test 2: wrong answer, 0.1 s: word 1: got "3", wanted "4"
  test 3: skipped

ann, sum, 2.sh: 100 of 100 (counts)
  group small: 30 of 30
  group all: 70 of 70
  test 1: accepted, 0.1 s
  test 2: accepted, 0.1 s
  test 3: accepted, 0.1 s

Runs: 8 made, 1 of them repeated alone, 0 reused, 4 skipped.
END

expect_report 0 --show '*' <<'END'
Place  Student  sum  Total
    1  ann      100    100
    2  bo        30     30
    3  cy         0      0

No score has changed.

ann, sum, 1.sh: 30 of 100
  group small: 30 of 30
  group all: 0 of 70, weakest test 2
  test 1: accepted, 0.1 s
  test 2: wrong answer, 0.1 s: word 1: got "3", wanted "4"
  test 3: skipped

ann, sum, 2.sh: 100 of 100 (counts)
  group small: 30 of 30
  group all: 70 of 70
  test 1: accepted, 0.1 s
  test 2: accepted, 0.1 s
  test 3: accepted, 0.1 s

bo, sum, 1.sh: 30 of 100 (counts)
  group small: 30 of 30
  group all: 0 of 70, weakest test 2
  test 1: accepted, 0.1 s
  test 2: crashed, 0.1 s alone: exited with 3
  test 3: skipped

cy, sum, 1.sh: 0 of 100 (counts)
  group small: 0 of 30, weakest test 1
  group all: 0 of 70, weakest test 1
  test 1: wrong answer, 0.1 s: word 1: got nothing, wanted "3"
  test 2: skipped
  test 3: skipped

Runs: 0 made, 0 of them repeated alone, 8 reused, 4 skipped.
END

expect_report 0 --show bo --full <<'END'
Place  Student  sum  Total
    1  ann      100    100
    2  bo        30     30
    3  cy         0      0

No score has changed.

bo, sum, 1.sh: 30 of 100 (counts)
  group small: 30 of 30
  group all: 0 of 70, weakest test 2
  test 1: accepted, 0.1 s
  test 2: crashed, 0.1 s alone: exited with 3
  test 3: crashed, 0.1 s alone: exited with 3

Runs: 1 made, 1 of them repeated alone, 8 reused, 3 skipped.
END

echo '1 3' > c/sum/tests/2.in
expect_report 0 --show bo <<'END'
Place  Student  sum  Total
    1  ann      100    100
    2  bo        30     30
    3  cy         0      0

No score has changed.

bo, sum, 1.sh: 30 of 100 (counts)
  group small: 30 of 30
  group all: 0 of 70, weakest test 3
  test 1: accepted, 0.1 s
  test 2: skipped
  test 3: crashed, 0.1 s alone: exited with 3

Runs: 2 made, 0 of them repeated alone, 6 reused, 4 skipped.
END

set_up '"1", "2"' '"checker": "check.sh",'
add_checker <<'END'
case $(($(cat "$2") - $(cat "$3"))) in
0) echo 1;;
1) echo "0.5  off by one ";;
*) echo "0 far off"; echo "more";;
esac
END
submit ann/1.sh 'echo 3'
submit bo/1.sh 'read a b; [ $a = 5 ] && exit 130; echo $((a + b))'
expect_report 1 --show '*' <<'END'
Place  Student   sum  Total
    1  bo       100?   100?
    2  ann        15     15

Provisional (?): the runners failed on these tests, so they count as passed.
  bo's 1.sh for sum, on 3: sh exited with 130

bo, sum, 1.sh: 100? of 100 (counts)
  group small: 30 of 30
  group all: 70? of 70
  test 1: accepted, 0.1 s
  test 2: accepted, 0.1 s
  test 3: excused, since sh exited with 130

ann, sum, 1.sh: 15 of 100 (counts)
  group small: 15 of 30, weakest test 2
  group all: 0 of 70, weakest test 3
  test 1: accepted, 0.1 s
  test 2: 50% credit, 0.1 s: off by one
  test 3: wrong answer, 0.1 s: far off

Runs: 6 made, 1 of them repeated alone, 0 reused, 0 skipped.
END

set_up '"1"' '' '"sh": {"build": ["sh", "-c", "! grep -Hn oops $0 >&2", "{source}"],
  "run": ["sh", "{source}"], "control": "true"}'
for file in ann/a.sh bo/b.sh; do submit $file "$(yes oops | head -11)"; done
expect_report 0 --show '*' --full <<'END'
Place  Student  sum  Total
    1  ann        0      0
    1  bo         0      0

ann, sum, a.sh: 0 of 100 (counts)
  failed to build
    a.sh:1:oops
    a.sh:2:oops
    a.sh:3:oops
    a.sh:4:oops
    a.sh:5:oops
    a.sh:6:oops
    a.sh:7:oops
    a.sh:8:oops
    a.sh:9:oops
    a.sh:10:oops

bo, sum, b.sh: 0 of 100 (counts)
  failed to build
    b.sh:1:oops
    b.sh:2:oops
    b.sh:3:oops
    b.sh:4:oops
    b.sh:5:oops
    b.sh:6:oops
    b.sh:7:oops
    b.sh:8:oops
    b.sh:9:oops
    b.sh:10:oops

Runs: 1 made, 1 of them repeated alone, 0 reused, 2 skipped.
END

set_up '"1"'
long=aaaaaaaaaaaaaaaaaaaaaaaaaaaaaaaaaaa
echo "4 ${long}bcd" > c/sum/tests/2.ans
submit ann/1.sh "read a b; case \$a in 1) echo 3;; 2) echo 4 ${long}x;; *) exit 130;; esac"
expect_report 0 --show ann --full <<'END'
Place  Student  sum  Total
    1  ann       30     30

ann, sum, 1.sh: 30 of 100 (counts)
  group small: 30 of 30
  group all: 0 of 70, weakest test 2
  test 1: accepted, 0.1 s
  test 2: wrong answer, 0.1 s: word 2: got "...x", wanted "...bcd"
  test 3: excused, since sh exited with 130

Runs: 3 made, 1 of them repeated alone, 0 reused, 0 skipped.
END
expect_log published

expect_report 2 --show zed < /dev/null
expect_log '"zed"'

expect_report 2 --full < /dev/null
expect_log '--full needs --show'
