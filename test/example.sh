#!/bin/sh
# Follows README.md's example, which has a compiled language and a checker.
set -eu
. "$(dirname "$0")/helpers"

needs g++ python3

cp -r "$(dirname "$0")/../example" demo
rm -rf demo/.rejudge
"$PROGRAM" demo > /dev/null
echo 4000000000 > demo/sum/tests/large-1.ans
"$PROGRAM" demo > out
sed '/^Runs: /d' out > report
diff - report <<'END'
Place  Student  sum  pair  Total
    1  ann      100    25    125
    2  cy         0    50     50
    3  bo        30     -     30

Changed scores:
  ann: 55 (place 2) -> 125 (place 1)
    sum, 1.py: 30 -> 100
      group all: 0 -> 70
        test large-1: wrong answer -> accepted (the test changed)
  bo: 100 (place 1) -> 30 (place 3)
    sum, 1.cpp: 100 -> 30
      group all: 70 -> 0
        test large-1: accepted -> wrong answer (the test changed)

END
