#!/bin/sh
# Rejudges a large contest: 100 students, 3 problems of 40 tests, and a test of 20 MB.
set -eu

groups='{"name": "small", "points": 30, "tests": ["1?"]}, {"name": "all", "points": 70, "tests": ["*"]}'
mkdir c
cat > c/contest.json <<END
{
  "languages": {"sed": {"run": ["sed", "-f", "{source}"], "control": ""}},
  "problems": [
    {"name": "a", "time_ms": 10000, "groups": [$groups]},
    {"name": "b", "time_ms": 10000, "groups": [$groups]},
    {"name": "c", "time_ms": 10000, "groups": [$groups]}
  ]
}
END

# The task is to copy the input, and student N gets test N wrong.
for problem in a b c; do
  mkdir -p c/$problem/tests
  for test in $(seq 10 49); do echo $test | tee c/$problem/tests/$test.in > c/$problem/tests/$test.ans; done
  for student in $(seq 100); do
    mkdir -p c/$problem/submissions/s$student
    echo "/^$student\$/d" > c/$problem/submissions/s$student/1.sed
  done
done

"$PROGRAM" c -j 4 > out 2> err
[ "$(grep -c ' 300$' out)" = 60 ]
[ "$(grep -c ' 90$' out)" = 30 ]
grep -q 'Runs: 9660 made, 0 of them repeated alone, 0 reused, 2340 skipped' out

# 91 students run the new test, as 9 still fail another in its group. Student 15 then runs 34 more.
yes 'a long line of a large test, which has some words in it' | head -c 20000000 > c/a/tests/15.in
cp c/a/tests/15.in c/a/tests/15.ans
"$PROGRAM" c -j 4 > out 2> err
grep -q 's15: 0 (place 91) -> 100 (place 61)' out
grep -q 'Runs: 125 made' out

# Everyone is shown everything, and the table stays as it was. 2,310 tests were skipped, but problems
# b and c can each reuse student 15's 34 runs.
head -101 out > table
"$PROGRAM" c -j 4 --show '*' --full > out 2> err
head -101 out | diff table -
grep -q 'Runs: 2242 made, 0 of them repeated alone, 9758 reused, 0 skipped' out
[ "$(grep -c '^  test ' out)" = 12000 ]
