#!/bin/sh
# Judges real processes that misbehave in each way, with the built program.
set -eu

mkdir -p c/sum/tests
echo '1 2' > c/sum/tests/1.in
echo 3 > c/sum/tests/1.ans
cat > c/contest.json <<'END'
{
  "languages": {
    "sh": {"build": ["sh", "-n", "{source}"], "run": ["sh", "{source}"], "control": "true"},
    "gone": {"run": ["sh", "-c", "no-such-interpreter {source}"], "control": ""}
  },
  "problems": [{"name": "sum", "time_ms": 500, "memory_mb": 32, "output_mb": 1,
    "groups": [{"name": "all", "points": 100, "tests": ["*"]}]}]
}
END

submit() {
  mkdir -p "c/sum/submissions/$1"
  echo "$2" > "c/sum/submissions/$1/1.${3:-sh}"
}

expect_text() {
  grep -qE -- "$2" "$1" || { echo "expected '$2' in $1, but got:"; cat "$1"; exit 1; }
}

submit right 'read a b; echo $((a + b))'
submit wrong 'echo 4'
submit unbuilt 'if'
submit crasher 'echo 3; kill -SEGV $$'
submit looper 'while :; do :; done'
submit stubborn 'trap "" XCPU; while :; do :; done'
submit sleeper 'sleep 100'
submit flooder 'yes'
submit hog 'x=x; for i in $(seq 27); do x=$x$x; done; echo 3'
submit leaver "(sleep 1; touch '$PWD/left-running') & echo 3"
submit killed 'kill -KILL $$'
submit unlucky '' gone

code=0
"$PROGRAM" -j 3 c > out 2> err || code=$?
[ "$code" = 1 ] || { echo "expected provisional standings, but got $code"; cat out err; exit 1; }

for student in right leaver; do expect_text out " $student +100 +100$"; done
for student in wrong unbuilt crasher looper stubborn sleeper flooder hog; do
  expect_text out " $student +0 +0$"
done
expect_text err "unbuilt's 1.sh for sum: 1, alone: failed to build"
expect_text err "crasher's 1.sh for sum: 1, alone: crashed"
expect_text err "hog's 1.sh for sum: 1, alone: crashed"
expect_text err "sleeper's 1.sh for sum: 1, alone: stalled"
expect_text out "killed's 1.sh for sum, on 1: sh was killed by signal 9"
expect_text out "unlucky's 1.gone for sum, on 1: the control program for gone exited with 127"
[ ! -e left-running ]
[ ! -e c/.rejudge/work ]

rm -r c/sum/submissions/killed c/sum/submissions/unlucky
"$PROGRAM" c > out 2> err
expect_text out 'Runs: 1 made, 1 of them repeated alone, 9 reused'
expect_text err "unbuilt's 1.sh for sum: 1, alone: failed to build"
