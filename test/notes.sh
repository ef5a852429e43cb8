#!/bin/sh
# Reads the notes on real processes that end badly, and on compilers that print far too much.
set -eu
. "$(dirname "$0")/helpers"

# A .cc file is its own compiler, and what it builds always answers 3.
contest "$shell"', "cc": {"build": ["sh", "{source}"], "run": ["echo", "3"], "control": "true"}' \
  "$(problem sum 500 '"memory_mb": 32,')"
add_test 1 '1 2' 3

submit ann/crash.sh 'kill -SEGV $$'
submit ann/escape.sh 'printf "\033[2J\377\000"'
submit ann/hog.sh 'x=x; for i in $(seq 27); do x=$x$x; done; echo 3'
submit ann/long.sh 'head -c 5000000 /dev/zero | tr "\0" 3'
submit ann/loop.sh 'while :; do :; done'
submit ann/stubborn.sh 'trap "" XCPU; while :; do :; done'
submit ann/wrapped.sh 'sh -c "while :; do :; done"; exit $?'

submit ann/noisy.cc 'yes warning | head -c 100000000 >&2'
submit ann/leaver.cc 'sleep 100 > /dev/null &'
submit ann/wide.cc 'echo out; { printf "$0 "; head -c 1000000 /dev/zero | tr "\0" x; printf "\n$0"; } >&2; false'

rejudge 0 --show ann
grep -vE '^$|^  group|^Runs' out | sed -E '1,2d; s/[0-9]+\.[0-9] s( alone)?/TIME/' > notes
diff - notes <<END
ann, sum, crash.sh: 0 of 100
  test 1: crashed, TIME: was killed by signal 11
ann, sum, escape.sh: 0 of 100
  test 1: wrong answer, TIME: word 1: got "�[2J��", wanted "3"
ann, sum, hog.sh: 0 of 100
  test 1: crashed, TIME: used too much memory
ann, sum, leaver.cc: 100 of 100 (counts)
  test 1: accepted, TIME
ann, sum, long.sh: 0 of 100
  test 1: wrong answer, TIME: word 1: got "...333333333333333333333333333333...", wanted "..."
ann, sum, loop.sh: 0 of 100
  test 1: too slow, TIME: stopped
ann, sum, noisy.cc: 100 of 100
  test 1: accepted, TIME
ann, sum, stubborn.sh: 0 of 100
  test 1: too slow, TIME: stopped
ann, sum, wide.cc: 0 of 100
  failed to build
    wide.cc $(head -c 192 /dev/zero | tr '\0' x)
    wide.cc
    out
ann, sum, wrapped.sh: 0 of 100
  test 1: too slow, TIME: stopped
END
