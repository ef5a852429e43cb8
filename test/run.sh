#!/bin/sh
# Judges real processes that misbehave in each way, with the built program.
set -eu
. "$(dirname "$0")/helpers"

contest '"sh": {"build": ["sh", "-n", "{source}"], "run": ["sh", "{source}"], "control": "true"},
  "gone": {"run": ["sh", "-c", "no-such-interpreter {source}"], "control": ""}' \
  "$(problem sum 500 '"memory_mb": 32, "output_mb": 1,')"
add_test 1 '1 2' 3

submit right/1.sh 'read a b; echo $((a + b))'
submit wrong/1.sh 'echo 4'
submit unbuilt/1.sh 'if'
submit crasher/1.sh 'echo 3; kill -SEGV $$'
submit looper/1.sh 'while :; do :; done'
submit stubborn/1.sh 'trap "" XCPU; while :; do :; done'
submit sleeper/1.sh 'sleep 100'
submit flooder/1.sh 'yes'
submit hog/1.sh 'x=x; for i in $(seq 27); do x=$x$x; done; echo 3'
submit leaver/1.sh "(sleep 1; touch '$PWD/left-running') & echo 3"
submit killed/1.sh 'kill -KILL $$'
submit unlucky/1.gone ''

final='right=100 leaver=100 wrong=0 unbuilt=0 crasher=0 looper=0 stubborn=0 sleeper=0 flooder=0 hog=0'
expect_totals "$final killed=100? unlucky=100?" -j 3
expect_log "unbuilt's 1.sh for sum: 1, alone: failed to build"
expect_log "crasher's 1.sh for sum: 1, alone: crashed"
expect_log "hog's 1.sh for sum: 1, alone: crashed"
expect_log "sleeper's 1.sh for sum: 1, alone: stalled"
expect_text "killed's 1.sh for sum, on 1: sh was killed by signal 9"
expect_text "unlucky's 1.gone for sum, on 1: the control program for gone exited with 127"
[ ! -e left-running ]
[ ! -e c/.rejudge/work ]

rm -r c/sum/submissions/killed c/sum/submissions/unlucky
expect_totals "$final"
expect_text 'Runs: 1 made, 1 of them repeated alone, 9 reused'
expect_log "unbuilt's 1.sh for sum: 1, alone: failed to build"

# A run that changes its own source is excused even if it's wrong, as is one whose language is broken.
contest "$shell"', "bad": {"run": ["sh", "-c", "exit 127"], "control": ""}'
add_test 1 1 1
submit ann/1.sh cat
submit bo/1.sh 'echo "#" >> "$0"; echo 0'
submit cy/1.bad cat
expect_report 1 --publish <<'END'
Place  Student   sum  Total
    1  ann       100    100
    1  bo       100?   100?
    1  cy       100?   100?

Provisional (?): the runners failed on these tests, so they count as passed.
  bo's 1.sh for sum, on 1: its files in .rejudge/work were lost or changed
  cy's 1.bad for sum, on 1: the control program for bad exited with 127

Runs: 3 made, 2 of them repeated alone, 0 reused, 0 skipped.
END
expect_log 'not published'
