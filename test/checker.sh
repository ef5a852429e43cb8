#!/bin/sh
# Changes what a real checker loads, whether that's a file or a link, with the built program.
set -eu
. "$(dirname "$0")/helpers"

contest "$shell" "$(problem sum 5000 '"checker": "check.sh",')"
add_test 1 '1 2' 3
submit bo/1.sh 'echo 4'
echo 'cat "$(dirname "$0")/credit"' | add_checker
mkdir c/common elsewhere

# Rejudges, and expects bo's total and the number of runs.
expect_bo() {
  expect_totals bo=$1 --publish
  expect_text "Runs: $2 made"
}

echo 1 > c/sum/credit
expect_bo 100 1
echo 0 > c/sum/credit
expect_bo 0 1
expect_text 'accepted -> wrong answer (the checker changed)'

# None of these is a file.
mkfifo c/sum/pipe
ln -s nowhere c/sum/dangling
ln -s loop c/sum/loop
ln -s ../common c/sum/folder
expect_bo 0 0

# A link counts as the file that it leads to.
echo 0 > c/common/credit
ln -sf ../common/credit c/sum/credit
expect_bo 0 0
echo 0.5 > c/common/credit
expect_bo 50 1

# The rejudge can't read outside the contest, though the checker can.
echo 0.25 > elsewhere/credit
ln -sf ../../elsewhere/credit c/sum/credit
expect_bo 25 1
echo 0.75 > elsewhere/credit
expect_bo 75 1
expect_log "sum: credit can't be read"
