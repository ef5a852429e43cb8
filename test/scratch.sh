#!/bin/sh
# Judges with real checkers that keep temporary files.
set -eu
. "$(dirname "$0")/helpers"

# The checker's body is on standard input.
judge_with_checker() {
  contest '"sh": {"build": ["cp", "{source}", "{program}"], "run": ["sh", "{program}"], "control": ""}' \
    "$(problem sum 2000 '"checker": "check.sh",')"
  add_test 1 '2\n1' '1\n2'
  add_test 2 '4\n3' '3\n4'
  submit ann/1.sh cat
  submit bo/1.sh 'echo 1; echo 2'
  add_checker
  expect_totals 'ann=100 bo=0' -j 2
  expect_text 'Runs: 4 made, 0 of them repeated alone, 0 reused, 0 skipped.'
}

judge_with_checker <<'END'
sort "$2" > answer; sort "$3" > output
if cmp -s answer output; then echo 1; else echo 0; fi
END

judge_with_checker <<'END'
if sort "$3" | cmp -s "$2"; then echo 1; else echo 0; fi
echo 'exit 3' > program
END
