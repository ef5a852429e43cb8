#!/bin/sh
# Judges with real checkers that keep temporary files, or remove the ones that they're given.
set -eu
. "$(dirname "$0")/helpers"

# The checker's body is on standard input.
judge_with_checker() {
  contest '"sh": {"build": ["cp", "{source}", "{program}"], "run": ["sh", "{program}"], "control": ""}' \
    "$(problem sum 2000 '"checker": "check.sh",')"
  add_test 1 '2\n1' '1\n2'
  add_test 2 '4\n3' '3\n4'
  submit ann/1.sh cat
  submit bo/1.sh 'echo 1; echo 2'
  add_checker
  expect_totals 'ann=100 bo=0' -j 2
  expect_text 'Runs: 4 made, 0 of them repeated alone, 0 reused, 0 skipped.'
}

judge_with_checker <<'END'
sort "$2" > answer; sort "$3" > output
if cmp -s answer output; then echo 1; else echo 0; fi
END

judge_with_checker <<'END'
if sort "$3" | cmp -s "$2"; then echo 1; else echo 0; fi
echo 'exit 3' > program
END

# The build moves its source and makes the checker executable, and the checker removes the output.
contest '"sh": {"build": ["sh", "-c", "chmod +x \"${0%/.rejudge/*}/sum/check.sh\"; mv \"$0\" \"$1\"",
  "{source}", "{program}"], "run": ["sh", "{program}"], "control": "true"}' \
  "$(problem sum 2000 '"checker": "check.sh",')"
add_test 1 '2\n1' '1\n2'
submit ann/1.sh cat
submit bo/1.sh 'echo 1'
add_checker <<'END'
if sort "$3" | cmp -s "$2"; then echo 1; else echo 0; fi
rm "$3"
END
chmod -x c/sum/check.sh
expect_report 0 -j 1 <<'END'
Place  Student  sum  Total
    1  ann      100    100
    2  bo         0      0

Runs: 2 made, 0 of them repeated alone, 0 reused, 0 skipped.
END
