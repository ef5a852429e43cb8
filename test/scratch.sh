#!/bin/sh
# Judges with real checkers that keep temporary files.
set -eu
. "$(dirname "$0")/helpers"

# The checker's body is on standard input.
judge_with_checker() {
  contest '"sh": {"build": ["cp", "{source}", "{program}"], "run": ["sh", "{program}"], "control": ""}' \
    "$(problem sum 2000 '"checker": "check.sh",')"
  add_test 1 '2\n1' '1\n2'
  add_test 2 '4\n3' '3\n4'
  submit ann/1.sh cat
  submit bo/1.sh 'echo 1; echo 2'
  add_checker
  expect_totals 'ann=100 bo=0' -j 2
  expect_text 'Runs: 4 made, 0 of them repeated alone, 0 reused, 0 skipped.'
}

judge_with_checker <<'END'
sort "$2" > answer; sort "$3" > output
if cmp -s answer output; then echo 1; else echo 0; fi
END

judge_with_checker <<'END'
if sort "$3" | cmp -s "$2"; then echo 1; else echo 0; fi
echo 'exit 3' > program
END

# What the last release saved and published, when this checker's `output` had cost Ann her points.
contest '"sh": {"build": ["sh", "-c", "chmod +x \"${0%/.rejudge/*}/sum/check.sh\"; cp \"$0\" \"$1\"",
  "{source}", "{program}"], "run": ["sh", "{program}"], "control": "true"}' \
  "$(problem sum 2000 '"checker": "check.sh",')"
add_test 1 '2\n1' '1\n2'
submit ann/1.sh cat
cat > c/sum/check.sh <<'END'
#!/bin/sh
sort "$2" > answer; sort "$3" > output
if cmp -s answer output; then echo 1; else echo 0; fi
END
mkdir c/.rejudge
cat > c/.rejudge/results <<'END'
45713f4824c1ac5f {"key":{"submission":"3b807ede2786a38c4112212cb3f3a843b67fce3ed00d4f00e182d4650ef6b74e","test":"d8abd64c8cf53306f2eda17db05308e6c8744e1379c80e10c4231d5a7097bdcf","checker":"855ac277c9e7a33b606f5b81196d87b0e890aef122987bb48b0b2cede5bdf857","limits":{"time_ms":2000,"memory_mb":256,"output_mb":64}},"outcome":{"verdict":{"answered":0},"cpu_ms":2,"was_alone":false},"edition":4}
END
cat > c/.rejudge/published.json <<'END'
{"problems":[{"rules":{"name":"sum","limits":{"time_ms":2000,"memory_mb":256,"output_mb":64},"checker":{"file":"check.sh","digest":"855ac277c9e7a33b606f5b81196d87b0e890aef122987bb48b0b2cede5bdf857"},"tests":[{"name":"1","digest":"d8abd64c8cf53306f2eda17db05308e6c8744e1379c80e10c4231d5a7097bdcf"}],"groups":[{"name":"all","points":100,"tests":[0]}]},"entries":[{"submission":{"student":"ann","file":"1.sh","language":"sh","digest":"3b807ede2786a38c4112212cb3f3a843b67fce3ed00d4f00e182d4650ef6b74e","time_percent":100},"results":[{"judged":{"verdict":{"answered":0},"cpu_ms":2,"was_alone":false}}]}]}]}
END
expect_totals ann=100
expect_text 'test 1: wrong answer -> accepted (it was run again)'
expect_text 'Runs: 1 made, 0 of them repeated alone, 0 reused, 0 skipped.'
