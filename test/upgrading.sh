#!/bin/sh
# Rejudges contests whose results and standings were saved by earlier releases.
set -eu
. "$(dirname "$0")/helpers"

# What the fourth edition saved and published, when this checker's `output` had cost Ann her points.
contest '"sh": {"build": ["sh", "-c", "chmod +x \"${0%/.rejudge/*}/sum/check.sh\"; cp \"$0\" \"$1\"",
  "{source}", "{program}"], "run": ["sh", "{program}"], "control": "true"}' \
  "$(problem sum 2000 '"checker": "check.sh",')"
add_test 1 '2\n1' '1\n2'
submit ann/1.sh cat
cat > c/sum/check.sh <<'END'
#!/bin/sh
sort "$2" > answer; sort "$3" > output
if cmp -s answer output; then echo 1; else echo 0; fi
END
mkdir c/.rejudge
cat > c/.rejudge/results <<'END'
45713f4824c1ac5f {"key":{"submission":"3b807ede2786a38c4112212cb3f3a843b67fce3ed00d4f00e182d4650ef6b74e","test":"d8abd64c8cf53306f2eda17db05308e6c8744e1379c80e10c4231d5a7097bdcf","checker":"855ac277c9e7a33b606f5b81196d87b0e890aef122987bb48b0b2cede5bdf857","limits":{"time_ms":2000,"memory_mb":256,"output_mb":64}},"outcome":{"verdict":{"answered":0},"cpu_ms":2,"was_alone":false},"edition":4}
END
cat > c/.rejudge/published.json <<'END'
{"problems":[{"rules":{"name":"sum","limits":{"time_ms":2000,"memory_mb":256,"output_mb":64},"checker":{"file":"check.sh","digest":"855ac277c9e7a33b606f5b81196d87b0e890aef122987bb48b0b2cede5bdf857"},"tests":[{"name":"1","digest":"d8abd64c8cf53306f2eda17db05308e6c8744e1379c80e10c4231d5a7097bdcf"}],"groups":[{"name":"all","points":100,"tests":[0]}]},"entries":[{"submission":{"student":"ann","file":"1.sh","language":"sh","digest":"3b807ede2786a38c4112212cb3f3a843b67fce3ed00d4f00e182d4650ef6b74e","time_percent":100},"results":[{"judged":{"verdict":{"answered":0},"cpu_ms":2,"was_alone":false}}]}]}]}
END
expect_totals ann=100
expect_text 'test 1: wrong answer -> accepted (it was run again)'
expect_text 'Runs: 1 made, 0 of them repeated alone, 0 reused, 0 skipped.'

# What the fifth edition saved is still good.
contest "$shell" "$(problem sum 2000 '"checker": "check.sh",')"
add_test 1 '1 2' 3
submit ann/1.sh 'echo 3'
echo 'cat "${0%/*}/credit"' | add_checker
echo '0.5 nearly' > c/sum/credit
mkdir c/.rejudge
cat > c/.rejudge/results <<'END'
2a53db8f170501b2 {"key":{"submission":"7d7a555da4bfa42bda5aa4256c1d709d81ae3f41069669d811af3098d6829216","test":"55cd80d3331b7137d22789d0f9061dfb4ad6b77913dd7214f5bce7162cd54c62","checker":"2f91752ea9a8e754e2ec0aed7a7f47d0270ed93013244abc44b935326ace50fd","limits":{"time_ms":2000,"memory_mb":256,"output_mb":64}},"outcome":{"verdict":{"answered":5000},"cpu_ms":1,"was_alone":false,"note":{"remark":"nearly"}},"edition":5}
END
cat > c/.rejudge/published.json <<'END'
{"problems":[{"rules":{"name":"sum","limits":{"time_ms":2000,"memory_mb":256,"output_mb":64},"checker":{"file":"check.sh","digest":"2f91752ea9a8e754e2ec0aed7a7f47d0270ed93013244abc44b935326ace50fd"},"tests":[{"name":"1","digest":"55cd80d3331b7137d22789d0f9061dfb4ad6b77913dd7214f5bce7162cd54c62"}],"groups":[{"name":"all","points":100,"tests":[0]}]},"entries":[{"submission":{"student":"ann","file":"1.sh","language":"sh","digest":"7d7a555da4bfa42bda5aa4256c1d709d81ae3f41069669d811af3098d6829216","time_percent":100},"results":[{"judged":{"verdict":{"answered":5000},"cpu_ms":1,"was_alone":false,"note":{"remark":"nearly"}}}]}]}]}
END
expect_totals ann=50 --show ann
expect_text 'No score has changed.'
expect_text 'test 1: 50% credit, 0.1 s: nearly'
expect_text 'Runs: 0 made, 0 of them repeated alone, 1 reused, 0 skipped.'
