#!/bin/sh
# Judges submissions that have shared memory or files that are larger than the output limit.
set -eu
. "$(dirname "$0")/helpers"

if ! command -v python3 > /dev/null; then
  echo "these submissions need python3" > "$SKIP_FILE"
  exit 0
fi

python='"py": {"run": ["python3", "{source}"], "control": "pass"}'
array() { echo "import multiprocessing; a = multiprocessing.RawArray('i', $1)"; }

contest "$python"
add_test 1 '' 3
submit ann/1.py "$(array 20_000_000); print(3)"
expect_totals ann=100

contest "$python" '"memory_mb": 64, "output_mb": 1,'
add_test 1 '' 3
submit ann/1.py "$(array 5_000_000); print(3)"
submit bo/1.py 'print(3, " " * 2_000_000)'
submit cy/1.py "$(array 15_000_000); b = bytearray(b'x') * 30_000_000; print(3)"
submit dee/1.py 'open("big", "wb").truncate(65 << 20); print(3)'
expect_totals 'ann=100 bo=0 cy=0 dee=0' --show '*'
expect_text 'Runs: 4 made, 2 of them repeated alone, 0 reused, 0 skipped.'
expect_text 'too much output'
expect_text 'used too much memory'
