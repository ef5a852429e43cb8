#!/bin/sh
# Judges submissions that do their work in other processes, with the built program.
set -eu

if ! command -v python3 > /dev/null; then
  echo "these submissions need python3" > "$SKIP_FILE"
  exit 0
fi

mkdir -p c/p/tests c/p/submissions/ann
echo > c/p/tests/1.in
echo ok > c/p/tests/1.ans
cat > c/contest.json <<'END'
{
  "languages": {"py": {"run": ["python3", "{source}"], "control": ""}},
  "problems": [{"name": "p", "time_ms": 500,
    "groups": [{"name": "all", "points": 100, "tests": ["*"]}]}]
}
END
cat > c/p/submissions/ann/1.py <<'END'
import os, signal, time
signal.signal(signal.SIGCHLD, signal.SIG_IGN)
if not os.fork():
    while time.process_time() < 0.8: pass
    os._exit(0)
try: os.wait()
except ChildProcessError: print('ok')
END

"$PROGRAM" c > out 2> err
grep -q ' ann  *0  *0$' out || { cat out; exit 1; }
