#!/bin/sh
# Judges right answers that can't get a processor, with the built program.
set -eu

if ! command -v g++ > /dev/null || ! command -v taskset > /dev/null; then
  echo "the submission needs g++ and taskset" > "$SKIP_FILE"
  exit 0
fi

# It needs 200 ms of processor time, and spends that in one short thread after another.
cat > shaped.cpp <<'END'
#include <cstdio>
#include <ctime>
#include <thread>

void spin(long micros) { for (long end = clock() + micros; clock() < end;) {} }

int main(int count, char **) {
  if (count == 1) return 0;
  for (int i = 0; i < 100; i++) std::thread(spin, 2000).join();
  puts("ok");
}
END
g++ -O0 -pthread -o shaped shaped.cpp

# The runs get about 1% of a processor that something else keeps busy.
processor=$(taskset -cp $$ | sed 's/.*[ ,-]//')
timeout 60 taskset -c "$processor" sh -c 'while :; do :; done' &
trap "kill $!" EXIT

# The submission is the program's arguments.
mkdir -p c/p/tests c/p/submissions/ann
echo > c/p/tests/1.in
echo ok > c/p/tests/1.ans
echo threads > c/p/submissions/ann/1.txt
cat > c/contest.json <<END
{
  "languages": {"txt": {"control": "", "run":
    ["sh", "-c", "exec taskset -c $processor nice -n 19 '$PWD/shaped' \$(cat '{source}')"]}},
  "problems": [{"name": "p", "time_ms": 700, "groups": [{"name": "", "points": 100, "tests": ["*"]}]}]
}
END

"$PROGRAM" c > out 2>&1 || true
grep -q ' ann  *100?  *100?$' out && grep -q 'on 1: the machine is overloaded' out || { cat out; exit 1; }
