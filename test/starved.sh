#!/bin/sh
# Judges right answers that can't get a processor, with the built program. However one divides its
# work, it has to be excused. A program that isn't asking for a processor has to be blamed.
set -eu

if ! command -v g++ > /dev/null || ! command -v taskset > /dev/null; then
  echo "the submission needs g++ and taskset" > "$SKIP_FILE"
  exit 0
fi

# It needs 200 ms of processor time. Its arguments say who does the work, and in how many pieces.
cat > shaped.cpp <<'END'
#include <cstdio>
#include <cstdlib>
#include <ctime>
#include <string>
#include <sys/wait.h>
#include <thread>
#include <unistd.h>

void spin(long micros) { for (long end = clock() + micros; clock() < end;) {} }

void in_child(long micros, bool is_orphan) {
  int ends[2];
  char none;
  if (pipe(ends)) abort();
  if (!fork()) { if (!is_orphan || !fork()) spin(micros); _exit(0); }
  close(ends[1]);
  if (read(ends[0], &none, 1)) abort();
  close(ends[0]);
  wait(0);
}

int main(int count, char **words) {
  if (count == 1) return 0;
  std::string who = words[1];
  while (who == "poller") usleep(50000);
  long pieces = atol(words[2]), micros = 200000 / pieces;
  for (long i = 0; i < pieces; i++) {
    if (who == "main") spin(micros);
    if (who == "thread") std::thread(spin, micros).join();
    if (who == "child" || who == "orphan") in_child(micros, who == "orphan");
  }
  puts("ok");
}
END
g++ -O0 -pthread -o shaped shaped.cpp

# A run that starts with $starve gets about 1% of a processor that something else keeps busy.
processor=$(taskset -cp $$ | sed 's/.*[ ,-]//')
starve="taskset -c $processor nice -n 19"
timeout 60 taskset -c "$processor" sh -c 'while :; do :; done' &
trap "kill $!" EXIT

# Each shape has a contest of its own, so that they can be repeated at the same time. The submission
# is the program's arguments.
judges=
judge() {
  mkdir -p $1/p/tests $1/p/submissions/ann
  echo > $1/p/tests/1.in
  echo ok > $1/p/tests/1.ans
  echo $1 | tr - ' ' > $1/p/submissions/ann/1.txt
  cat > $1/contest.json <<END
{
  "languages": {"txt": {"run": ["sh", "-c", "exec $2 '$PWD/shaped' \$(cat '{source}')"], "control": ""}},
  "problems": [{"name": "p", "time_ms": 700,
    "groups": [{"name": "all", "points": 100, "tests": ["*"]}]}]
}
END
  "$PROGRAM" $1 > $1/out 2>&1 &
  judges="$judges $!"
}

shapes="main-1 thread-1 thread-100 thread-500 child-1 child-100 orphan-1 orphan-100"
for shape in $shapes; do judge $shape "$starve"; done
judge poller ""
wait $judges || true

code=0
expect_text() { grep -q "$2" $1/out || { echo "$1: expected '$2', but got:"; cat $1/out; code=1; }; }
for shape in $shapes; do
  expect_text $shape ' ann  *100?  *100?$'
  expect_text $shape 'on 1: the machine is overloaded'
done
expect_text poller 'alone: stalled'
exit $code
