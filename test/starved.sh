#!/bin/sh
# Judges right answers that can't get a processor, with the built program. However one divides its
# work, it has to be excused. A program that isn't asking for a processor has to be blamed.
set -eu
. "$(dirname "$0")/helpers"

needs g++ taskset

# It needs 200 ms of processor time. Its arguments say who does the work, and in how many pieces.
cat > shaped.cpp <<'END'
#include <cstdio>
#include <cstdlib>
#include <ctime>
#include <string>
#include <sys/wait.h>
#include <thread>
#include <unistd.h>

void spin(long micros) { for (long end = clock() + micros; clock() < end;) {} }

void in_child(long micros, bool is_orphan) {
  int ends[2];
  char none;
  if (pipe(ends)) abort();
  if (!fork()) { if (!is_orphan || !fork()) spin(micros); _exit(0); }
  close(ends[1]);
  if (read(ends[0], &none, 1)) abort();
  close(ends[0]);
  wait(0);
}

int main(int count, char **words) {
  if (count == 1) return 0;
  std::string who = words[1];
  while (who == "poller") usleep(50000);
  long pieces = atol(words[2]), micros = 200000 / pieces;
  for (long i = 0; i < pieces; i++) {
    if (who == "main") spin(micros);
    if (who == "thread") std::thread(spin, micros).join();
    if (who == "child" || who == "orphan") in_child(micros, who == "orphan");
  }
  puts("ok");
}
END
g++ -O0 -pthread -o shaped shaped.cpp

# A run that starts with $starve gets about 1% of a processor that something else keeps busy.
processor=$(taskset -cp $$ | sed 's/.*[ ,-]//')
starve="taskset -c $processor nice -n 19"
timeout 60 taskset -c "$processor" sh -c 'while :; do :; done' &
trap "kill $!" EXIT

# Each shape has a folder and a contest of its own, so that they can be repeated at the same time.
# It's given the shape, and what to start the program with. The submission is the program's arguments.
set_up() {
  mkdir $1
  command="exec $2 '$PWD/shaped' \$(cat '{source}')"
  cd $1
  contest '"txt": {"run": ["sh", "-c", "'"$command"'"], "control": ""}' "$(problem sum 700)"
  add_test 1 '' ok
  submit $1/1.txt "$(echo $1 | tr - ' ')"
}

expect_excuse() {
  set_up $1 "$starve"
  expect_totals "$1=100?"
  expect_text 'on 1: the machine is overloaded'
}

expect_stall() {
  set_up $1 ''
  expect_totals $1=0
  expect_log 'alone: stalled'
}

expect_stall poller &
judges=$!
for shape in main-1 thread-1 thread-100 thread-500 child-1 child-100 orphan-1 orphan-100; do
  expect_excuse $shape &
  judges="$judges $!"
done

code=0
for judge in $judges; do wait $judge || code=1; done
exit $code
