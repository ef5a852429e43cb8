#!/bin/sh
# Judges a program that hands its work to other processes in every combination of the ways below.
# Whatever the way, it has to pass if they keep to the time limit together, and fail if they don't.
set -eu
. "$(dirname "$0")/helpers"

needs g++

# Its input is a line of: what becomes of the workers, how many take turns, and the ms that they use
# in all.
cat > shaped.cpp <<'END'
#include <csignal>
#include <cstdio>
#include <ctime>
#include <string>
#include <sys/wait.h>
#include <unistd.h>

int main() {
  char word[20], byte;
  long workers, ms;
  if (scanf("%s %ld %ld", word, &workers, &ms) != 3) return 0;
  std::string fate = word;
  struct sigaction action = {};
  if (fate == "ignored") action.sa_handler = SIG_IGN;
  if (fate == "unwanted") action.sa_flags = SA_NOCLDWAIT;
  sigaction(SIGCHLD, &action, 0);
  for (long i = 0; i < workers; i++) {
    int done[2];
    if (pipe(done)) return 1;
    if (!fork()) {
      if (fate == "orphaned" && fork()) _exit(0);
      while (clock() < ms * 1000 / workers) {}
      if (write(done[1], "", 1) == 1 && fate == "running") pause();
      _exit(0);
    }
    if (read(done[0], &byte, 1) != 1) return 1;
    if (fate == "awaited") wait(0);
  }
  puts("ok");
}
END
g++ -O0 -o shaped shaped.cpp

# Each submission is the line that the program is given, and each student is named after it.
shaped='"txt": {"run": ["sh", "-c", "exec \"$0\" < \"$1\"", "'$PWD/shaped'", "{source}"], "control": ""}'
contest "$shaped" "$(problem sum 300)" '"margin_percent": 0,'
add_test 1 '' ok

# The shorter time is over the limit if it's counted twice.
for fate in awaited forgotten orphaned running ignored unwanted; do
  for workers in 1 3; do
    for outcome in 210:100 600:0; do
      student=$fate-$workers-${outcome%:*}
      submit $student/1.txt "$(echo $student | tr - ' ')"
      echo "$student=${outcome#*:}"
    done
  done
done > expected

# This one is still at work when the rejudge gives up on it.
submit endless/1.txt 'ignored 100 25000'

expect_totals "$(cat expected) endless=0" -j 2
