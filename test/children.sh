#!/bin/sh
# Judges a program that hands its work to other processes in every combination of the ways below.
# Whatever the way, it has to pass if they keep to the time limit together, and fail if they don't.
set -eu

if ! command -v g++ > /dev/null; then
  echo "the submission needs g++" > "$SKIP_FILE"
  exit 0
fi

# Its input is a line of: what becomes of the workers, how many take turns, and the ms that they use
# in all.
cat > shaped.cpp <<'END'
#include <csignal>
#include <cstdio>
#include <ctime>
#include <string>
#include <sys/wait.h>
#include <unistd.h>

int main() {
  char word[20], byte;
  long workers, ms;
  if (scanf("%s %ld %ld", word, &workers, &ms) != 3) return 0;
  std::string fate = word;
  struct sigaction action = {};
  if (fate == "ignored") action.sa_handler = SIG_IGN;
  if (fate == "unwanted") action.sa_flags = SA_NOCLDWAIT;
  sigaction(SIGCHLD, &action, 0);
  for (long i = 0; i < workers; i++) {
    int done[2];
    if (pipe(done)) return 1;
    if (!fork()) {
      if (fate == "orphaned" && fork()) _exit(0);
      while (clock() < ms * 1000 / workers) {}
      if (write(done[1], "", 1) == 1 && fate == "running") pause();
      _exit(0);
    }
    if (read(done[0], &byte, 1) != 1) return 1;
    if (fate == "awaited") wait(0);
  }
  puts("ok");
}
END
g++ -O0 -o shaped shaped.cpp

# Each submission is the line that the program is given, and each student is named after it.
mkdir -p c/p/tests
cat > c/contest.json <<END
{
  "margin_percent": 0,
  "languages": {"txt": {"run": ["sh", "-c", "exec '$PWD/shaped' < '{source}'"], "control": ""}},
  "problems": [{"name": "p", "time_ms": 300,
    "groups": [{"name": "all", "points": 100, "tests": ["*"]}]}]
}
END
echo > c/p/tests/1.in
echo ok > c/p/tests/1.ans

# The shorter time is over the limit if it's counted twice.
for fate in awaited forgotten orphaned running ignored unwanted; do
  for workers in 1 3; do
    for outcome in 210:100 600:0; do
      student=$fate-$workers-${outcome%:*}
      mkdir -p c/p/submissions/$student
      echo $student | tr - ' ' > c/p/submissions/$student/1.txt
      echo "$student ${outcome#*:}"
    done
  done
done > expected

# This one is still at work when the rejudge gives up on it.
mkdir c/p/submissions/endless
echo ignored 100 25000 > c/p/submissions/endless/1.txt
echo 'endless 0' | sort -o expected - expected

"$PROGRAM" c -j 2 > out 2> err || { cat out; exit 1; }
awk '$1 ~ /^[0-9]+$/ { print $2, $3 }' out | sort | diff expected -
