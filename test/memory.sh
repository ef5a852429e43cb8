#!/bin/sh
# Judges a program that takes its memory in every combination of the ways below. Whatever the way,
# it has to earn its points if it touches less than the limit, and nothing if it touches more.
set -eu
. "$(dirname "$0")/helpers"

needs g++

# Its input is a line of: the kind of memory, who touches it, how many MB are only set aside, how
# many idle threads there are, and how many MB are touched.
cat > shaped.cpp <<'END'
#include <alloca.h>
#include <cstdio>
#include <cstdlib>
#include <pthread.h>
#include <string>
#include <sys/mman.h>
#include <sys/wait.h>
#include <unistd.h>

const long mb = 1 << 20;
char kind_word[20], who_word[20];
long aside, idle, touched;

void touch(volatile char *start, long size) { for (long at = 0; at < size; at += 4096) start[at] = 1; }
char *map(long size, int flags) {
  return (char *)mmap(0, size, PROT_READ | PROT_WRITE, MAP_ANONYMOUS | flags, -1, 0);
}
void recurse(long size) {
  volatile char frame[4096];
  frame[0] = 1;
  if (size > 0) recurse(size - sizeof frame);
  frame[1] = 1;
}
void *rest(void *) { for (;;) pause(); }
pthread_t start(void *(*body)(void *), pthread_attr_t *attributes = 0) {
  pthread_t thread;
  if (pthread_create(&thread, attributes, body, 0)) abort();
  return thread;
}

// The space that's set aside is of the same kind as what's touched.
void *work(void *) {
  std::string kind = kind_word;
  long size = touched * mb, space = size + aside * mb;
  if (kind == "heap") touch((char *)malloc(space), size);
  if (kind == "shared") touch(map(space, MAP_SHARED), size);
  if (kind == "freed") { char *block = map(space, MAP_PRIVATE); touch(block, size); munmap(block, space); }
  if (kind == "stack") { touch((char *)alloca(aside * mb + 1), 1); recurse(size); }
  if (kind == "halves") { touch((char *)malloc(space), size / 2); recurse(size / 2); }
  return 0;
}

int main() {
  if (scanf("%s %s %ld %ld %ld", kind_word, who_word, &aside, &idle, &touched) != 5) return 0;
  std::string who = who_word;
  for (long i = 0; i < idle; i++) start(rest);
  pthread_attr_t large;
  pthread_attr_init(&large);
  pthread_attr_setstacksize(&large, 2048 * mb);
  int status = 0;
  if (who == "main") work(0);
  if (who == "thread") pthread_join(start(work), 0);
  if (who == "large_thread") pthread_join(start(work, &large), 0);
  if (who == "child") { if (!fork()) { work(0); _exit(0); } wait(&status); }
  if (status == 0) puts("ok");
}
END
g++ -O0 -pthread -o shaped shaped.cpp

# Each submission is the line that the program is given, and each student is named after it.
shaped='"txt": {"run": ["sh", "-c", "exec \"$0\" < \"$1\"", "'$PWD/shaped'", "{source}"], "control": ""}'
contest "$shaped" "$(problem sum 10000 '"memory_mb": 24,')"
add_test 1 '' ok

# The program itself takes about 3 MB.
for kind in heap shared freed stack halves; do
  for who in main thread large_thread child; do
    for aside in 0 1024; do
      for idle in 0 8; do
        for outcome in 16:100 25:0; do
          student=$kind-$who-$aside-$idle-${outcome%:*}
          submit $student/1.txt "$(echo $student | tr - ' ')"
          echo "$student=${outcome#*:}"
        done
      done
    done
  done
done > expected

crashes=$(grep -c '=0$' expected)
expect_totals "$(cat expected)" -j 3
expect_lines $crashes 'alone: crashed$' err

# The rejudge reads each source whole, so this one takes it far past the submissions' limit.
submit long/1.txt 'heap main 0 0 0'
head -c 100000000 /dev/zero >> c/sum/submissions/long/1.txt
rm -r c/.rejudge
expect_totals "$(cat expected) long=100" -j 3
expect_lines $crashes 'alone: crashed$' err
