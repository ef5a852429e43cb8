#!/bin/sh
# Judges submissions that start threads, recurse deeply or set memory aside, with the built program.
set -eu
. "$(dirname "$0")/helpers"

needs g++ python3

languages=$python', "cpp": {"build": ["g++", "-O1", "-pthread", "-o", "{program}", "{source}"],
  "run": ["{program}"], "control": "int main() {}"}'

# It's given any more settings for the problem.
set_up() {
  contest "$languages" "$(problem sum 5000 "${1:-}")"
  add_test 1 '1 2' 3
}

# A second thread.
set_up
submit ann/1.py <<'END'
print(sum(map(int, input().split())))
END
submit bo/1.py <<'END'
import threading
def main(): print(sum(map(int, input().split())))
threading.Thread(target=main).start()
END
expect_report 0 <<'END'
Place  Student  sum  Total
    1  ann      100    100
    1  bo       100    100

Runs: 2 made, 0 of them repeated alone, 0 reused, 0 skipped.
END

# Deep recursion in a thread with a large stack.
set_up
for entry in ann:256 bo:512; do
  submit "${entry%:*}/1.py" <<END
import sys, threading
sys.setrecursionlimit(10**6)
threading.stack_size(${entry#*:} << 20)
def down(n): return down(n - 1) if n else sum(map(int, input().split()))
threading.Thread(target=lambda: print(down(20000))).start()
END
done
expect_report 0 <<'END'
Place  Student  sum  Total
    1  ann      100    100
    1  bo       100    100

Runs: 2 made, 0 of them repeated alone, 0 reused, 0 skipped.
END

# A gigabyte that's hardly touched.
set_up
submit ann/1.py <<'END'
import mmap
space = mmap.mmap(-1, 1 << 30, flags=mmap.MAP_PRIVATE | mmap.MAP_ANONYMOUS)
space[0] = 1
print(sum(map(int, input().split())))
END
expect_report 0 <<'END'
Place  Student  sum  Total
    1  ann      100    100

Runs: 1 made, 0 of them repeated alone, 0 reused, 0 skipped.
END

# Memory that's really used counts, in any thread, until the limit is raised.
set_up '"memory_mb": 64,'
submit ann/1.py <<'END'
import threading
meet = threading.Barrier(9)
for _ in range(8): threading.Thread(target=meet.wait, daemon=True).start()
meet.wait()
print(sum(map(int, input().split())))
END
submit bo/1.py <<'END'
data = b'x' * (200 << 20)
print(sum(map(int, input().split())))
END
submit cy/1.py <<'END'
from concurrent.futures import ThreadPoolExecutor
ThreadPoolExecutor(1).submit(lambda n: len(b'x' * n), 200 << 20).result()
print(sum(map(int, input().split())))
END
expect_report 0 <<'END'
Place  Student  sum  Total
    1  ann      100    100
    2  bo         0      0
    2  cy         0      0

Runs: 3 made, 2 of them repeated alone, 0 reused, 0 skipped.
END
configure "$languages" "$(problem sum 5000 '"memory_mb": 512,')"
expect_report 0 <<'END'
Place  Student  sum  Total
    1  ann      100    100
    1  bo       100    100
    1  cy       100    100

Changed scores:
  bo: 0 (place 2) -> 100 (place 1)
    sum, 1.py: 0 -> 100
      group all: 0 -> 100
        test 1: crashed -> accepted (the limits changed)
  cy: 0 (place 2) -> 100 (place 1)
    sum, 1.py: 0 -> 100
      group all: 0 -> 100
        test 1: crashed -> accepted (the limits changed)

Runs: 3 made, 0 of them repeated alone, 0 reused, 0 skipped.
END

# Deep recursion in the main thread works, up to the limit.
set_up
submit ann/1.cpp <<'END'
#include <cstdio>
int down(int n) { volatile int pad[20]; pad[0] = 0; return n ? down(n - 1) + pad[0] : 3; }
int main() { printf("%d\n", down(1000000)); }
END
submit bo/1.cpp <<'END'
#include <cstdio>
#include <thread>
int main() { std::thread([] { puts("3"); }).join(); }
END
submit cy/1.cpp <<'END'
#include <cstdio>
int down(long n) { volatile int pad[20]; pad[0] = 0; return n ? down(n - 1) + pad[0] : 3; }
int main() { printf("%d\n", down(6000000)); }
END
expect_report 0 <<'END'
Place  Student  sum  Total
    1  ann      100    100
    1  bo       100    100
    3  cy         0      0

Runs: 3 made, 1 of them repeated alone, 0 reused, 0 skipped.
END
