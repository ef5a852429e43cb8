#!/bin/sh
# Judges submissions that have shared memory or files that are larger than the output limit.
set -eu
. "$(dirname "$0")/helpers"

needs python3

array() { echo "import multiprocessing; a = multiprocessing.RawArray('i', $1)"; }

contest "$python"
add_test 1 '' 3
submit ann/1.py "$(array 20_000_000); print(3)"
expect_totals ann=100

contest "$python" "$(problem sum 2000 '"memory_mb": 64, "output_mb": 1,')"
add_test 1 '' 3
submit ann/1.py "$(array 5_000_000); print(3)"
submit bo/1.py 'print(3, " " * 2_000_000)'
submit cy/1.py "$(array 15_000_000); b = bytearray(b'x') * 30_000_000; print(3)"
submit dee/1.py 'open("big", "wb").truncate(65 << 20); print(3)'
expect_totals 'ann=100 bo=0 cy=0 dee=0' --show '*'
expect_text 'Runs: 4 made, 2 of them repeated alone, 0 reused, 0 skipped.'
expect_text 'too much output'
expect_text 'used too much memory'

# Each kind of memory, under each kind of limits. A student's name has the kind, the bytes that are
# set aside, and the MB that a process and its child both touch. Python itself takes about 10 MB.
shaped='
import mmap, os, tempfile
handle = {
    "memfd": lambda: open(os.memfd_create("memory"), "r+b"),
    "shm": lambda: tempfile.TemporaryFile(dir="/dev/shm"),
    "file": lambda: open("memory", "w+b"),
}[kind]()
handle.truncate(size)
memory = mmap.mmap(handle.fileno(), size)
is_parent = os.fork()
for at in range(0, touched << 20, 4096): memory[at] = 1
if is_parent and os.wait()[1] == 0: print(3)'

for limits in 48:1:48 48:47:48 48:60:60; do
  set -- $(echo $limits | tr : ' ')
  contest "$python" "$(problem sum 2000 "\"memory_mb\": $1, \"output_mb\": $2,")"
  add_test 1 '' 3
  most=$(($3 << 20))
  for kind in memfd shm file; do
    for shape in $((24 << 20)):24:100 $most:1:100 $((most + 1)):1:0 $most:48:0; do
      set -- $(echo $shape | tr : ' ')
      submit $kind-$1-$2/1.py "kind, size, touched = '$kind', $1, $2 $shaped"
      echo $kind-$1-$2=$3
    done
  done > expected
  expect_totals "$(cat expected)"
done
