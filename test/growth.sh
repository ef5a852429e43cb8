#!/bin/sh
# Judges submissions that have several processes, or that grow without end, with the built program.
set -eu
. "$(dirname "$0")/helpers"

needs python3

contest "$python" "$(problem sum 10000 '"memory_mb": 64,')"
add_test 1 '' ok
mkdir grown

# It's given a student and their total. Their source is on standard input, and may use the functions
# below. `grow` notes how many MB it has got to, and gives up at a gigabyte in case nothing stops it.
enter() {
  cat - /dev/fd/3 3<&0 <<END | submit $1/1.py
import ctypes, os, subprocess, threading, time
def take(mb): return b'x' * (mb << 20)
def fork(work):
    if not os.fork():
        try: work()
        finally: os._exit(0)
def hold(mb):
    held = take(mb)
    time.sleep(3)
def grow():
    held, notes = [], open('$PWD/grown/$1', 'a', 1)
    while len(held) < 100:
        held.append(take(10))
        print(10 * len(held), file=notes)
        time.sleep(0.005)
END
  echo "$1=$2" >> expected
}

enter sharer 100 <<'END'
held = take(40)
for _ in range(20):
    for _ in range(3): fork(lambda: time.sleep(0.02))
    for _ in range(3): os.wait()
print('ok')
END
enter spawner 100 <<'END'
held = take(40)
for _ in range(200): subprocess.run(['true'])
print('ok')
END
# Until it has opened the pipe, this child runs in its parent's memory.
enter slow_spawner 100 <<'END'
held = take(40)
os.mkfifo('pipe')
subprocess.Popen(['sh', '-c', 'sleep 0.5; : > pipe'])
os.posix_spawnp('true', ['true'], {}, file_actions=[(os.POSIX_SPAWN_OPEN, 0, 'pipe', os.O_RDONLY, 0)])
print('ok')
END
enter one_by_one 100 <<'END'
for _ in range(5):
    fork(lambda: take(40))
    os.wait()
print('ok')
END
enter orphan_leader 100 <<'END'
done, doing = os.pipe()
def lead():
    os.setsid()
    fork(lambda: (time.sleep(0.3), print('ok', flush=True)))
    time.sleep(0.1)
fork(lambda: fork(lead))
os.close(doing)
os.read(done, 1)
END
enter orphan_without_main 100 <<'END'
def linger():
    threading.Thread(target=lambda: time.sleep(5)).start()
    ctypes.CDLL(None).pthread_exit(0)
fork(lambda: fork(linger))
time.sleep(0.3)
print('ok')
END
enter together 0 <<'END'
for _ in range(3): fork(lambda: hold(30))
for _ in range(3): os.wait()
print('ok')
END
enter orphan 0 <<'END'
done, doing = os.pipe()
fork(lambda: fork(lambda: take(65)))
os.close(doing)
os.read(done, 1)
print('ok')
END
enter grower 0 <<'END'
grow()
END
enter child_of_thread 0 <<'END'
threading.Thread(target=lambda: (fork(grow), os.wait())).start()
END
enter daemon 0 <<'END'
fork(lambda: (os.setsid(), fork(grow)))
time.sleep(3)
END
enter without_main 0 <<'END'
threading.Thread(target=grow).start()
ctypes.CDLL(None).pthread_exit(0)
END

# It's given the number of new crashes.
check() {
  compare_totals "$(cat expected)"
  expect_lines $1 'alone: crashed$' err
  most=$(cat grown/* | sort -n | tail -n 1)
  [ "$most" -lt 500 ] || fail "a submission grew to $most MB"
}

rejudge 0 -j 3
check 6

# The watch goes on while the rejudge is suspended.
enter unwatched 0 <<END
open('$PWD/started', 'w').close()
while not os.path.exists('$PWD/suspended'): time.sleep(0.01)
grow()
END
"$PROGRAM" c > out 2> err &
until [ -e started ]; do kill -0 $!; sleep 0.05; done
kill -STOP $!
touch suspended
sleep 2
kill -CONT $!
wait $!
check 1
