#!/bin/sh
# Judges submissions that have several processes, or that grow without end, with the built program.
set -eu

if ! command -v python3 > /dev/null; then
  echo "these submissions need python3" > "$SKIP_FILE"
  exit 0
fi

mkdir -p c/p/tests grown
echo > c/p/tests/1.in
echo ok > c/p/tests/1.ans
cat > c/contest.json <<'END'
{
  "languages": {"py": {"run": ["python3", "{source}"], "control": ""}},
  "problems": [{"name": "p", "time_ms": 10000, "memory_mb": 64,
    "groups": [{"name": "all", "points": 100, "tests": ["*"]}]}]
}
END

# `grow` notes how many MB it has got to. It gives up at a gigabyte, in case nothing stops it.
submit() {
  mkdir -p c/p/submissions/$1
  cat - /dev/fd/3 > c/p/submissions/$1/1.py 3<&0 <<END
import ctypes, os, subprocess, threading, time
def take(mb): return b'x' * (mb << 20)
def fork(work):
    if not os.fork():
        try: work()
        finally: os._exit(0)
def hold(mb):
    held = take(mb)
    time.sleep(3)
def grow():
    held, notes = [], open('$PWD/grown/$1', 'a', 1)
    while len(held) < 100:
        held.append(take(10))
        print(10 * len(held), file=notes)
        time.sleep(0.005)
END
  echo "$1 $2" >> expected
}

submit sharer 100 <<'END'
held = take(40)
for _ in range(20):
    for _ in range(3): fork(lambda: time.sleep(0.02))
    for _ in range(3): os.wait()
print('ok')
END
submit spawner 100 <<'END'
held = take(40)
for _ in range(200): subprocess.run(['true'])
print('ok')
END
# Until it has opened the pipe, this child runs in its parent's memory.
submit slow_spawner 100 <<'END'
held = take(40)
os.mkfifo('pipe')
subprocess.Popen(['sh', '-c', 'sleep 0.5; : > pipe'])
os.posix_spawnp('true', ['true'], {}, file_actions=[(os.POSIX_SPAWN_OPEN, 0, 'pipe', os.O_RDONLY, 0)])
print('ok')
END
submit one_by_one 100 <<'END'
for _ in range(5):
    fork(lambda: take(40))
    os.wait()
print('ok')
END
submit orphan_leader 100 <<'END'
done, doing = os.pipe()
def lead():
    os.setsid()
    fork(lambda: (time.sleep(0.3), print('ok', flush=True)))
    time.sleep(0.1)
fork(lambda: fork(lead))
os.close(doing)
os.read(done, 1)
END
submit orphan_without_main 100 <<'END'
def linger():
    threading.Thread(target=lambda: time.sleep(5)).start()
    ctypes.CDLL(None).pthread_exit(0)
fork(lambda: fork(linger))
time.sleep(0.3)
print('ok')
END
submit together 0 <<'END'
for _ in range(3): fork(lambda: hold(30))
for _ in range(3): os.wait()
print('ok')
END
submit orphan 0 <<'END'
done, doing = os.pipe()
fork(lambda: fork(lambda: take(65)))
os.close(doing)
os.read(done, 1)
print('ok')
END
submit grower 0 <<'END'
grow()
END
submit child_of_thread 0 <<'END'
threading.Thread(target=lambda: (fork(grow), os.wait())).start()
END
submit daemon 0 <<'END'
fork(lambda: (os.setsid(), fork(grow)))
time.sleep(3)
END
submit without_main 0 <<'END'
threading.Thread(target=grow).start()
ctypes.CDLL(None).pthread_exit(0)
END

check() {
  sort -o expected expected
  awk '$1 ~ /^[0-9]+$/ { print $2, $3 }' out | sort | diff expected -
  [ "$(grep -c 'alone: crashed$' err)" = "$1" ] || { cat err; exit 1; }
  most=$(cat grown/* | sort -n | tail -n 1)
  [ "$most" -lt 500 ] || { echo "a submission grew to $most MB"; exit 1; }
}

"$PROGRAM" c -j 3 > out 2> err
check 6

# The watch goes on while the rejudge is suspended.
submit unwatched 0 <<END
open('$PWD/started', 'w').close()
while not os.path.exists('$PWD/suspended'): time.sleep(0.01)
grow()
END
"$PROGRAM" c > out 2> err &
until [ -e started ]; do kill -0 $!; sleep 0.05; done
kill -STOP $!
touch suspended
sleep 2
kill -CONT $!
wait $!
check 1
