#!/bin/sh
# Checks with real processes that a borderline run is repeated on an empty machine, and that a
# rejudge that's killed goes on where it stopped.
set -eu

mkdir -p c/sum/tests
for test in 1 2; do
  echo $test > c/sum/tests/$test.in
  echo ok > c/sum/tests/$test.ans
done

# With this margin, any run that's within the limit is close to it.
cat > c/contest.json <<'END'
{
  "margin_percent": 100,
  "languages": {"sh": {"run": ["sh", "{source}"], "control": "true"}},
  "problems": [{"name": "sum", "time_ms": 10000,
    "groups": [{"name": "all", "points": 100, "tests": ["*"]}]}]
}
END

# Each of these waits for company the first time that it sees a test. The second time, it only gets
# the answer right if it's alone.
mkdir running seen
for student in ann bo cy; do
  mkdir -p c/sum/submissions/$student
  cat > c/sum/submissions/$student/1.sh <<END
cd '$PWD'
read test
touch running/$student
if [ -e seen/$student-\$test ]; then
  sleep 0.2
  [ "\$(ls running)" != $student ] || echo ok
else
  touch seen/$student-\$test
  until [ "\$(ls seen | grep -c -- -\$test)" = 3 ]; do sleep 0.05; done
fi
rm running/$student
END
done

"$PROGRAM" c -j 3 > out
[ "$(grep -c ' 100$' out)" = 3 ] || { cat out; exit 1; }
grep -q 'Runs: 6 made, 6 of them repeated alone' out

# This one hangs on the second test, until the rejudge has been killed.
mkdir c/sum/submissions/di
cat > c/sum/submissions/di/1.sh <<END
cd '$PWD'
read test
if [ \$test = 2 ] && [ ! -e pid ]; then echo \$\$ > pid; exec sleep 15; fi
echo ok
END

"$PROGRAM" c > out &
until [ -s pid ]; do kill -0 $!; sleep 0.05; done
kill -KILL $!
wait $! || true
for _ in $(seq 100); do kill -0 "$(cat pid)" 2> /dev/null || break; sleep 0.05; done
if kill -0 "$(cat pid)" 2> /dev/null; then echo "the submission outlived the rejudge"; exit 1; fi

"$PROGRAM" c > out
grep -q 'Runs: 1 made, 1 of them repeated alone, 7 reused' out
grep -q 'di: absent -> 100 (place 1)' out
