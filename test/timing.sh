#!/bin/sh
# Checks with real processes that a borderline run is repeated on an empty machine, and that a
# rejudge that's killed goes on where it stopped.
set -eu
. "$(dirname "$0")/helpers"

# With this margin, any run that's within the limit is close to it.
contest "$shell" "$(problem sum 10000)" '"margin_percent": 100,'
for test in 1 2; do add_test $test $test ok; done

# Each of these waits for company the first time that it sees a test. The second time, it only gets
# the answer right if it's alone.
mkdir running seen
for student in ann bo cy; do
  submit $student/1.sh <<END
cd '$PWD'
read test
touch running/$student
if [ -e seen/$student-\$test ]; then
  sleep 0.2
  [ "\$(ls running)" != $student ] || echo ok
else
  touch seen/$student-\$test
  until [ "\$(ls seen | grep -c -- -\$test)" = 3 ]; do sleep 0.05; done
fi
rm running/$student
END
done

expect_totals 'ann=100 bo=100 cy=100' -j 3
expect_text 'Runs: 6 made, 6 of them repeated alone'

# This one hangs on the second test, until the rejudge has been killed.
submit di/1.sh <<END
cd '$PWD'
read test
if [ \$test = 2 ] && [ ! -e pid ]; then echo \$\$ > pid; exec sleep 15; fi
echo ok
END

"$PROGRAM" c > out &
until [ -s pid ]; do kill -0 $!; sleep 0.05; done
kill -KILL $!
wait $! || true
for _ in $(seq 100); do kill -0 "$(cat pid)" 2> /dev/null || break; sleep 0.05; done
if kill -0 "$(cat pid)" 2> /dev/null; then echo "the submission outlived the rejudge"; exit 1; fi

rejudge 0
expect_text 'Runs: 1 made, 1 of them repeated alone, 7 reused'
expect_text 'di: absent -> 100 (place 1)'
