#!/bin/sh
# Changes what a real checker loads, whether that's a file or a link, with the built program.
set -eu

mkdir -p c/sum/tests c/sum/submissions/bo c/common elsewhere
echo '1 2' > c/sum/tests/1.in
echo 3 > c/sum/tests/1.ans
echo 'echo 4' > c/sum/submissions/bo/1.sh
printf '#!/bin/sh\ncat "$(dirname "$0")/credit"\n' > c/sum/check.sh
chmod +x c/sum/check.sh
cat > c/contest.json <<'END'
{
  "languages": {"sh": {"run": ["sh", "{source}"], "control": "true"}},
  "problems": [{"name": "sum", "time_ms": 5000, "checker": "check.sh",
    "groups": [{"name": "all", "points": 100, "tests": ["*"]}]}]
}
END

# Expects bo's total, and the number of runs.
rejudge() {
  "$PROGRAM" c --publish > out 2> err && grep -qE " bo +$1 +$1\$" out && grep -q "Runs: $2 made" out \
    || { echo "expected $1 points from $2 runs, but got:"; cat out err; exit 1; }
}

echo 1 > c/sum/credit
rejudge 100 1
echo 0 > c/sum/credit
rejudge 0 1
grep -q 'accepted -> wrong answer (the checker changed)' out

# None of these is a file.
mkfifo c/sum/pipe
ln -s nowhere c/sum/dangling
ln -s loop c/sum/loop
ln -s ../common c/sum/folder
rejudge 0 0

# A link counts as the file that it leads to.
echo 0 > c/common/credit
ln -sf ../common/credit c/sum/credit
rejudge 0 0
echo 0.5 > c/common/credit
rejudge 50 1

# The rejudge can't read outside the contest, though the checker can.
echo 0.25 > elsewhere/credit
ln -sf ../../elsewhere/credit c/sum/credit
rejudge 25 1
echo 0.75 > elsewhere/credit
rejudge 75 1
grep -q "sum: credit can't be read" err
