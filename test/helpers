# For scripts that judge a contest of one problem, sum, in the folder c.

# Starts a new contest. It's given the languages, and any more settings for the problem and for the
# contest, each with a comma after it.
contest() {
  rm -rf c
  mkdir -p c/sum/tests
  cat > c/contest.json <<END
{
  "languages": {$1}, ${3:-}
  "problems": [{"name": "sum", "time_ms": 2000, ${2:-}
    "groups": [{"name": "all", "points": 100, "tests": ["*"]}]}]
}
END
}

# It's given the test's name, its input and its answer.
add_test() {
  printf '%b\n' "$2" > "c/sum/tests/$1.in"
  printf '%b\n' "$3" > "c/sum/tests/$1.ans"
}

# It's given STUDENT/FILE, and the source.
submit() {
  mkdir -p "c/sum/submissions/${1%/*}"
  printf '%s\n' "$2" > "c/sum/submissions/$1"
}

fail() { echo "$1"; cat out err; exit 1; }

# Rejudges, and expects these totals, as in "ann=100 bo=0". They're final unless one has a `?`.
expect_totals() {
  wanted=$1
  shift
  code=0
  "$PROGRAM" c "$@" < /dev/null > out 2> err || code=$?
  totals=$(awk '!NF { exit } NR > 1 { print $2 "=" $NF }' out | sort | xargs)
  case $wanted in *\?*) wanted_code=1 ;; *) wanted_code=0 ;; esac
  [ "$totals" = "$wanted" ] && [ $code = $wanted_code ] \
    || fail "expected $wanted, but got $totals and exit code $code"
}

expect_text() { grep -qF -- "$1" out || fail "expected '$1'"; }
