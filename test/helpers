# What the scripts share. The contest is in the folder c, and the latest rejudge's report and log
# are in the files out and err.

# Skips the rest of the script unless these programs are installed.
needs() {
  for needed in "$@"; do
    command -v "$needed" > /dev/null || { echo "it needs $needed" > "$SKIP_FILE"; exit 0; }
  done
}

shell='"sh": {"run": ["sh", "{source}"], "control": "true"}'
python='"py": {"run": ["python3", "{source}"], "control": "pass"}'
one_group='{"name": "all", "points": 100, "tests": ["*"]}'

# problem NAME TIME_MS [SETTINGS] [GROUPS]
# Prints a problem for contest.json. Here and below, each of the SETTINGS has a comma after it.
problem() {
  printf '{"name": "%s", "time_ms": %s, %s "groups": [%s]}' "$1" "$2" "${3:-}" "${4:-$one_group}"
}

# configure LANGUAGES [PROBLEMS] [SETTINGS]
configure() {
  cat > c/contest.json <<END
{"languages": {$1}, ${3:-} "problems": [${2:-$(problem sum 2000)}]}
END
}

# Starts a new contest, with the same arguments as configure.
contest() {
  rm -rf c
  mkdir c
  configure "$@"
}

# add_test NAME INPUT ANSWER [PROBLEM]
add_test() {
  mkdir -p "c/${4:-sum}/tests"
  printf '%b\n' "$2" > "c/${4:-sum}/tests/$1.in"
  printf '%b\n' "$3" > "c/${4:-sum}/tests/$1.ans"
}

# Writes sum's check.sh, whose body is on standard input.
add_checker() {
  { echo '#!/bin/sh'; cat; } > c/sum/check.sh
  chmod +x c/sum/check.sh
}

# submit STUDENT/FILE [SOURCE] [PROBLEM]
# Without a SOURCE, it's on standard input.
submit() {
  mkdir -p "c/${3:-sum}/submissions/${1%/*}"
  printf '%s\n' "${2-$(cat)}" > "c/${3:-sum}/submissions/$1"
}

fail() { echo "$1"; cat out err; exit 1; }

# rejudge EXIT_CODE [OPTION...]
rejudge() {
  wanted_code=$1
  shift
  code=0
  "$PROGRAM" c "$@" < /dev/null > out 2> err || code=$?
  [ $code = "$wanted_code" ] || fail "expected exit code $wanted_code, but got $code"
}

# expect_report EXIT_CODE [OPTION...]
# Rejudges, and expects the report that's on standard input.
expect_report() {
  rejudge "$@"
  diff - out || fail "expected another report"
}

# expect_totals TOTALS [OPTION...]
# Rejudges, and expects these totals. They're final unless one has a `?`.
expect_totals() {
  wanted_totals=$1
  shift
  case $wanted_totals in *\?*) rejudge 1 "$@" ;; *) rejudge 0 "$@" ;; esac
  compare_totals "$wanted_totals"
}

# Expects the table to have just these totals, in any order, as in "ann=100 bo=0". It has one
# problem, so each student's score has to be the same as their total.
compare_totals() {
  awk '!NF { exit } NR > 1 { print $2 "=" ($3 == $4 ? $4 : $3 "/" $4) }' out | sort > totals
  echo "$1" | tr ' ' '\n' | sort | diff - totals || fail "expected other totals"
}

expect_text() { grep -qF -- "$1" out || fail "expected '$1'"; }

expect_log() { grep -qF -- "$1" err || fail "expected '$1' in the log"; }

# expect_lines COUNT PATTERN FILE
expect_lines() { [ "$(grep -c -- "$2" "$3")" = "$1" ] || fail "expected $1 of '$2' in $3"; }
