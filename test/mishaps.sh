#!/bin/sh
# Disturbs a file just while a real compiler, submission or checker is using it.
set -eu
. "$(dirname "$0")/helpers"

# Runs a command, with the mishap around it if its turn has come. It's given the stage, and a file.
cat > staged <<'END'
#!/bin/sh
top=${0%/*} stage=$1 file=$2
shift 2
sum=$top/c/sum
echo >> "$top/c/$stage-starts"
. "$top/c/mishap"
case $stage-$(wc -l < "$top/c/$stage-starts") in
  $turn) harm; "$@"; code=$?; mend; exit $code ;;
  *) exec "$@" ;;
esac
END
chmod +x staged

# Ann is right. With this margin every run is repeated, so her second is the first that counts.
# It's given any more settings for the problem.
set_up() {
  staged="\"$PWD/staged\""
  contest '"sh": {"build": ['"$staged"', "build", "{source}", "cp", "{source}", "{program}"],
    "run": ['"$staged"', "run", "{program}", "sh", "{program}"], "control": "true"}' \
    "$(problem sum 2000 "${1:-}")" '"margin_percent": 100,'
  add_test 1 8 8
  submit ann/1.sh 'cat > kept; cat kept'
  printf '#!/bin/sh\nexec "%s" check "$3" sh "%s" "$@"\n' "$PWD/staged" "$PWD/c/sum/compare" > c/sum/check
  echo 'if cmp -s "$2" "$3" && [ ! -e "${0%/*}/strict" ]; then echo 1; else echo 0; fi' > c/sum/compare
  chmod +x c/sum/check
}

checked='"checker": "check",'

# It's given the turns, as a pattern such as run-2, and what happens before and after each.
mishap() {
  echo "$*"
  printf 'turn="%s"\nharm() { %s; }\nmend() { %s; }\n' "$1" "$2" "${3:-:}" > c/mishap
}

# She gets her final score at once, and that's what was saved.
expect_no_harm() {
  expect_totals ann=100
  expect_totals ann=100
  expect_text 'No score has changed.'
  expect_text 'Runs: 0 made'
}

set_up
mishap run-2 ': > "$sum/tests/1.in"' 'echo 8 > "$sum/tests/1.in"'
expect_no_harm

set_up "$checked"
mishap check-2 ': > "$sum/tests/1.ans"' 'echo 8 > "$sum/tests/1.ans"'
expect_no_harm

# The input is emptied during her first run, and is only written again during her second.
set_up
mishap 'run-[12]' '[ -e "$top/c/gone" ] || : > "$sum/tests/1.in"' \
  'mkdir "$top/c/gone" 2> /dev/null || echo 8 > "$sum/tests/1.in"'
expect_no_harm

# These leave the file's size and time as they were.
set_up
mishap run-2 'cp -p "$sum/tests/1.in" "$top/c/copy"; echo 7 > "$sum/tests/1.in"' \
  'cp -p "$top/c/copy" "$sum/tests/1.in"'
expect_no_harm

set_up "$checked"
mishap check-2 'cp -p "$sum/compare" "$top/c/copy"; echo "echo 0" > "$sum/compare"' \
  'cp -p "$top/c/copy" "$sum/compare"'
expect_no_harm

set_up "$checked"
chmod +x c/sum/compare
mishap check-2 'cp -p "$sum/compare" "$top/c/copy"; echo "echo 0" > "$sum/compare"' \
  'cp -p "$top/c/copy" "$sum/compare"'
expect_no_harm

set_up "$checked"
mishap check-2 ': > "$sum/strict"' 'rm "$sum/strict"'
expect_no_harm

# If it never stops, her score is provisional, and nothing is saved.
set_up
mishap 'run-*' ': > "$sum/tests/1.in"' 'echo 8 > "$sum/tests/1.in"'
expect_totals 'ann=100?'
expect_text 'on 1: the test changed during the rejudge'
[ ! -s c/.rejudge/results ]

set_up "$checked"
mishap 'check-*' 'mv "$sum/compare" "$top/c"; echo "echo 0" > "$sum/compare"' 'mv "$top/c/compare" "$sum"'
expect_totals 'ann=100?'
expect_text 'on 1: the checker changed during the rejudge'
[ ! -s c/.rejudge/results ]

# The rejudge's own files are lost, during her last test or before another.
set_up
mishap run-2 'rm -r "$top/c/.rejudge/work"'
expect_no_harm

set_up
add_test 2 7 7
mishap run-2 'rm -r "$top/c/.rejudge/work"'
expect_no_harm

set_up
mishap run-2 'rm -r "$top/c/.rejudge"'
expect_totals ann=100
expect_totals ann=100

# $file is the source in a build, the program in a run, and the output in a check.
for turn in build-1 run-1 run-2 check-2; do
  for loss in 'rm "$file"' ': > "$file"' 'rm -r "$PWD"' 'rm -r "$top/c/.rejudge/work"'; do
    set_up "$checked"
    mishap $turn "$loss"
    expect_no_harm
  done

  for lost in '"$file"' '"${file%/*}"' '"$top/c/.rejudge/work"' '"$top/c/.rejudge"'; do
    set_up "$checked"
    mishap $turn "mv $lost \"\$top/c/away\"" "mv \"\$top/c/away\" $lost"
    expect_no_harm
  done
done

set_up
mishap build-1 : 'rm program'
expect_no_harm

# Her first build fails for some other reason, so the second is the one that counts.
set_up
mishap 'build-[12]' '[ -e "$top/c/failed" ] || { : > "$top/c/failed"; exit 1; }; rm "$file"'
expect_no_harm

set_up
mishap 'run-*' ': > "$file"'
expect_totals 'ann=100?'
expect_text 'on 1: its files in .rejudge/work were lost or changed'
[ ! -s c/.rejudge/results ]

# What a contest's own commands do every time isn't a mishap, so Bo's 0 is final too.
habit() {
  set_up "$checked"
  submit bo/1.sh 'echo 7'
  mishap "$@"
  expect_totals 'ann=100 bo=0' -j 2
}

habit 'check-*' 'chmod +x "$sum/compare"'
habit 'check-*' ': > "$sum/.$$"; mkdir "$sum/$$"' 'rm -r "$sum/.$$" "$sum/$$"'
habit 'run-*' ': > "$sum/tests/.$$"'
habit 'build-*' 'sed -i s/x/x/ "$file"'
habit 'build-*' : 'rm "$file"'
habit 'build-*' : 'ln -s /dev/null link; ln -s nowhere dangling'
habit 'run-*' 'chmod +x "$file"'
habit 'run-*' ': > "$file.$$"'
habit 'check-*' 'sort -o "$file" "$file"'
habit 'check-*' : 'rm -r "$file" "$PWD"'

set_up
mishap 'run-*' : 'rm -r "$PWD"'
expect_no_harm
