#!/bin/sh
# Tests the output and exit codes of the built program, $PROGRAM. It runs in an empty folder.
set -e
set -u

# Runs a command, saves what it prints in the files out and err, and checks its exit code.
expect_exit() {
  expected_code=$1
  shift
  code=0
  "$@" > out 2> err || code=$?
  if [ "$code" != "$expected_code" ]; then
    echo "$*: expected exit code $expected_code, but got $code: $(cat err)"
    exit 1
  fi
}

expect_text() {
  grep -qF -- "$2" "$1" || { echo "expected '$2' in $1, but got: $(cat "$1")"; exit 1; }
}

printf 'age,city\n30s,Laval\n30s,Laval\n90s,Laval\n' > in
printf 'age,city\n30s,Laval\n30s,Laval\n,Laval\n' > expected
expect_exit 0 "$PROGRAM" in --fields age,city --min-count 2 --out copy
diff expected copy

# A survey can come through a pipe, and the copy can be thrown away, but it can't go to a pipe.
mkfifo pipe
cat in > pipe &
expect_exit 0 "$PROGRAM" pipe --fields age,city --min-count 2 --out piped
diff expected piped
expect_exit 0 "$PROGRAM" in --fields age,city --min-count 2 --out /dev/null
expect_text out '1 of 3 records'
expect_exit 3 "$PROGRAM" in --fields age,city --min-count 2 --out pipe

# A code is written for a piped survey too, and it has to be UTF-8.
cat in > pipe &
expect_exit 0 "$PROGRAM" pipe --fields age,city --min-count 2 --blank-as -é --out coded
sed 's/^,/-é,/' expected | diff - coded
expect_exit 2 "$PROGRAM" in --fields age --min-count 2 --blank-as "$(printf '\351')" --out coded

cp in original
ln -s in link
expect_exit 2 "$PROGRAM" in --fields age,city --min-count 2 --out link
expect_text err 'the survey itself'
diff original in

# A pipe may come from any file, so a piped survey's copy can't replace one.
printf 'id,job\n1,cook\n2,cook\n3,pilot\n' | tee jobs > survey.csv
cat survey.csv | expect_exit 2 "$PROGRAM" /dev/stdin --fields job --min-count 2 --out survey.csv
expect_text err '--out already exists'
diff /dev/null out
expect_exit 0 "$PROGRAM" survey.csv --fields job --min-count 1 --out again.csv
expect_text out 'job          3        0   0.0%           2     0'
cat survey.csv | expect_exit 0 "$PROGRAM" /dev/stdin --fields job --min-count 2 --out copy.csv
expect_text out 'job          3        1  33.3%           2     1'
sed s/pilot// jobs | diff - copy.csv

from_stdin() { cat survey.csv | "$PROGRAM" /dev/stdin "$@"; }
from_descriptor() { cat survey.csv | "$PROGRAM" /dev/fd/3 "$@" 3<&0 < /dev/null; }
from_named_pipe() { cat survey.csv > pipe & "$PROGRAM" pipe "$@"; }
from_linked_pipe() { cat survey.csv > pipe & "$PROGRAM" pipe-link "$@"; }

ln -s pipe pipe-link
ln -s survey.csv soft-link
ln -s soft-link second-link
ln survey.csv hard-link
touch empty
for piped_run in from_stdin from_descriptor from_named_pipe from_linked_pipe; do
  for existing in survey.csv soft-link second-link hard-link copy empty; do
    cp "$existing" before
    expect_exit 2 "$piped_run" -f job -k 2 -o "$existing"
    expect_text err '--out already exists'
    diff /dev/null out
    diff before "$existing"
  done

  expect_exit 0 "$piped_run" -f job -k 2 -o /dev/null
  expect_exit 0 "$piped_run" -f job -k 2 -o "$piped_run.csv"
  diff copy.csv "$piped_run.csv"
done

# A file on standard input isn't a pipe.
expect_exit 0 "$PROGRAM" /dev/stdin -f job -k 2 -o again.csv < survey.csv
diff copy.csv again.csv
expect_exit 2 "$PROGRAM" /dev/stdin -f job -k 2 -o survey.csv < survey.csv
expect_text err 'the survey itself'
diff jobs survey.csv

expect_exit 1 "$PROGRAM" missing --fields age --min-count 2 --out copy
expect_text err 'no such file or folder'

expect_exit 0 "$PROGRAM" --help
expect_text out usage
expect_text out '--keep province --priority birthplace=1,age=2'
expect_text out '--blank-as -9'
