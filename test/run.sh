#!/bin/sh
# Tests the output and exit codes of the built program, $PROGRAM. It runs in an empty folder.
set -eu

# Runs a command, saves what it prints in the files out and err, and checks its exit code.
expect_exit() {
  expected_code=$1
  shift
  code=0
  "$@" > out 2> err || code=$?
  if [ "$code" != "$expected_code" ]; then
    echo "$*: expected exit code $expected_code, but got $code: $(cat err)"
    exit 1
  fi
}

expect_text() {
  grep -qF -- "$2" "$1" || { echo "expected '$2' in $1, but got: $(cat "$1")"; exit 1; }
}

printf 'date,share,high,low,close,change\n1962-05-28,Acme,4S 1/2,45,45 3/8,+1/16\n' > table.csv
printf 'scanned,printed,cost\nS,5,1\n' > confusions.csv
cp table.csv original.csv

expect_exit 0 "$PROGRAM" table.csv --confusions confusions.csv --out results
expect_text results/prices.csv '2,1962-05-28,Acme,repaired,45.5,45,45.375,0.0625,'

# Not even a link can lead the results onto the transcription.
ln -s table.csv link
expect_exit 2 "$PROGRAM" table.csv --confusions confusions.csv --out link
cmp original.csv table.csv
cmp original.csv results/transcription.csv

expect_exit 2 "$PROGRAM" missing --confusions confusions.csv --out other
expect_text err 'no such file or folder'

expect_exit 0 "$PROGRAM" --help
expect_text out usage
