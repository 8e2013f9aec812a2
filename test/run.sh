#!/bin/sh
# Tests the output and exit codes of the built program, $PROGRAM. It runs in an empty folder.
set -eu

# Runs a command, saves what it prints in the files out and err, and checks its exit code.
expect_exit() {
  expected_code=$1
  shift
  code=0
  "$@" > out 2> err || code=$?
  if [ "$code" != "$expected_code" ]; then
    echo "$*: expected exit code $expected_code, but got $code: $(cat err)"
    exit 1
  fi
}

expect_text() {
  grep -qF -- "$2" "$1" || { echo "expected '$2' in $1, but got: $(cat "$1")"; exit 1; }
}

printf 'session,step,time\na,cart,1\nb,cart,2\na,pay,3\n' > log.csv
expect_exit 0 "$PROGRAM" log.csv --out saved
expect_text saved '2 sessions, 3 events'

cp log.csv before.csv
expect_exit 2 "$PROGRAM" --out log.csv < log.csv
expect_text err 'would overwrite the log'
cmp log.csv before.csv

ln -s log.csv latest
grep -v '^b,' log.csv | expect_exit 2 "$PROGRAM" --out latest
expect_text err '--out would overwrite a log'
cmp log.csv before.csv

# A pipe or a device is written to, and never read.
mkfifo pipe
timeout 60 cat pipe > piped &
expect_exit 0 timeout 60 "$PROGRAM" log.csv --out pipe
wait
cmp piped saved
expect_exit 0 "$PROGRAM" log.csv --out /dev/null
expect_exit 0 "$PROGRAM" log.csv --out /dev/stdout
cmp out saved

printf 'ignore pay\n' > rules.txt
ln -s rules.txt link
expect_exit 2 "$PROGRAM" log.csv --rules rules.txt --out link
expect_text err 'would overwrite the rules'
cat rules.txt | expect_exit 2 "$PROGRAM" log.csv --rules /dev/stdin --out rules.txt
expect_text err 'would overwrite the rules'
expect_exit 0 "$PROGRAM" --rules rules.txt --out saved < log.csv
expect_text saved 'Rows left out: 0 dropped, 1 ignored, 0 after the goal'

printf 'b,pay,noon\n' >> log.csv
expect_exit 1 "$PROGRAM" log.csv
expect_text err 'line 5'

expect_exit 2 "$PROGRAM" missing
expect_text err 'no such file or folder'

expect_exit 0 "$PROGRAM" --help
expect_text out usage
