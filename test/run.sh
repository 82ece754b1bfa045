#!/bin/sh
# Tests the output and exit codes of the built program, $PROGRAM. It runs in an empty folder.
set -eu

# Runs a command, saves what it prints in the files out and err, and checks its exit code.
expect_exit() {
  expected_code=$1
  shift
  code=0
  "$@" > out 2> err || code=$?
  if [ "$code" != "$expected_code" ]; then
    echo "$*: expected exit code $expected_code, but got $code: $(cat err)"
    exit 1
  fi
}

expect_text() {
  grep -qF -- "$2" "$1" || { echo "expected '$2' in $1, but got: $(cat "$1")"; exit 1; }
}

top="$(dirname "$0")/.."

# README.md shows all that its examples print.
expect_in_readme() {
  while read -r line; do expect_text "$top/README.md" "$line"; done < out
}

expect_exit 0 "$PROGRAM" plan "$top/example"
expect_text out 'Measured 18 of 18 style changes.'
expect_text out "yarn + width: these logs can't separate them"
expect_in_readme

expect_exit 0 "$PROGRAM" schedule "$top/example" '2026-03-14 18:00' --efficiency 80
expect_text out 'Scheduled 5 of 5 orders: 1 late and 1 at risk.'
expect_in_readme

expect_exit 2 "$PROGRAM" list missing
expect_text err 'no such file or folder'

mkdir logs
printf 'style;yarn;width;pattern;speed\nŞal;yün;90,5;dimi;400\nTül;ipek;90,5;dimi;400\n' > logs/styles.csv
printf 'loom;time;from;to\nT1;2.03.2026 07:10;ŞAL;TÜL\n' > logs/changes.csv
echo 'loom;time;picks' > logs/counters.csv
echo 'loom;time;style;result' > logs/approvals.csv
echo 'loom;start;end' > logs/visits.csv
expect_exit 0 "$PROGRAM" list logs
expect_text out 'T1    Şal   Tül  2026-03-02 07:10  the loom has no counter readings'

echo 'T1;yesterday;5' >> logs/counters.csv
expect_exit 1 "$PROGRAM" list logs
expect_text err 'counters.csv, line 2: time "yesterday"'

expect_exit 0 "$PROGRAM" --help
expect_text out usage
