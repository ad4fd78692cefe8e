#!/bin/sh
# Tests the output and exit codes of the built program, $PROGRAM. It runs in an empty folder.
set -eu

# Runs a command, saves what it prints in the files out and err, and checks its exit code.
expect_exit() {
  expected_code=$1
  shift
  code=0
  "$@" > out 2> err || code=$?
  if [ "$code" != "$expected_code" ]; then
    echo "$*: expected exit code $expected_code, but got $code: $(cat err)"
    exit 1
  fi
}

expect_text() {
  grep -qF -- "$2" "$1" || { echo "expected '$2' in $1, but got: $(cat "$1")"; exit 1; }
}

cp "$(dirname "$0")"/../sample/*.csv .

expect_exit 0 "$PROGRAM" shares shifts.csv bins.csv
expect_text out '107  export   Hēmi    2027-03-02       60  20.22  45.50'

expect_exit 0 "$PROGRAM" payslips shifts.csv bins.csv --rate 23.95
expect_text out 'Gross pay    12:30  0:30  258.12   13.33   71.44  342.89'

expect_exit 0 "$PROGRAM" payslips shifts.csv bins.csv --rates rates.csv
expect_text out 'Guaranteed $26.35 an hour, checked each day'
expect_text out 'Guaranteed $23.95 an hour, then $24.50 from 2027-03-02, checked each day'

expect_exit 0 "$PROGRAM" payslips shifts.csv bins.csv --rate 23.95 --cash
expect_text out '2027-03-02    1:30  0:00    6.82    0.00   29.11      0.07   36.00'

expect_exit 0 "$PROGRAM" compare shifts.csv bins.csv --rate 23.95
expect_text out 'Ana     older   185.65    7.98  105.74  299.37'

expect_exit 0 "$PROGRAM" shortfalls shifts.csv bins.csv --rate 23.95
expect_text out 'Everyone  total                       159.71            99.82'

expect_exit 0 "$PROGRAM" shortfalls shifts.csv bins.csv --rate 23.95 --older-period day
expect_text out 'Everyone  total                       79.88            19.99'

if [ -e /dev/full ]; then
  expect_exit 3 sh -c '"$PROGRAM" shares shifts.csv bins.csv > /dev/full'
  expect_text err 'the output is incomplete'
fi

expect_exit 1 "$PROGRAM" shares bins.csv shifts.csv
expect_text err "bins.csv:1: there's no column named picker"

expect_exit 2 "$PROGRAM" shares missing bins.csv
expect_text err 'no such file or folder'

expect_exit 0 "$PROGRAM" --help
expect_text out usage
