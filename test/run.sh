#!/bin/sh
# Tests the output and exit codes of the built program, $PROGRAM. It runs in an empty folder.
set -eu

# Runs a command, saves what it prints in the files out and err, and checks its exit code.
expect_exit() {
  expected_code=$1
  shift
  code=0
  "$@" > out 2> err || code=$?
  if [ "$code" != "$expected_code" ]; then
    echo "$*: expected exit code $expected_code, but got $code: $(cat err)"
    exit 1
  fi
}

expect_text() {
  grep -qF -- "$2" "$1" || { echo "expected '$2' in $1, but got: $(cat "$1")"; exit 1; }
}

cp -R "$(dirname "$0")/../example" example

expect_exit 1 "$PROGRAM" check example --parent MT
expect_text out 'OVERALLOCATED: preferred shares of Harbour Foods (HF)'

expect_exit 0 "$PROGRAM" group example --parent MT --on 2024-01-01
expect_text out 'Marlowe Trading (MT) controls 3 companies'

expect_exit 0 "$PROGRAM" explain example/ AL --parent MT --on 2024-01-01
expect_text out 'Alder Logistics (AL) is not controlled'

expect_exit 1 "$PROGRAM" interests example --parent MT --on 2024-01-01
expect_text out 'KM,Kestrel Metals,subsidiary,yes,52.0000,30.0000,52.0000,48.0000,3 5,'
expect_text err 'Warning: holdings.csv row 11: Old Fleet (OF) was dissolved on 2023-06-30, but still'

expect_exit 0 "$PROGRAM" interests example --parent MT --on 2023-06-30

expect_exit 2 "$PROGRAM" group missing --parent MT --on 2024-01-01
expect_text err 'no such file or folder'

for sheet in companies thresholds classes holdings statuses; do
  mv "example/$sheet.csv" aside.csv
  expect_exit 2 "$PROGRAM" check example --parent MT
  expect_text err "$sheet.csv: no such file or folder"
  mv aside.csv "example/$sheet.csv"
done

# A report that couldn't be written is neither a pass nor a finding. Not every system has /dev/full.
if [ -c /dev/full ]; then
  expect_exit 3 sh -c '"$PROGRAM" check example --parent MT > /dev/full'
  expect_text err 'the report is incomplete'
fi

expect_exit 0 "$PROGRAM" --help
expect_text out usage
