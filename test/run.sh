#!/bin/sh
# Runs the built program, $PROGRAM, on real files and pipes. It starts in an empty folder.
set -eu

expect() {
  [ "$1" = "$2" ] || { echo "expected '$2', but got '$1'"; exit 1; }
}

expect_exit() {
  expected_code=$1
  shift
  code=0
  "$@" > out 2> err || code=$?
  expect "$code" "$expected_code"
}

"$PROGRAM" defects create line:number day:date defect:text:12 --by line --by day --by defect
"$PROGRAM" defects status | grep -qx 'grouping     line:1 day:day defect:exact'

mkdir incoming
awk 'BEGIN {
  print "line,day,defect"
  for (n = 0; n < 28000; n++) printf "%d,2027-02-%02d,dent\n", n % 5, n % 28 + 1
}' > incoming/rows.csv
expect "$("$PROGRAM" defects insert incoming/rows.csv)" "inserted 28,000 rows"

# The query prints more than a pipe holds, so this would hang if the insert locked the table first.
expect "$("$PROGRAM" defects query | timeout 60 "$PROGRAM" defects insert)" "inserted 28,000 rows"

mkfifo pipe
"$PROGRAM" defects query line=0 > pipe &
expect "$(timeout 60 "$PROGRAM" defects insert pipe)" "inserted 11,200 rows"
wait
expect "$("$PROGRAM" defects query --count)" 67200

# Output that can't be written.
to_full_disk() { "$PROGRAM" defects "$@" > /dev/full; }
expect_exit 0 to_full_disk insert incoming/rows.csv
expect "$("$PROGRAM" defects query --count)" 95200
for change in 'delete line=0' 'correct line=1 --set line=0' 'regroup --to day:week --steps 1' regroup; do
  expect_exit 0 to_full_disk $change
done
for question in query 'query --count' status blocks advise check; do
  expect_exit 3 to_full_disk $question
done
{ "$PROGRAM" defects query || echo $? > code; } | head -n 1 > /dev/null
expect "$(cat code)" 141

expect_exit 1 "$PROGRAM" missing status
expect_exit 1 "$PROGRAM" defects correct line=0 --set "defect=$(printf '\377')"
expect_exit 2 "$PROGRAM" defects frobnicate
expect_exit 3 "$PROGRAM" defects insert missing.csv
: > defects/pages
expect_exit 4 "$PROGRAM" defects check
expect_exit 3 to_full_disk check
expect_exit 4 to_full_disk query
