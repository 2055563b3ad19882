#!/bin/sh
# Takes a million rows, which is more than one batch of an insert, through every command. The
# regrouping is killed several times while queries run, and every answer is compared with awk's.
set -eu

expect() {
  [ "$1" = "$2" ] || { echo "expected '$2', but got '$1'"; exit 1; }
}

digest() { tail -n +2 | LC_ALL=C sort | cksum; }

awk 'BEGIN {
  srand(1)
  split("scratch dent chip bubble smear", defects)
  print "line,day,defect,panel"
  for (panel = 0; panel < 1000000; panel++) {
    day = sprintf("2027-%02d-%02d", 1 + int(rand() * 6), 1 + int(rand() * 28))
    printf "%d,%s,%s,%d\n", int(rand() * 8), day, defects[1 + int(rand() * 5)], panel
  }
}' > rows.csv

"$PROGRAM" t create line:number day:date defect:text:16 panel:number \
  --by line --by day --by defect --block-pages 4

# An insert that's refused at its last row has written a batch by then, and gives that room back.
{ cat rows.csv; echo '1,2027-02-30,dent,0'; } | "$PROGRAM" t insert 2>&1 | grep -q 'line 1000002: '
[ ! -s t/pages ]

expect "$("$PROGRAM" t insert rows.csv)" "inserted 1,000,000 rows"
"$PROGRAM" t delete day=2027-01-01 | grep -q ': 40 blocks freed unread, 0 read$'
awk -F, '$2 != "2027-01-01"' rows.csv > kept.csv

promised=$("$PROGRAM" t advise | awk '/recommended/ { print $2, $6 }')
expect "${promised% *}" day:week
size_before=$(wc -c < t/pages)

slice=$(awk -F, 'NR == 1 || ($1 == 3 && $2 >= "2027-01-06" && $2 <= "2027-05-20")' kept.csv | digest)
"$PROGRAM" t regroup --steps 1 | grep -q '^paused'
for round in 1 2 3 4 5; do
  "$PROGRAM" t regroup --step-size 1 > /dev/null &
  regrouping=$!
  during=$("$PROGRAM" t query line=3 day=2027-01-06..2027-05-20 | digest)
  sleep "0.0$round"
  kill -9 "$regrouping" 2> /dev/null || true  # On a fast disk, it may have finished.
  wait "$regrouping" 2> /dev/null || true
  expect "$during" "$slice"
  expect "$("$PROGRAM" t check)" ok
done

expect "$("$PROGRAM" t regroup | awk '{ print $4, $NF }')" "$promised"
expect "$("$PROGRAM" t query | digest)" "$(digest < kept.csv)"
[ "$(wc -c < t/pages)" -lt $((size_before / 2)) ]

# Every row of a copy is corrected within its bucket, and the blocks stay as they were.
cp -R t u
shape() { "$PROGRAM" "$1" blocks | awk '{ $1 = ""; print }' | digest; }
report="corrected $(($(wc -l < kept.csv) - 1)) rows"
expect "$("$PROGRAM" u correct line=0.. --set panel=7 | tr -d ,)" "$report"
expect "$(shape u)" "$(shape t)"

# Then nearly all of them move, and still match where they arrive.
expect "$("$PROGRAM" u correct panel=7 --set line=7 --set defect=dent | tr -d ,)" "$report"
expect "$("$PROGRAM" u query | digest)" "$(awk -F, '{ print "7," $2 ",dent,7" }' kept.csv | digest)"
expect "$("$PROGRAM" u check)" ok

"$PROGRAM" t delete panel=..499999 > /dev/null
expect "$("$PROGRAM" t query | digest)" "$(awk -F, 'NR == 1 || $4 >= 500000' kept.csv | digest)"
expect "$("$PROGRAM" t check)" ok
