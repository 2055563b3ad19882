#!/bin/sh
# Takes a year of rows through lists of 10,000 values. The answers are compared with awk's, and no
# command may be slow.
set -eu

expect() {
  [ "$1" = "$2" ] || { echo "expected '$2', but got '$1'"; exit 1; }
}

table() { timeout 30 "$PROGRAM" t "$@"; }
digest() { tail -n +2 | LC_ALL=C sort | cksum; }

awk 'BEGIN {
  srand(1)
  split("31 28 31 30 31 30 31 31 30 31 30 31", days)
  print "line,day,defect"
  for (month = 1; month <= 12; month++) for (day = 1; day <= days[month]; day++) {
    for (n = 0; n < 3000; n++) {
      printf "%d,2026-%02d-%02d,type%d\n", rand() * 8, month, day, 30 * rand() ^ 3
    }
  }
}' > rows.csv

# Shares 10,000 types, from type $1 on, among $2 families.
make_list() {
  awk -v first="$1" -v families="$2" 'BEGIN {
    print "value,family"
    for (n = 0; n < 10000; n++) printf "type%d,kind%d\n", first + n, n % families
  }' > list.csv
}

expect_family() {
  expect "$(table query "defect.family=$1" | digest)" "$(awk -F, -v wanted="$1" '
    NR == FNR { family[$1] = $2; next }
    FNR == 1 || ($3 in family ? family[$3] : "other") == wanted' list.csv rows.csv | digest)"
}

table create line:number day:date defect:text:16 --by line --by day --by defect \
  --page-size 2048 --block-pages 1
expect "$(table insert rows.csv)" "inserted 1,095,000 rows"

make_list 3 3
expect "$(table families defect list.csv)" "defect has 4 families"
table offer day:day
table offer line:1,4
promised=$(table advise | awk '/recommended/ { print $3, $6 }')
expect "${promised% *}" defect:family
expect "$(table regroup | awk '{ print $5, $NF }')" "$promised"

# A block takes no more room in the catalog or in the list of blocks for having a large family.
[ "$(wc -c < t/catalog)" -lt 5000000 ]
[ "$(table blocks | wc -c)" -lt 5000000 ]

# The list that's shown is more than a pipe holds, and giving it again starts no regrouping.
expect "$(table families defect --show | table families defect)" "defect has 4 families"
table status | grep -q '^grouping .* defect:family$'

make_list 5 5000
expect "$(table families defect list.csv)" "defect has 5,001 families"
table regroup --steps 100 | grep -q '^paused'
expect_family kind1
expect_family other

# Whichever list its blocks were made under, a day is dropped unread.
table delete day=2026-12-31 | grep -q ' freed unread, 0 read$'
grep -v 2026-12-31 rows.csv > kept.csv

table regroup | grep -q '^regrouped'
expect "$(table query | digest)" "$(digest < kept.csv)"
expect "$(table check)" ok
