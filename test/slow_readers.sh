#!/bin/sh
# Leaves the output of commands unread in real pipes, and expects other commands to go on.
set -eu

expect() {
  [ "$1" = "$2" ] || { echo "expected '$2', but got '$1'"; exit 1; }
}

# Runs a command that has nobody to wait for.
promptly() {
  timeout 20 "$PROGRAM" "$@" || { echo "'$*' ended with $?, where 124 means held up" >&2; exit 1; }
}

# Both the rows and the list of their 3,000 blocks are more than a pipe holds.
awk 'BEGIN {
  print "line,day,defect"
  for (n = 0; n < 18000; n++) printf "%d,2026-%02d-%02d,dent\n", n / 360, n / 20 % 3 + 1, n % 20 + 1
}' > rows.csv

new_table() {
  rm -rf t
  "$PROGRAM" t create line:number day:date defect:text:12 --by line --by day --block-pages 1
  "$PROGRAM" t insert rows.csv > /dev/null
}

# A pager reads one line. The rest is still the table as it was then, whatever is changed meanwhile.
mkfifo pager
for question in query blocks; do
  new_table
  "$PROGRAM" t $question > before
  "$PROGRAM" t $question > pager &
  {
    IFS= read -r first_line
    promptly t insert rows.csv > /dev/null
    expect "$(promptly t query --count)" 36000
    promptly t delete day=2026-03-01.. > /dev/null
    promptly t regroup --to day:month > /dev/null
    { echo "$first_line"; cat; } | cmp - before
  } < pager
  wait $!
done

# The rows of the sound blocks wait for their reader too, and the failure comes after them.
new_table
printf x | dd of=t/pages conv=notrunc 2> /dev/null
{ "$PROGRAM" t query 2>&1 || echo "exit $?"; } | { sleep 3; cat; } > rescued
expect "$(grep -c ',dent$' rescued)" 17994
expect "$(tail -n 2 rescued)" 'blocktable: the table is damaged: block 0 fails its checksum
exit 4'

# A script runs a deletion for the rows of a query, as it reads them.
new_table
"$PROGRAM" t query | {
  read -r header
  while IFS=, read -r line day defect; do
    [ "$line" = "${deleted:-}" ] || promptly t delete "line=$line" > /dev/null
    deleted=$line
  done
}
expect "$("$PROGRAM" t query --count)" 0

# Nothing that's written to this pipe is read, so even the shortest answer waits.
mkfifo full
fill_pipe() {
  exec 3<> full
  dd if=/dev/zero of=full bs=4096 oflag=nonblock 2> /dev/null || true
}

close_pipe() {
  exec 3>&-
  wait
}

# Whatever is printed, on either stream, and whether it's an answer, a refusal or damage.
for state in sound damaged; do
  new_table
  [ $state = sound ] || printf x | dd of=t/pages conv=notrunc 2> /dev/null
  fill_pipe
  for question in query 'query line=0 --explain' 'query defect=dent --count --explain' \
    'query shift=1' blocks check status advise 'advise --waste-limit 0'; do
    "$PROGRAM" t $question > full 2> /dev/null 3>&- &
    "$PROGRAM" t $question > /dev/null 2> full 3>&- &
  done

  sleep 2
  promptly t delete line=49 > /dev/null
  expect "$(promptly t query --count)" 17640
  close_pipe
done

# A command that has waited 10 s for a long change says so, and that mustn't hold up the others.
new_table
"$PROGRAM" u create line:number --by line
fill_pipe
flock t/pages flock u/pages sh -c ': > locked; sleep 13' 3>&- &
change=$!
until [ -e locked ]; do sleep 0.1; done
"$PROGRAM" t query > /dev/null 2> full 3>&- &
expect "$("$PROGRAM" u query --count 2> notice)" 0
grep -q '^waiting for the lock on u/pages: end the run that has it' notice
wait $change
promptly t delete line=49 > /dev/null
close_pipe
