# blocktable

A storage engine that gives each combination of chosen attributes, such as a production line, a day
and a defect type, its own blocks of pages. Its indexes point to blocks and not to rows. So a slice
reads only its own blocks, and dropping a day frees that day's blocks unread. When too much of the
blocks' room is empty, it recommends wider buckets, such as weeks, and moves the rows there in small
journaled steps, between which other commands go on.

## Try it

Build it with `stet build -o tmp/blocktable`, and put that on your PATH. Make some defect records:

    awk 'BEGIN { print "line,day,defect"; split("chip dent scratch", defects)
      for (n = 0; n < 45000; n++) printf "%d,2027-02-%02d,%s\n", n % 5, n % 28 + 1, defects[n % 3 + 1]
    }' > february.csv

A table is a folder, here `defects`:

    $ blocktable defects create line:number day:date defect:text:24 --by line --by day --by defect
    $ blocktable defects insert february.csv
    inserted 45,000 rows
    $ blocktable defects query line=2 day=2027-02-08..2027-02-14 defect=dent --count
    751
    $ blocktable defects delete day=2027-02-01
    deleted 1,608 rows: 15 blocks freed unread, 0 read
    $ blocktable defects advise
    grouping                         combinations  blocks  waste
    line:1 day:day defect:exact               405     405  87.5%  current
    line:1 day:week defect:exact               60      60  15.6%  recommended
    line:1 day:month defect:exact              15      60  15.6%
    line:1 day:quarter defect:exact            15      60  15.6%
    line:1 day:year defect:exact               15      60  15.6%
    $ blocktable defects regroup
    regrouped to line:1 day:week defect:exact in 8 steps: waste 15.6%

## Commands

| `blocktable TABLE …` | What it does |
|-|-|
| `create COLUMN… --by ATTRIBUTE…` | Makes a table. It also takes `--page-size` (4096), `--block-pages` (8) and `--waste-limit` (25, in percent) |
| `insert [FILE]` | Adds all the rows of a CSV file or standard input, or none. The header names the columns |
| `query [TERM…]` | Prints the matching rows as CSV, or with `--count` their number. `--explain` says how many blocks were read |
| `delete TERM…` | Removes all the matching rows, or none |
| `correct TERM… --set NAME=VALUE…` | Gives the values to all the matching rows, or none. Any column can be set |
| `status`, `blocks` | Show the grouping and the waste, and each block's combination, as terms that are quoted for a shell |
| `families NAME [FILE]` | Replaces a text attribute's list of families, from a CSV file or standard input with the header `value,family`. With `--show`, it only prints the list |
| `offer NAME:GRAIN,…` | Replaces the grains that an attribute offers. They have to include the one that `status` shows |
| `advise` | Forecasts each offered grouping, and recommends one. It takes `--waste-limit` |
| `regroup` | Carries on an unfinished regrouping, or else starts the recommended one. `--to day:week` or `--waste-limit` chooses anew, `--step-size` (64 blocks) sizes a step, and `--steps N` pauses after N |
| `check` | Reads every block, and names those that are damaged or can't be read, with the terms that drop them |

- A **column** is `NAME:number` (a 64-bit whole number), `NAME:date` or `NAME:text:BYTES`.
- An **attribute** is a column's name, and may list the grains that it offers, finest first, as in
  `--by day:day,week` or `--by line:1,10`. Otherwise a date offers day, week, month, quarter and
  year, and a number only the width 1. A text offers `exact`, and its first list of families adds
  `family`.
- A **term** is `NAME=VALUE`, or for a number or a date `NAME=LOW..HIGH`, where either end may be
  left out. A row has to meet one term for each column that's named, so `line=1 line=4 defect=dent`
  finds the dents of two lines. Likewise `line=7.. line=..3` finds every line but 4 to 6. Two such
  open ranges are refused if they leave no value out, as `line=3.. line=..7` do: write `line=3..7`.
- For a text with families, `NAME.family=FAMILY` is a term too, and names that family's texts by the
  latest list. `NAME.bucket=LABEL` names the texts of a bucket that `blocks` or `check` has printed.
- The **exit code** is 1 if the request is refused or no grouping meets the limit, 2 for a wrong
  option, 3 if a file can't be read or written, and 4 if the table is damaged. A change that's
  saved exits with 0 even if its report can't be printed, and then the report goes to standard error.

## Corrections

    $ blocktable panels correct panel=17 --set size=40
    corrected 2 rows

The terms go by the rows as they were before, and each row that matches is counted, even if it
already had the value. Repeat `--set` for several columns. A value has no CSV quoting, and
`--set defect=` gives an empty text.

A corrected row stays with the rows that it was stored with, so the blocks in use and the waste are
as before, though blocks get new numbers. There are two exceptions, and either may change both
figures:
- A row whose new value is outside its block's bucket, as with another line or a day of another
  week, moves to its new combination. Otherwise queries would miss it.
- During an unfinished regrouping, the rows of each block that has a match go to the new grouping.

## Families

Rare defect types leave blocks nearly empty. Put them in families, and the advice can group by those
in place of widening the days. Every text that isn't listed is in the family `other`.

    $ printf 'value,family\nchip,impact\ndent,impact\n' | blocktable defects families defect
    defect has 2 families
    $ blocktable defects regroup --to defect:family
    regrouped to line:1 day:week defect:family in 2 steps: waste 15.6%
    $ blocktable defects query defect.family=impact --count
    28928
    $ blocktable defects blocks | head -n 2
    block  rows  combination
        0   643  line=0 day=2027-02-01..2027-02-07 defect.bucket=other@1

Rows keep their own texts, and a new list is accepted at any time. It moves no row, and later
inserts go by it. If it leaves a block whose bucket is no longer one family's texts, `status` shows
an unfinished regrouping, which `regroup` carries on. Renaming a family starts none.

So a block's bucket may come from an earlier list. Its term, such as `defect.bucket=impact@2`, names
the texts that the family had when the bucket was made, whatever lists have come since. A family of
one text is printed as that text.

## How it works

The file `pages` has the blocks. The file `catalog` has a checkpoint, with each block's combination,
row count and checksum, and then the journal of regrouping steps. The indexes are built from it each
time that it's read. New rows only go where the saved catalog has none, and are synced before a
catalog points to them, so recovery has nothing to undo. This assumes that a write which loses power
doesn't spoil the bytes beside it. If one does, the block fails its checksum.

With 10 million rows in 58,400 blocks, on one machine, the insert took 15 s and 100 MB of memory, a
slice or a dropped day 0.1 s, the advice 0.3 s, and the regrouping 6 s.

A correction searches first, and then writes a corrected copy of each block that had a match. So the
file may grow by those blocks, and the old ones are free for later changes. Correcting one of 10
million rows took 0.2 s, all of them under 2 s, and moving millions up to 3.4 s and 76 MB.

The checkpoint also has the lists of families, and the texts of each family's bucket just once. With
a year of 1,095,000 rows in 30 types, and a list of 10,000 values, a new list, a count or a dropped
day took 0.1 s at most, the advice 0.2 s, and the regrouping 1.1 s.

`query`, `blocks`, `check`, `status`, `advise` and `families --show` work out their whole answer in
memory, and let go of the table before they print it. So a slow reader holds up nobody, and gets the
table as it was at one moment. They need no room on the disk. The price is that the first row comes
only once the last is found, and that the answer takes about its own size in memory, or up to twice
that as it grows.
Printing 10 million rows, or 280 MB, took 310 MB of memory, and the first came after 1.2 s.

## What's proved, and what isn't

Three gaps apply to all of the proofs:
- They start from rows and terms that are already in memory. Reading CSV and terms, and reading a
  stored row's values to see whether it matches, are only tested.
- They take TABLE to name the same folder until the command ends, and nothing checks that. Don't
  move a table, or point a link to it elsewhere, while it's being changed. That can lose the change
  and destroy the table that takes its name (see REVIEWS.md).
- Where a command looks only at the blocks that may hold a matching row, it's proved that no such
  block is left out. That no other block is taken for one is only tested.

Proved, of blocks and indexes:
- Each index lists every block under that block's own bucket, and lists nothing else. This holds for
  any set of blocks that's in memory, so also after recovery. That recovery finds the right blocks
  is only tested.
- No block in use is empty, and at most one of a combination's blocks isn't full.
- The combination that's worked out for a row has a bucket for each attribute, and the row is in
  each of them. No two buckets of one grain overlap. That they start and end where the calendar or
  the width says is only tested.
- The indexes give a query each block that may hold a matching row, once. As long as rows belong to
  their blocks, a skipped block has no matching row.
- A block is *covered* by the terms just when each named column is an attribute, and its terms, alone
  or together, name every value of the block's bucket. As long as rows belong to their blocks, all
  of a covered block's rows match, so it can be counted or dropped unread.
- A query that prints rows tries just once each block that may hold a matching row, and a check
  tries every block, even if some are damaged or can't be read. What they print, and the number that
  `--count` gives, are only tested.
- A query or a check never exits with 0 once a block couldn't be read or has failed its checksum. The
  choice of 3 or 4 is only tested. `--count` doesn't read a covered block, so it counts that block's
  rows even if they're damaged.
- Two open ranges of a column, `A..` and `..B`, are noticed just when they leave no value out. That
  the command is then refused is only tested.
- While `query`, `blocks`, `check`, `status`, `advise` or `families --show` looks at the table, it
  prints nothing and writes no file. That leaves out taking the lock, and that it's then released is
  only tested.

Proved, of families and offers:
- A family's term names just the texts that the latest list puts in that family. What's proved above
  of skipped and covered blocks holds whichever list they were made under.
- Under `family`, two texts share a bucket just when the latest list puts them in one family.
- A new list changes no block, and no block's bucket gains or loses a text. It starts a regrouping
  just if some block doesn't have the grouping's buckets, and never ends one. That a renamed family
  keeps its bucket is only tested.
- An offer leaves each attribute grouped by the grain that it had.
- A list or an offer that's refused is never saved, and one is only reported as done once a new
  catalog has been saved.

Proved, of changes:
- A deletion that's refused never starts to remove rows.
- A regrouping's step adds again each row of the blocks that it gives up, just once, and no other
  row.
- A deletion visits each block that may hold a matching row. It drops the block without a read if
  it's covered, and otherwise searches it. If that finds a matching row, it adds again each of the
  other rows, just once, and none that matches. The count that it prints is only tested.
- An insert, a deletion or a correction is only reported as done once a new catalog has been saved.
  What goes into that file is only tested.
- Before a change is saved, each row that it added goes to just one block, and into that block's
  count and checksum. Laying the bytes out in pages and reading them back is only tested.
- A block that's handed out as free is neither in use nor in the saved catalog. Rows are only
  written after a block's saved ones, and shrinking the file cuts off no saved block. "Saved" means
  as the command last read or saved it. A change takes the lock before it reads the catalog, and
  again after it gives way. That the locks keep other commands out meanwhile is only tested.
- A journaled step has every block that changed, and replaying it gives just those changes. Storing
  it in the file, and finding the last whole step after a crash, are only tested.
- A regrouping is only marked as finished once every block has the new grouping's buckets. Working
  out those buckets, and that it does finish, are only tested.

Proved, of corrections:
- One that's refused never starts to change rows.
- It searches only the blocks that a query would read, and rewrites each that has a matching row.
  The count that it prints is only tested.
- It adds again each row of the blocks that it rewrites, just once, and no other row. A row that
  doesn't match is unchanged. One that does has the new bytes in the columns that are set, and its
  old bytes in the others. No column is set unless a `--set` names it. That each `--set` takes
  effect, and that its bytes read back as the value that was typed, are only tested.
- If all of a rewritten block's rows still have its combination, by the table's grouping, they're
  written together to one new block. Rows that the correction moves from other blocks may then join
  them. That `status` shows the same blocks in use and waste when no row moves is only tested.

Proved, of advice:
- Every mix of the offered grains gets a forecast, and nothing else does. Each forecast counts just
  as many rows as the table has. How it divides them among combinations, and so its waste, is only
  tested.
- Going by those forecasts, the recommendation is the finest grouping that meets the limit, and there
  is one whenever any grouping meets it. The finest is the fewest places down the lists of grains in
  all, so no attribute is coarsened needlessly. A tie goes to more combinations. How a further tie
  is broken is only tested.

Checked at run time:
- Every row is checked against its block's combination as it's written, and every write against the
  end of its block.
- The rows are counted before each change or step is saved. If it would leave more or fewer than it
  should, the program stops, and that change or step isn't saved.
- Every block and catalog record is checked against its checksum as it's read, and so is a block
  before rows are added to it.

Only tested:
- Queries, deletions, corrections, advice and regroupings agree with a plain list of records, on
  generated commands that include half-finished regroupings, new lists and offers. Its six tables
  have columns that aren't attributes, every grain of dates, widths that don't nest, and blocks from
  several lists.
- A kill, a power cut or a failing disk at each file operation loses and repeats no row, and leaves
  a correction, a new list or an offer whole or not there at all.
- A damaged or unreadable block stops a correction, and then nothing is corrected.
- A regrouping that's running finishes by the latest list.
- A table from before there were families opens, and answers as it did.
- A change that runs out of disk gives back the room that it took, and cuts off no block that would
  come back if the journal's last step were lost.
- Commands that run at the same time, even beside two regroupings, see each row once.
- If the output of `query`, `blocks`, `check`, `status` or `advise` is left unread in a pipe, on
  either stream, no other command is held up.
- A dropped day's blocks aren't read, and nor are a week's that's named day by day.
- The terms that `blocks` and `check` print name that block, whichever list made it. That leaves out
  a text with a NUL (see NOTES.md) or a character in U+10FE80..U+10FEFF (see REVIEWS.md).
- Whichever byte of `pages` is changed, a query prints just the rows of the sound blocks.
- Whichever blocks can't be read, a query prints the rows of the sound ones, a check names the
  others, and deleting what it names leaves a sound table.
