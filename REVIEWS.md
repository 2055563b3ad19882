# Reviews

## 2027-01-09, second review, at c14ce6f

The code hasn't changed since the first review, below, so its three bugs stand. These are new.

### Bugs, worst first

**1. If FILE is written over while `insert` or `families` waits its turn, only the start of the new
file is saved, cut off in mid-value, with exit 0.** An export that's refreshed under the same name
would do it.

    awk 'BEGIN { print "line,size"; for (n = 0; n < 10000000; n++) print n % 5 "," n }' > rows.csv
    blocktable t create line:number size:number --by line
    printf 'line,size\n5,400\n6,40\n' > today.csv
    blocktable t insert rows.csv & sleep 0.2    # Any command that has the table for a while.
    blocktable t insert today.csv & sleep 0.2
    printf 'line,size\n7,4000\n8,4000\n9,4000\n' > today.csv; wait
    blocktable t query line=5..

- Right: the two old rows, or the three new ones, or a failure that inserts nothing. An insert adds
  "all the rows of a CSV file or standard input, or none" (README.md). A file that gets shorter
  while it's read does fail, with 3.
- Seen: `inserted 2 rows`, and exit 0, in each of four runs. The rows are `7,4000` and `8,40`. The
  second was in neither file, and line 9 is missing.
- A list is cut in the same way. One that put `chip` and `dent` in `impact` was written over with one
  that has `crack` before them. The saved list lacked `dent`, so `delete d.family=other` deleted the
  dents, though both files have them in `impact`.
- There needn't be a wait. When a file of 10 million rows was written over in place while it was
  being read (`dd conv=notrunc`), the table got 4 million old rows and 6 million new, with exit 0.

**2. A regrouping may not finish while a script is correcting rows one by one.**

    awk 'BEGIN { print "panel,size"; for (n = 0; n < 500000; n++) print n % 50000 ",400" }' > p.csv
    blocktable t create panel:number size:number --by panel --block-pages 1
    blocktable t insert p.csv
    blocktable t delete panel=0..999
    for n in $(seq 1000 3999); do blocktable t correct panel=$n --set size=40; done > /dev/null &
    sleep 1; time blocktable t regroup --to panel:1

- Right: a second or so. Alone it takes 16 steps and 0.1 s, and a correction between two steps takes
  under 0.05 s. No row has to change its bucket, and the corrections set no attribute.
- Seen: 2,051 steps and 87 s, with `status` showing "regrouping, 1 block to move". It depends on
  timing. In three runs with 1,000 corrections it took 519, 952 and 955 steps, and in the last two
  it ended only with the script. The rows were right afterward.
- A regrouping to wider buckets took 73 steps in place of 2. With a few thousand blocks or fewer, it
  usually ends after a few extra steps.

### For the owner to decide
- **The advice can take minutes and gigabytes, and no change gets in meanwhile.** With 10 million
  rows (386 MB) grouped by a line, a defect and three dates at the usual grains, `advise` took 155 s
  and 5.3 GB, and a deletion waited for all of it. With one date and `size:1,10,100,1000`, it took
  29 s and 4.2 GB. NOTES.md warns only that the list gets longer, and README.md gives 0.3 s.
- **Regrouping to many finer buckets is slow at the usual step size.** With 10 million rows of
  `defect:text:16 note:text:200`, whose 10,000 defects were all in `other`, following the
  recommendation of `defect:exact` took 96 s. With `--step-size 4096` it took 9 s, and inserting the
  rows afresh took 6 s.
- **`pages` or `catalog` can't be a link to another folder,** as one might make to put the rows on a
  larger disk. Queries and inserts then fail with 3, and tell the user to edit package.stet. A link
  to the whole table works.

### Tried, and found sound
- Three writers that inserted, deleted and corrected, beside two that regrouped and changed lists
  and offers: about 5,500 commands and 1,595 kills by four signals. Each change was whole or absent,
  none that was reported was lost, and no stray file was left.
- A flipped bit in each byte of a catalog with a journal, and a limit on file size at 100 points of
  an insert, a correction and a regrouping.
- The terms that `blocks` prints for 162,301 texts, read back by bash, and those texts as CSV.
- Blocks of 1 GiB, a `pages` of 5 GiB, and 4.6 GB piped in and queried back byte for byte.
- 200 lists of 10,000 values with no regrouping between them, and four commands behind a 24 s lock.
- Closed and non-blocking streams, an input that's partly read, renamed, removed or added to, inch
  marks and ragged rows in CSV, and tables with odd names.

## 2027-01-09, at 180a675

### Bugs, worst first

**1. If TABLE comes to name another table while a change runs, the change is lost and that other
table is destroyed, with exit 0.**

    awk 'BEGIN { print "line,size"; for (n = 0; n < 10000000; n++) print n % 5 "," n }' > rows.csv
    blocktable jan create line:number size:number --by line
    blocktable feb create line:number size:number --by line
    printf 'line,size\n7,1\n8,2\n' | blocktable feb insert
    ln -s jan current
    blocktable current insert rows.csv & sleep 0.3; ln -sfn feb current; wait

- Right: the rows are in `jan`, or the insert fails and changes nothing. Either way `feb` keeps its
  two rows, since a change that was reported done is never lost (NOTES.md, rule 4).
- Seen: `inserted 10,000,000 rows`, and exit 0. `jan query --count` prints 0. `feb query line=7`
  finds no row and exits with 0, `feb query --count` prints 10000000, and `feb check` finds 4,885
  damaged blocks.
- It's the same with no link, if a table `t` is archived during an insert by `mv t t.old`, and a new
  `t` is created and given rows. It's also the same for `current correct size=0.. --set size=1`,
  which reports 10,000,000 rows, corrects none in `jan`, and destroys `feb`.

**2. A long list of values takes minutes, and a correction keeps everyone else out meanwhile.**
Someone with a list of 10,000 panels to correct would meet this. With `rows.csv` from above:

    blocktable t create line:number size:number --by line
    blocktable t insert rows.csv
    blocktable t correct $(seq -f size=%.0f 1 1000 10000000) --set line=0

- Right: a few seconds. With one term it takes 0.1 s, and reads the same blocks. Correcting all 10
  million rows of a wider table takes 3 s.
- Seen: the right count after 146 s, and a `status` that was started meanwhile waited 145 s. On the
  wider table, 100 terms took 1.7 s, 1,000 took 13 s and 10,000 took 164 s. A query of 1,000 terms
  took 12.5 s.

**3. A term with a character in U+10FE80..U+10FEFF misses its rows, and can delete or correct
others.** These are private-use characters, so it will be rare. In bash:

    blocktable t create d:text:20 n:number --by d
    python3 -c "print('d,n\n\U0010fee9,1\n\U0010fef4\U0010fe8f\U0010febb\U0010fea9,2')" |
      blocktable t insert
    blocktable t blocks    # It prints d=$'\xf4\x8f\xbb\xa9' for the block of row 1.
    blocktable t delete d=$'\xf4\x8f\xbb\xa9'

- Right: row 1 is deleted, and row 2 stays. Texts are compared byte for byte, a deletion removes
  the rows that were named and no others (rule 5), and a block's printed terms name that block.
- Seen: `deleted 1 row`, but row 2 is gone and row 1 stays. `correct` with that term changes row 2.
  Without row 2, `query`, `delete` and `correct` find nothing. The lone byte in `d=$'\xe9'`, which no
  row can hold, finds and deletes row 1.

### For the owner to decide

NOTES.md or README.md gives each of these as deliberate, and each was tried.
- **A correction of an attribute can change the blocks in use and the waste,** though the ticket says
  that it doesn't. With panel 17 on lines 1 and 2, `correct panel=17 --set line=2` turns two blocks
  into one. This is the open question in NOTES.md.
- **`--count` includes rows that are lost.** With `pages` cut in half, `query --count` printed all 40
  rows and exited with 0, while `check` found 20 blocks at fault. It doesn't read a block that the
  terms cover. Rule 7 could be read as forbidding that.
- **Dropping a damaged block also drops its combination's sound blocks.** With one of three blocks
  damaged, the term that `check` printed deleted all five rows, of which three were sound.
- **A catalog that's cut short during a regrouping is taken for a crash.** After losing five of six
  steps, 8 of 40 rows were out of reach. The damage is reported, but against the blocks, and the
  remedy of dropping those gives up the rows.
- **A corrected value stays readable in `pages`** until its old block is used again.

### Tried, and found sound

- About 1,780 random tables, of 45 commands each, against a separate model. They mixed inserts,
  deletions, corrections, lists, offers and paused regroupings, with awkward texts and extreme
  numbers and dates. Rows, counts and the promised waste all agreed. Outside a regrouping, a
  correction that changed no attribute kept each block's rows together and in order.
- Two corrections, two regroupings and a reader at once for a minute, with 33 kills.
- `correct` with missing options, bad values, and empty, quoted and multi-line texts.
- CSV with a byte order mark, CR LF, a NUL or an unclosed quote, and a query piped into its own table.
- A table reached by a link, one inside another, a full output, damaged blocks and cut files.
- Corrections, advice and regroupings of 10 million rows, with a list of 100,000 values.
