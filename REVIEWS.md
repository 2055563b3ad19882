# Reviews

## 2027-01-09, at 180a675

### Bugs, worst first

**1. If TABLE comes to name another table while a change runs, the change is lost and that other
table is destroyed, with exit 0.**

    awk 'BEGIN { print "line,size"; for (n = 0; n < 10000000; n++) print n % 5 "," n }' > rows.csv
    blocktable jan create line:number size:number --by line
    blocktable feb create line:number size:number --by line
    printf 'line,size\n7,1\n8,2\n' | blocktable feb insert
    ln -s jan current
    blocktable current insert rows.csv & sleep 0.3; ln -sfn feb current; wait

- Right: the rows are in `jan`, or the insert fails and changes nothing. Either way `feb` keeps its
  two rows, since a change that was reported done is never lost (NOTES.md, rule 4).
- Seen: `inserted 10,000,000 rows`, and exit 0. `jan query --count` prints 0. `feb query line=7`
  finds no row and exits with 0, `feb query --count` prints 10000000, and `feb check` finds 4,885
  damaged blocks.
- It's the same with no link, if a table `t` is archived during an insert by `mv t t.old`, and a new
  `t` is created and given rows. It's also the same for `current correct size=0.. --set size=1`,
  which reports 10,000,000 rows, corrects none in `jan`, and destroys `feb`.

**2. A long list of values takes minutes, and a correction keeps everyone else out meanwhile.**
Someone with a list of 10,000 panels to correct would meet this. With `rows.csv` from above:

    blocktable t create line:number size:number --by line
    blocktable t insert rows.csv
    blocktable t correct $(seq -f size=%.0f 1 1000 10000000) --set line=0

- Right: a few seconds. With one term it takes 0.1 s, and reads the same blocks. Correcting all 10
  million rows of a wider table takes 3 s.
- Seen: the right count after 146 s, and a `status` that was started meanwhile waited 145 s. On the
  wider table, 100 terms took 1.7 s, 1,000 took 13 s and 10,000 took 164 s. A query of 1,000 terms
  took 12.5 s.

**3. A term with a character in U+10FE80..U+10FEFF misses its rows, and can delete or correct
others.** These are private-use characters, so it will be rare. In bash:

    blocktable t create d:text:20 n:number --by d
    python3 -c "print('d,n\n\U0010fee9,1\n\U0010fef4\U0010fe8f\U0010febb\U0010fea9,2')" |
      blocktable t insert
    blocktable t blocks    # It prints d=$'\xf4\x8f\xbb\xa9' for the block of row 1.
    blocktable t delete d=$'\xf4\x8f\xbb\xa9'

- Right: row 1 is deleted, and row 2 stays. Texts are compared byte for byte, a deletion removes
  the rows that were named and no others (rule 5), and a block's printed terms name that block.
- Seen: `deleted 1 row`, but row 2 is gone and row 1 stays. `correct` with that term changes row 2.
  Without row 2, `query`, `delete` and `correct` find nothing. The lone byte in `d=$'\xe9'`, which no
  row can hold, finds and deletes row 1.

### For the owner to decide

NOTES.md or README.md gives each of these as deliberate, and each was tried.
- **A correction of an attribute can change the blocks in use and the waste,** though the ticket says
  that it doesn't. With panel 17 on lines 1 and 2, `correct panel=17 --set line=2` turns two blocks
  into one. This is the open question in NOTES.md.
- **`--count` includes rows that are lost.** With `pages` cut in half, `query --count` printed all 40
  rows and exited with 0, while `check` found 20 blocks at fault. It doesn't read a block that the
  terms cover. Rule 7 could be read as forbidding that.
- **Dropping a damaged block also drops its combination's sound blocks.** With one of three blocks
  damaged, the term that `check` printed deleted all five rows, of which three were sound.
- **A catalog that's cut short during a regrouping is taken for a crash.** After losing five of six
  steps, 8 of 40 rows were out of reach. The damage is reported, but against the blocks, and the
  remedy of dropping those gives up the rows.
- **A corrected value stays readable in `pages`** until its old block is used again.

### Tried, and found sound

- About 1,780 random tables, of 45 commands each, against a separate model. They mixed inserts,
  deletions, corrections, lists, offers and paused regroupings, with awkward texts and extreme
  numbers and dates. Rows, counts and the promised waste all agreed. Outside a regrouping, a
  correction that changed no attribute kept each block's rows together and in order.
- Two corrections, two regroupings and a reader at once for a minute, with 33 kills.
- `correct` with missing options, bad values, and empty, quoted and multi-line texts.
- CSV with a byte order mark, CR LF, a NUL or an unclosed quote, and a query piped into its own table.
- A table reached by a link, one inside another, a full output, damaged blocks and cut files.
- Corrections, advice and regroupings of 10 million rows, with a list of 100,000 values.
