# Notes

## Open questions about the spec
- Should a correction move a row whose new value is outside its block's bucket, or be refused? Any
  column can be set, and a corrected row is to stay with the rows that it was stored with, at the
  same number of blocks and waste. But a row that's corrected from line 1 to line 2 can't stay in a
  block of line 1 without breaking rule 1. Queries of line 2 would miss it, and dropping line 1 would
  delete it. So such a row moves to its new combination, and only then may the blocks in use and the
  waste change, apart from during a regrouping.

## Rules that must always hold
1. Every row in a block belongs to that block's combination.
2. Every index agrees with the blocks, also after a crash.
3. A query gives me each row that matched at one moment, once, and no other row, even during a
   regrouping and however slowly I read. Nobody waits for my reading.
4. A change that was reported done is never lost. An insert, a deletion, a correction, a new list of
   families or an offer that's cut short happens whole or not at all, and a regrouping that's cut
   short can be carried on.
5. A deletion removes the rows that I named and no others. Blocks that hold only such rows by their
   combination, as a day's do, are freed without being read. A refused deletion removes nothing.
6. The recommendation is the finest offered grouping that meets the waste limit, and regrouping to
   it leaves just the waste that was promised. The advice goes by the latest lists and offers.
7. Damaged files are reported, and never passed off as rows. An answer that lacks a block's rows
   never exits with 0.
8. A family's term finds or deletes exactly the rows whose text is in that family now, whichever
   list their blocks were made under.
9. A new list or offer moves no row, and never changes which rows any other term finds, even after a
   crash. One that's refused changes nothing.
10. A correction changes only the columns that I set, in only the rows that I named, and never loses
    or repeats a row. One that's refused changes nothing.

## Other rules
- Waste is the share of the row slots in claimed blocks that hold no row. Free blocks, the padding
  of a short text and the end of a page that no row fits in don't count. It's shown rounded up, and
  waste that equals the limit meets it.
- A table starts with each attribute's finest grain. Its columns, attributes, block size and waste
  limit can't be changed later, but its offered grains and its families can.
- Each attribute has a list of offered grains, finest first, and every mix of them is an offered
  grouping. The finest is the one that's the fewest places down those lists in all. A tie goes to the
  one that gives more combinations, and then to the one that keeps the earlier attributes finer.
- If no offered grouping meets the limit, nothing is recommended, and nothing is regrouped unless
  the user names a grouping.
- The table never coarsens by itself. It moves rows to other buckets only when it's told to regroup,
  or when a correction gives them values of other buckets.
- The recommendation may be finer than the current grouping, if the table has filled up.
- An offer has to keep the grain that `status` shows, but not one that a regrouping is leaving.
- Only an attribute's first list of families changes what it offers. Until then it has no families,
  not even `other`. A list may be replaced by one with no values, but can't be taken away.
- A list is read as an insert is, so its two columns may come in either order, and blank lines are
  skipped. A value may be empty, and is refused if it's listed twice, even in the same family.
  Family names are compared byte for byte. `--show` includes the values listed under `other`.
- A family of one text has that text's own bucket, so regrouping leaves its blocks where they are.
- A new list starts a regrouping if a block's bucket is no longer a family's, even if the texts that
  changed are in no row. It never ends one, so after going back to the earlier list, `regroup` is
  still needed, and moves no row to another bucket.
- `other` is always taken to have more texts than can be named one by one, however narrow the column
  is. A text that's too long for the column is in no bucket, so its term reads no block of `other`.
- A week starts on Monday. The buckets of a width start at its multiples, so -1 is in -10..-1.
- A table may hold the same row several times. There are no missing values, but a text may be empty.
- An insert skips blank lines, so in a table of one column an empty text is written `""`. Input with
  no lines at all inserts no rows, and succeeds.
- A query's rows come in no set order, and texts are compared byte for byte.
- A row has to fit in a page. A page has at most 1 MiB, a block 1,024 pages, and a text 65,535 bytes.
- Queries run side by side. A change waits while they work out their answers, but not while they
  print them. A regrouping lets a waiting command in after each step.
- A change whose disk fails may warn of that on standard error while it still has the table.
- A command that has waited 10 s for the table says so on standard error, and goes on waiting.
- If two regroupings run at once, both finish with the grouping that was chosen last.
- The advice lists every mix of grains, so each further date attribute makes it five times as long,
  unless the table offers fewer grains.
- Rows that are inserted during a regrouping go straight to the new grouping.
- An insert reads a file as it goes, but holds all of a pipe's input in memory first.
- Once the blocks hold weeks, dropping a day reads that week's blocks, and keeps the other days'
  rows. A whole week is still dropped unread.
- A block is never freed or counted unread if a term names a column that isn't an attribute.
- If corrected rows leave some of their block's rows behind, both lots are packed, as after a deletion
  and an insert. A block whose rows all go to one combination stays whole, unless it has room and so
  has a block there. Then the two are packed together.
- A correction reads each block that it searches, even one that a deletion would drop unread. So it
  can't mend a damaged block.
- A `--set` is cut at its first `=`, and is refused with 1 if it has none. So is a column that's set
  twice to the same value, and a value that isn't UTF-8.
- A deletion from inside blocks, a correction and a regrouping need disk room for a copy of the
  blocks that they rewrite in one commit, and may leave the old ones as free blocks. Every change
  needs room for a copy of the catalog, so even a deletion fails on a disk with no room at all.
- A change that fails gives back the room that it took. If it's killed, the next change does.
- Freed blocks are claimed again, lowest first, and those at the end of the file go back to the file
  system. A regrouping ends by closing the holes, even if it's to the grouping that the table has.
- Deleted rows, and the values that a correction replaced, aren't wiped from the file until their
  block is claimed again.
- If a command says that "the change may not be saved", it was made whole or not at all. Query the
  table before repeating an insert.
- A damaged block fails each command that has to read it or add rows to it. A query first prints
  the matching rows of the sound blocks. Deleting by the block's combination drops it, along with
  that combination's other blocks, so query their rows first. During a regrouping, those terms also
  name the same values in blocks whose buckets overlap, which are read. If two such blocks are both
  damaged, give the terms of both at once.
- A block that the disk can't read isn't damaged, since the error may pass. A query or a check goes
  on past it too, and exits with 3, or with 4 if it also met a damaged block. A query names the first
  block of each kind, and with `--count` prints no number. Other commands stop there with 3. Deleting
  by the block's combination drops it unread.
- If a row would go into a damaged block, the whole command fails, and it can be repeated once the
  block is dropped. If that block is full, it isn't read, and the row goes to a sound one.
- A journal that has lost its end is taken for a crash, so the lost steps are taken again. Losing one
  step is harmless. After several, blocks that they had reused fail their checksums.
- The term that `blocks` and `check` print for a family's bucket never comes to name other texts,
  and keeps the name that the family had when the bucket was made. Once a regrouping has finished,
  the term of a bucket that no block has any more is refused.
- No term can name by itself a text that has a NUL. If it has a bucket to itself, `blocks` and
  `check` print its term with a colon in place of `=`, which is refused, so leave it out and delete
  by the other attributes.
- Once this version has changed a table, one from before families reports its catalog as damaged.
- A table that has lost one of its two files is damaged, and every command fails until it's restored.
