# Notes

## Open questions about the spec
- **Which grouping is "finest" when several attributes can be coarsened?** Each attribute has a
  list of offered grains, finest first, and every mix of them is an offered grouping. The finest is
  the one that's the fewest places down those lists in all. A tie goes to the one that gives more
  combinations, and then to the one that keeps the earlier attributes finer.
- **What if no offered grouping meets the limit?** Nothing is recommended, and nothing is regrouped
  unless the user names a grouping.
- **Does the table coarsen by itself?** No. It measures and recommends, and moves rows only when
  it's told to regroup.
- **How is a day dropped once the blocks hold weeks?** The day no longer has blocks of its own, so
  that week's blocks are read, and the other days' rows are kept. A whole week is still dropped
  unread.

## Rules that must always hold
1. Every row in a block belongs to that block's combination.
2. Every index agrees with the blocks, also after a crash.
3. A query gives me each matching row once and no other row, even during a regrouping.
4. A change that was reported done is never lost. An insert or a deletion that's cut short happens
   whole or not at all, and a regrouping that's cut short can be carried on.
5. A deletion removes the rows that I named and no others. Blocks that hold only such rows by their
   combination, as a day's do, are freed without being read.
6. The recommendation is the finest offered grouping that meets the waste limit, and regrouping to
   it leaves just the waste that was promised.
7. Damaged files are reported, and never passed off as rows.
