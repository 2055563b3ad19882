// Gives new values to the rows that match a filter.
import ./assignments { Assignments }
import ./block_map { BlockId }
import ./columns { Column }
import ./filters { Filter, is_named }
import ./pages { Contents }
import ./store { Store, Writer }

// Says that each row which the writer has removed has been added again just once, with the new
// values if it matches, and that no other row has been added.
spec fn restores_each_row(writer: Writer, filter: Filter, assignments: Assignments) -> Bool {
  columns = writer.store.catalog.definition.columns
  writer.dropped.is_empty() and every row: List<u8> {
    writer.copies_added(row)
      == writer.taken.map(stored => outcome(stored, filter, assignments, columns)).count_of(row)
  }
}

// What a correction makes of a row. Only a proof's list could fail the test of its size.
spec fn outcome(
  stored: [u8],
  filter: Filter,
  assignments: Assignments,
  columns: List<Column>,
) -> List<u8> {
  if stored.size <= Size.max_items() and is_named(stored, filter, columns) {
    assignments.applied_to(stored, columns)
  } else {
    stored
  }
}

// Returns how many rows matched.
pub fn correct(edit writer: Writer, filter: Filter, assignments: Assignments) -> Size {
  proved require writer.is_idle() and assignments.is_for(writer.store.catalog.definition.columns)
  claim before Writer.commit(saving, _) { restores_each_row(saving, filter, assignments) }
  claim if succeeds { Writer.commit returned _ }

  // Each block that the search lists is rewritten.
  claim before Writer.commit(_, _) {
    last search returned listed and every id in listed.blocks { rewrite(_, id, _, _) returned _ }
  }

  // The search comes first, since a row that has moved to a later block mustn't be counted again.
  found = search(writer.store, filter)
  for done, id in found.blocks {
    invariant every earlier in found.blocks[..done] { rewrite(_, earlier, _, _) returned _ }

    rewrite(edit writer, id, filter, assignments)
  }

  writer.commit(rows_gained: 0)
  found.rows
}

// The blocks that have a matching row, and how many such rows there are.
data Found { blocks: List<BlockId> = [], rows: Size = 0 }

fn search(store: Store, filter: Filter) -> Found {
  // It reads just the blocks that a query would.
  claim before Store.read_block(_, id) {
    store.catalog.map.blocks.get(id) is some(block) and filter.may_match(block.combination)
  }

  claim if succeeds {
    every id, block in store.catalog.map.blocks {
      if filter.may_match(block.combination) { matches_in(_, id, _) returned _ }
    }
  }

  // It lists each block in which it finds a matching row.
  claim if succeeds {
    every matches_in(_, id, _) returned rows { rows == 0 or result.blocks.has(id) }
  }

  var found = Found {}
  for id in store.catalog.map.find(filter) {
    matched = matches_in(store, id, filter)
    if matched > 0 { found.blocks.push(id) }
    found.rows += matched
  }

  found
}

fn matches_in(store: Store, id: BlockId, filter: Filter) -> Size {
  claim before count_matches(contents, _, _) { contents.id == id }
  claim if succeeds { last count_matches returned rows and result == rows }

  count_matches(store.read_block(id), filter, store.catalog.definition.columns)
}

fn count_matches(contents: Contents, filter: Filter, columns: List<Column>) -> Size {
  claim result == contents.row_list().count(row => is_named(row, filter, columns))

  matching = contents.rows().filter(stored => filter.matches_stored(stored, columns))
  prove identical(matching, contents.row_list().filter(row => is_named(row, filter, columns)))
  matching.size
}

// A corrected copy takes the block's place, which leaves the saved block whole until the commit.
// Its rows are only parted if one block can't hold them any more.
fn rewrite(edit writer: Writer, id: BlockId, filter: Filter, assignments: Assignments) {
  proved require assignments.is_for(writer.store.catalog.definition.columns)
  proved require restores_each_row(writer, filter, assignments)
  claim if succeeds { restores_each_row(writer, filter, assignments) }
  claim if succeeds { Writer.take_block returned _ }
  claim before Writer.take_block(_, taken) { taken.id == id }

  // The table can always take the copy as one block, if its rows are still of the same combination.
  claim if succeeds { Writer.add_together.calls.size == 1 }
  claim before Writer.add_together(adding, copied) {
    (old writer).store.catalog.map.blocks.get(id) is some(block)
      and copied.size == block.rows
      and adding.store.catalog.map.can_start(block.combination, block.rows)
  }

  contents = writer.store.read_block(id)
  columns = writer.store.catalog.definition.columns
  rows = contents.rows().map(stored => corrected(stored, filter, assignments, columns))
  prove identical(
    rows,
    contents.row_list().map(stored => outcome(stored, filter, assignments, columns)),
  )
  spec before = writer
  writer.take_block(contents)
  prove identical(
    writer.taken.map(
      stored => outcome(stored, filter, assignments, before.store.catalog.definition.columns)
    ),
    before.taken.map(
      stored => outcome(stored, filter, assignments, before.store.catalog.definition.columns)
    ) + rows,
  )
  writer.add_together(rows)
  prove identical(writer.store.catalog.definition.columns, before.store.catalog.definition.columns)
  prove every row: List<u8> {
    writer.copies_added(row) == before.copies_added(row) + rows.count_of(row)
  }
}

fn corrected(
  stored: [u8],
  filter: Filter,
  assignments: Assignments,
  columns: [Column],
) -> List<u8> {
  proved require assignments.is_for(columns)
  claim identical(result, outcome(stored, filter, assignments, columns))

  if filter.matches_stored(stored, columns) { assignments.apply(stored, columns) } else { stored }
}
