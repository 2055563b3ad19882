// Gives new values to the rows that match a filter.
import ./assignments { Assignments }
import ./block_map { BlockId }
import ./columns { Column }
import ./filters { Filter }
import ./pages { Contents }
import ./store { Store, Writer }

// Returns how many rows matched.
pub fn correct(edit writer: Writer, filter: Filter, assignments: Assignments) -> Size {
  // The search comes first, since a row that has moved to a later block mustn't be counted again.
  found = search(writer.store, filter)
  for id in found.blocks {
    rewrite(edit writer, writer.store.read_block(id), filter, assignments)
  }

  writer.commit(rows_gained: 0)
  found.rows
}

// The blocks that have a matching row, and how many such rows there are.
data Found { blocks: List<BlockId> = [], rows: Size = 0 }

fn search(store: Store, filter: Filter) -> Found {
  columns = store.catalog.definition.columns
  var found = Found {}
  for id in store.catalog.map.find(filter) {
    contents = store.read_block(id)
    matched = contents.rows().filter(stored => filter.matches_stored(stored, columns)).size
    if matched > 0 { found.blocks.push(id) }
    found.rows += matched
  }

  found
}

// A corrected copy takes the block's place, which leaves the saved block whole until the commit.
// Its rows are only parted if one block can't hold them any more.
fn rewrite(edit writer: Writer, contents: Contents, filter: Filter, assignments: Assignments) {
  columns = writer.store.catalog.definition.columns
  rows = contents.rows().map(stored => corrected(stored, filter, assignments, columns))
  writer.take_block(contents)
  writer.add_together(rows)
}

fn corrected(
  stored: [u8],
  filter: Filter,
  assignments: Assignments,
  columns: [Column],
) -> List<u8> {
  if filter.matches_stored(stored, columns) { assignments.apply(stored, columns) } else { stored }
}
