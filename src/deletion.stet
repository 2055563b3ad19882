// Deletes the rows that match a filter.
import ./block_map { BlockId }
import ./columns { Row }
import ./filters { Filter }
import ./store { Writer }

pub data Deletion { rows: Size = 0, blocks_dropped: Size = 0, blocks_read: Size = 0 }

// A block that the filter covers, such as one of a day that's dropped, is released unread.
pub fn delete(edit writer: Writer, filter: Filter) -> Deletion {
  var deletion = Deletion {}
  for id in writer.store.catalog.map.find(filter) {
    if filter.covers(writer.store.catalog.map.blocks[id].combination) {
      deletion.rows += writer.drop_block(id).rows
      deletion.blocks_dropped += 1
    } else {
      deletion.rows += delete_within(edit writer, id, filter)
      deletion.blocks_read += 1
    }
  }

  writer.commit(rows_gained: -deletion.rows)
  deletion
}

// If any row matches, this releases the block and adds its other rows again. That leaves the saved
// block whole until the commit, and packs the rows that are kept. Returns how many matched.
fn delete_within(edit writer: Writer, id: BlockId, filter: Filter) -> Size {
  contents = writer.store.read_block(id)
  definition = writer.store.catalog.definition
  kept =
    contents.rows().filter(stored => not filter.matches(Row.decode(stored, definition.columns)))
  matched = writer.store.catalog.map.blocks[id].rows - kept.size
  if matched > 0 {
    writer.take_block(contents)
    for stored in kept { writer.add_row(stored) }
  }

  matched
}
