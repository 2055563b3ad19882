// Deletes the rows that match a filter.
import ./block_map { BlockId }
import ./columns { Column }
import ./filters { Filter, is_named }
import ./pages { Contents }
import ./store { Store, Writer }

pub data Deletion { rows: Size = 0, blocks_dropped: Size = 0, blocks_read: Size = 0 }

// Says that the writer has removed only rows that match, and has put none of those back.
spec fn keeps_the_others(writer: Writer, filter: Filter) -> Bool {
  columns = writer.store.catalog.definition.columns
  (every block in writer.dropped { filter.covers(block.combination) }) and every row: List<u8> {
    writer.copies_added(row)
      == if is_named(row, filter, columns) { 0 } else { writer.taken.count_of(row) }
  }
}

pub fn delete(edit writer: Writer, filter: Filter) -> Deletion {
  proved require writer.is_idle()
  claim before Writer.commit(saving, _) { keeps_the_others(saving, filter) }
  claim if succeeds { Writer.commit returned _ }

  // No block that may hold a matching row is passed over.
  claim before Writer.commit(_, _) {
    every id, block in (old writer).store.catalog.map.blocks {
      if filter.may_match(block.combination) { Deletion.visit(_, _, id, _) returned _ }
    }
  }

  var deletion = Deletion {}
  ids = writer.store.catalog.map.find(filter)
  for done, id in ids {
    invariant keeps_the_others(writer, filter)
    invariant every earlier in ids[..done] { Deletion.visit(_, _, earlier, _) returned _ }

    deletion.visit(edit writer, id, filter)
  }

  writer.commit(rows_gained: -deletion.rows)
  deletion
}

// A block that the filter covers, such as one of a day that's dropped, is released unread.
fn Deletion.visit(edit self, edit writer: Writer, id: BlockId, filter: Filter) {
  proved require keeps_the_others(writer, filter)
  claim if succeeds { keeps_the_others(writer, filter) }
  claim if succeeds {
    if filter.covers((old writer).store.catalog.map.blocks[id].combination) {
      Writer.drop_block(_, id) returned _ and Store.read_block never called
    } else {
      delete_within returned _
    }
  }

  claim before delete_within(_, contents, _) { contents.id == id }

  if filter.covers(writer.store.catalog.map.blocks[id].combination) {
    @rows += writer.drop_block(id).rows
    @blocks_dropped += 1
  } else {
    @rows += delete_within(edit writer, writer.store.read_block(id), filter)
    @blocks_read += 1
  }
}

// If any row matches, this releases the block and adds its other rows again. That leaves the saved
// block whole until the commit, and packs the rows that are kept. Returns how many matched.
fn delete_within(edit writer: Writer, contents: Contents, filter: Filter) -> Size {
  proved require keeps_the_others(writer, filter)
  claim if succeeds { keeps_the_others(writer, filter) }

  // A block is only left alone if none of its rows match.
  claim if succeeds {
    result == contents.row_list()
      .count(row => is_named(row, filter, old writer.store.catalog.definition.columns))
  }

  claim if succeeds and result > 0 {
    identical(writer.taken, old writer.taken + contents.row_list())
  }

  kept = unmatched_rows(contents, filter, writer.store.catalog.definition.columns)
  matched = contents.row_count() - kept.size
  if matched == 0 { return 0 }

  spec before = writer
  spec columns = before.store.catalog.definition.columns
  prove every row: List<u8> {
    kept.count_of(row)
      == if is_named(row, filter, columns) { 0 } else { contents.row_list().count_of(row) }
  }

  writer.take_block(contents)
  for stored in kept { writer.add_row(stored) }

  prove every row: List<u8> {
    writer.copies_added(row) == before.copies_added(row) + kept.count_of(row)
  }

  matched
}

fn unmatched_rows(contents: Contents, filter: Filter, columns: List<Column>) -> List<[u8]> {
  from contents
  claim identical(result, contents.row_list().filter(row => not is_named(row, filter, columns)))

  contents.rows().filter(stored => not filter.matches_stored(stored, columns))
}
