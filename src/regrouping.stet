// Moves a table's rows to the blocks of its new grouping, a few blocks at a time. One journaled
// step both releases some blocks and adds their rows to others, so each row is always in just one.
import ./block_map { BlockId }
import ./catalog { Catalog }
import ./pages { Contents }
import ./store { Writer }

pub type StepSize = Int where it >= 1

// Takes steps until the regrouping is done, or `max_steps` have been taken, and returns how many.
// Other commands get their turn between steps.
pub fn carry_on(edit writer: Writer, step_size: StepSize, max_steps: Size?) -> Size {
  proved require writer.is_idle()

  // It's only called done once every block has the new grouping's buckets.
  claim before Writer.finish_regrouping(finishing) { finishing.store.catalog.is_all_regrouped() }

  var queue = List<BlockId>(), steps: Size = 0
  loop {
    if queue.is_empty() { queue = blocks_to_move(writer.store.catalog) }
    if queue.is_empty() {
      writer.finish_regrouping()
      return steps
    }

    if steps == max_steps { return steps }
    take_step(edit writer, queue.split_off(max(queue.size - step_size, 0)))
    steps += 1
    if writer.give_way() is :changed { queue.clear() }
  }
}

// Returns the blocks of other groupings. Once there are none, it returns those that lie beyond the
// room that the table needs, since moving them into the holes lets the file shrink.
pub fn blocks_to_move(catalog: Catalog) -> List<BlockId> {
  claim if result.is_empty() { catalog.is_all_regrouped() }

  ids = catalog.map.ids()
  misplaced = ids.filter(id => not catalog.is_regrouped(catalog.map.blocks[id].combination))

  // The queue is taken from its end, and emptying the lowest blocks first leaves the fewest to
  // move.
  if misplaced.is_empty() { ids.filter(id => id >= ids.size) } else { misplaced.reversed() }
}

fn take_step(edit writer: Writer, ids: [BlockId]) {
  proved require writer.is_idle()
  claim if succeeds { writer.is_idle() }

  // All are released before any row is added, so that no row goes to a block that's being emptied.
  blocks = ids.map(id => writer.store.read_block(id))
  for done, contents in blocks {
    invariant every row: List<u8> {
      writer.copies_added(row) == 0 and writer.taken.count_of(row) == copies_in(blocks[..done], row)
    }

    writer.take_block(contents)
  }

  for done, contents in blocks {
    invariant every row: List<u8> { writer.copies_added(row) == copies_in(blocks[..done], row) }

    add_again(edit writer, contents)
  }

  writer.commit_step()
}

spec fn copies_in(blocks: [Contents], row: [u8]) -> Int {
  blocks.sum(contents => contents.row_list().count_of(row))
}

fn add_again(edit writer: Writer, contents: Contents) {
  claim if succeeds {
    every row: List<u8> {
      writer.copies_added(row) == (old writer).copies_added(row) + contents.row_list().count_of(row)
    }
  }

  for stored in contents.rows() {
    invariant every row: List<u8> {
      writer.copies_added(row) + _rest.remaining().count_of(row)
        == (old writer).copies_added(row) + contents.row_list().count_of(row)
    }

    writer.add_row(stored)
  }
}
