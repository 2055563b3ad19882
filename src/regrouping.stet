// Moves a table's rows to the blocks of its new grouping, a few blocks at a time. One journaled
// step both releases some blocks and adds their rows to others, so each row is always in just one.
import ./block_map { BlockId }
import ./catalog { Catalog }
import ./combinations { regrouped }
import ./store { Writer }

pub type StepSize = Int where it >= 1

// Takes steps until the regrouping is done, or `max_steps` have been taken, and returns how many.
// Other commands get their turn between steps.
pub fn carry_on(edit writer: Writer, step_size: StepSize, max_steps: Size?) -> Size {
  var queue = List<BlockId>(), steps: Size = 0
  loop {
    if queue.is_empty() { queue = blocks_to_move(writer.store.catalog) }
    if queue.is_empty() {
      writer.finish_regrouping()
      return steps
    }

    if steps == max_steps { return steps }
    take_step(edit writer, queue.split_off(max(queue.size - step_size, 0)))
    steps += 1
    if writer.give_way() is :changed { queue.clear() }
  }
}

// Returns the blocks of other groupings. Once there are none, it returns those that lie beyond the
// room that the table needs, since moving them into the holes lets the file shrink.
pub fn blocks_to_move(catalog: Catalog) -> List<BlockId> {
  ids = catalog.map.ids()
  misplaced = ids.filter(id => {
    combination = catalog.map.blocks[id].combination
    combination != regrouped(combination, catalog.definition, catalog.grouping)
  })

  // The queue is taken from its end, and emptying the lowest blocks first leaves the fewest to
  // move.
  if misplaced.is_empty() { ids.filter(id => id >= ids.size) } else { misplaced.reversed() }
}

fn take_step(edit writer: Writer, ids: [BlockId]) {
  // All are released before any row is added, so that no row goes to a block that's being emptied.
  contents = ids.map(id => writer.store.read_block(id))
  for id in ids { _ = writer.release(id) }

  row_size = writer.store.catalog.definition.row_size()
  for rows in contents {
    for stored in rows.chunks(row_size) { writer.add_row(stored) }
  }

  writer.commit_step()
}
