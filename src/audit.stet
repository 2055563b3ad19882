// Reads a whole table, and looks for anything that breaks its rules.
import ./block_map { BlockId }
import ./combinations { belongs, combination_label }
import ./problems { Damage }
import ./store { Store }

// Returns a line for each block that's at fault. It gives the block's combination, since deleting
// by that drops the block unread, and so is the way to be rid of it.
pub fn faults(store: Store) -> List<Text> {
  // Whatever fails, it tries every block.
  claim every id, _ in store.catalog.map.blocks { Store.read_block(_, id) called }

  store.catalog.map.ids().filter_map(id => {
    fault = try fault_in(store, id)
    combination = store.catalog.map.blocks[id].combination
    "{fault} ({combination_label(combination, store.catalog.definition.columns)})"
  })
}

fn fault_in(store: Store, id: BlockId) -> Text? {
  combination = store.catalog.map.blocks[id].combination
  var has_stray = false
  store.each_row_in(id, row => if not belongs(row, combination) {
    has_stray = true
  }) catch Damage(damage) {
    return damage.message
  }

  if has_stray { "block {id} has a row of another combination" } else { none }
}
