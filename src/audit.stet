// Reads a whole table, and looks for anything that breaks its rules.
import io
import ./block_map { BlockId }
import ./combinations { belongs, combination_label }
import ./problems { BadBlocks, Damage, damage, unreadable_block }
import ./store { Store }

// There's a line for each block that's damaged or can't be read. It gives the block's combination,
// since deleting by that drops the block unread, and so is the way to be rid of it.
pub data Audit { lines: List<Text> = [], damaged: Size = 0, unreadable: Size = 0 }

pub fn Audit.of(store: Store) -> Audit {
  // Whatever fails, it tries every block.
  claim every id, _ in store.catalog.map.blocks { Store.read_block(_, id) called }

  var audit = Audit {}
  for id in store.catalog.map.ids() {
    require_sound(store, id) catch failure {
      match failure {
        Damage(found) => {
          audit.damaged += 1
          audit.lines.push(line_for(store, id, found.message))
        }
        io.Error(cause) => {
          audit.unreadable += 1
          audit.lines.push(line_for(store, id, unreadable_block(id, cause)))
        }
      }
    }
  }

  audit
}

fn require_sound(store: Store, id: BlockId) {
  combination = store.catalog.map.blocks[id].combination
  columns = store.catalog.definition.columns
  var has_stray = false
  store.each_row_in(id, row => if not belongs(row, combination, columns) { has_stray = true })
  if has_stray { fail damage("block {id} has a row of another combination") }
}

fn line_for(store: Store, id: BlockId, fault: Str) -> Text {
  combination = store.catalog.map.blocks[id].combination
  "{fault} ({combination_label(combination, store.catalog.definition.columns)})"
}

pub fn Audit.summary(self) -> BadBlocks {
  var bad = BadBlocks {}
  if @damaged > 0 {
    bad.damaged = "{@damaged.with_noun("block is", "blocks are")} at fault"
  }

  if @unreadable > 0 {
    bad.unreadable = "{@unreadable.with_noun("block", "blocks")} can't be read"
  }

  bad
}
