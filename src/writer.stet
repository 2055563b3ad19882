// Changes a table. New rows only go to room that the saved catalog calls empty, and they're synced
// before a catalog points to them. So a change takes effect all at once, when it's committed, and
// one that's cut short leaves nothing to undo.
part of store

// Rows wait in memory until they take this many bytes, so that a block is written in few pieces.
const batch_size = 32 << 20

// Has the table to itself until it's dropped. After a failure, it's only fit to be dropped.
pub type Writer {
  pub readonly store: Store,
  free: FreeBlocks,
  saved_row_count: Size,
  changed: Set<BlockId> = Set(),
  waiting: Map<Combination, List<u8>> = Map(),
  waiting_size: Size = 0,
}

pub fn Writer.open(folder: Path) -> Writer {
  require_table(folder)
  file = io.open_to_write("{folder}/pages", create: false)
  take_turn(folder, file, shared: false)

  // A run that was killed may have replaced the catalog and not synced its name. If we reused the
  // blocks that it released, a power cut could bring back a catalog that points to them.
  io.sync(folder)
  var store = Store.load(folder, file)

  // Another run's last step may be torn, or may read back although its sync failed. So nothing is
  // built on its journal until that has been saved afresh.
  if store.catalog.has_journal { store.save_checkpoint() }
  store.trim()
  Writer {
    free: FreeBlocks(store.catalog.map),
    saved_row_count: store.catalog.map.row_count,
    store,
  }
}

fn Store.save_checkpoint(edit self) { io.save("{@folder}/catalog", @catalog.next_checkpoint()) }

fn Store.trim(self) { @pages.trim(@file, @catalog.map.extent()) }

// Adds a row, in its stored form, to its combination under the table's grouping.
pub fn Writer.add_row(edit self, stored: [u8]) {
  row = Row.decode(stored, @store.catalog.definition.columns)
  combination = combination_of(row, @store.catalog.definition, @store.catalog.grouping)
  @waiting.get_or_insert(combination, []).extend(stored)
  @waiting_size += stored.size
  if @waiting_size >= batch_size { @write_waiting() }
}

// Takes a block that's in use out of the table, along with its rows.
pub fn Writer.release(edit self, id: BlockId) -> Block {
  @free.release(id)
  @changed.add(id)
  @store.catalog.map.remove(id) else panic("only a block that's in use is released")
}

fn Writer.write_waiting(edit self) {
  waiting = replace(edit @waiting, Map())
  @waiting_size = 0
  for combination, rows in waiting { @fill_blocks(combination, rows) }
}

// Fills the combination's block that has room, and then claims as many more as the rows need.
fn Writer.fill_blocks(edit self, combination: Combination, rows: [u8]) {
  row_size = @store.catalog.definition.row_size()

  // One checksum covers a whole block, so rows that joined damaged ones could never be read. If
  // this change has written to the block, it has been checked already.
  if @store.catalog.map.unfilled.get(combination) is some(id) and not @changed.has(id) {
    _ = @store.read_block(id)
  }

  edit map = @store.catalog.map
  var left = rows
  while not left.is_empty() {
    id = map.unfilled.get(combination) else @free.claim_lowest()
    var block = map.remove(id) else Block { combination, rows: 0, checksum: 0 }
    fitting = left.first_items((map.rows_per_block - block.rows) * row_size)
    @store.pages.append(@store.file, id, edit block, fitting)
    map.add(id, block)
    @changed.add(id)
    left = left[fitting.size..]
  }
}

// Makes the change durable, by saving a checkpoint. `rows_gained` is how many rows the caller meant
// to add to the table, or is negative for a deletion.
pub fn Writer.commit(edit self, rows_gained: Int) {
  @sync_rows(rows_gained)
  @store.save_checkpoint() catch e { fail Unconfirmed { cause: e } }
  @changed.clear()
  @saved_row_count = @store.catalog.map.row_count

  // The change is saved, so this mustn't make it look as if it failed.
  @store.trim() catch e { Log.line("couldn't give back the free blocks' room: {e}") }
  @free = FreeBlocks(@store.catalog.map)
}

// Makes a small change that only moves rows durable, by adding it to the journal.
pub fn Writer.commit_step(edit self) {
  @sync_rows(rows_gained: 0)
  journal = io.open_to_write("{@store.folder}/catalog", create: false)
  position = @store.catalog.end
  journal.write_at(position, @store.catalog.next_step(@changed))
  journal.sync()
  @changed.clear()
  @free.reuse_released()
}

// The rows are counted while the saved catalog still has the old blocks, so a slip loses none.
fn Writer.sync_rows(edit self, rows_gained: Int) {
  @write_waiting()
  if @store.catalog.map.row_count != @saved_row_count + rows_gained {
    panic("the change would lose or repeat rows, so it wasn't saved")
  }

  @store.file.sync()
}

// From now on, rows are added under this grouping.
pub fn Writer.start_regrouping(edit self, take grouping: Grouping) {
  @store.catalog.grouping = grouping
  @store.catalog.is_regrouping = true
  @commit(rows_gained: 0)
}

pub fn Writer.finish_regrouping(edit self) {
  @store.catalog.is_regrouping = false
  @commit(rows_gained: 0)
}

pub type Meanwhile = unchanged | changed

// Lets a command that's waiting have its turn, and says whether it changed the table.
pub fn Writer.give_way(edit self) -> Meanwhile {
  require @changed.is_empty() and @waiting.is_empty()

  @store.file.unlock()
  take_turn(@store.folder, @store.file, shared: false)
  if @store.is_current() { return :unchanged }

  @store.file.unlock()
  self = Writer.open(@store.folder)
  :changed
}

// Any change either starts a generation or makes the catalog's file longer.
fn Store.is_current(self) -> Bool {
  saved = io.open("{@folder}/catalog")
  header = saved.read_exact(0, frames.header_size) else return false
  frames.generation_of(header) == @catalog.generation and saved.size() == @catalog.end
}
