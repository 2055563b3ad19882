// Changes a table. New rows only go to room that the saved catalog calls empty, and they're synced
// before a catalog points to them. So a change takes effect all at once, when it's committed, and
// one that's cut short leaves nothing to undo.
part of store

// Rows wait in memory until they take this many bytes, so that a block is written in few pieces.
const usual_batch_size = 32 << 20

// Has the table to itself until it's dropped. After a failure, it's only fit to be dropped.
// The last two fields are for proofs. Since the last commit, the rows in `taken` were read from
// blocks that were then released, and the blocks in `dropped` were released unread.
pub type Writer {
  pub readonly store: Store,
  free: FreeBlocks,
  batch_size: Size = usual_batch_size,
  saved_row_count: Size,
  changed: Set<BlockId> = Set(),
  waiting: Map<Combination, List<u8>> = Map(),
  waiting_size: Size = 0,
  pub readonly taken: ProofOnly<List<List<u8>>> = proof_only([]),
  pub readonly dropped: ProofOnly<List<Block>> = proof_only([]),
}
  // A block that's free, or will be once the change is saved, isn't in use.
  claim every id, _ in @store.catalog.map.blocks { not @free.has(id) and not @free.holds_back(id) }
  // A block that the saved catalog points to isn't free.
  claim every id, _ in @store.saved { not @free.has(id) }
  // If it's still in use, it has only gained rows.
  claim every id, block in @store.catalog.map.blocks { @store.spares_saved_rows(id, block) }
  claim @store.differs_only_in(@changed)
  claim every _, rows in @waiting { rows.size % @store.row_size() == 0 }

// How many times the change has put this row in the table, whether it's written or still waiting.
pub spec fn Writer.copies_added(self, row: [u8]) -> Int {
  @store.written.count_of(row) + copies_in(@waiting.entry_list(), @store.row_size(), row)
}

// Says that no rows have been added or removed since the last commit.
pub spec fn Writer.is_idle(self) -> Bool {
  @taken.is_empty() and @dropped.is_empty() and @store.written.is_empty() and @waiting.is_empty()
}

// Says that the store has written each row that was added, just once, and no other.
spec fn Writer.is_all_written(self, store: Store) -> Bool {
  every row: List<u8> { store.written.count_of(row) == @copies_added(row) }
}

spec fn copies_in(runs: [MapEntry<Combination, List<u8>>], row_size: Int, row: [u8]) -> Int {
  runs.sum(run => rows_in(run.value, row_size).count_of(row))
}

spec fn Store.spares_saved_rows(self, id: BlockId, block: Block) -> Bool {
  if @saved.get(id) is some(saved) {
    saved.combination == block.combination and saved.rows <= block.rows
  }
}

// Says that the store has the blocks that it had before, and just one more.
spec fn Store.has_gained_block(self, before: Store, combination: Combination, rows: Int) -> Bool {
  any id, block in @catalog.map.blocks {
    block.combination == combination
      and block.rows == rows
      and not before.catalog.map.blocks.has(id)
      and every other: BlockId {
        other == id or @catalog.map.blocks.get(other) == before.catalog.map.blocks.get(other)
      }
  }
}

spec fn Store.differs_only_in(self, changed: Set<BlockId>) -> Bool {
  every id: BlockId {
    changed.has(id) or @saved.get(id) == @catalog.map.blocks.get(id)
  }
}

pub fn Writer.open(folder: Path) -> Writer {
  claim if succeeds { result.is_idle() }
  claim if succeeds { take_turn(shared: false) returned _ }

  // It only builds on a catalog that it read under the lock, and whose name is durable.
  claim before Store.load(_, _) { take_turn(shared: false) returned _ and io.sync returned _ }

  require_table(folder)
  file = io.open_to_write("{folder}/pages", create: false)
  take_turn(folder, file, shared: false)

  // A run that was killed may have replaced the catalog and not synced its name. If we reused the
  // blocks that it released, a power cut could bring back a catalog that points to them.
  io.sync(folder)
  var store = Store.load(folder, file)

  // This comes first, since an unfinished change may have taken the room that a checkpoint needs.
  store.trim()

  // Another run's last step may be torn, or may read back although its sync failed. So nothing is
  // built on its journal until that has been saved afresh.
  if store.catalog.has_journal {
    store.save_checkpoint()
    store.trim()
  }

  Writer {
    free: FreeBlocks(store.catalog.map),
    saved_row_count: store.catalog.map.row_count,
    store,
  }
}

// Call this once a change has failed and its Writer is dropped. It may have saved a catalog without
// knowing, or lost its lock, so only a new Writer can tell which blocks to cut off.
pub fn give_back_room(folder: Path) {
  // The first failure is the one to report, and the next change will try this again.
  _ = Writer.open(folder) catch _ { return }
}

fn Store.save_checkpoint(edit self) {
  claim if succeeds { io.save returned _ } else { identical(@saved, old @saved) }

  io.save("{@folder}/catalog", @catalog.next_checkpoint())
  @mark_saved()
}

fn Store.save_step(edit self, changed: Set<BlockId>) {
  proved require @differs_only_in(changed)
  claim if succeeds { io.File.write_at returned _ } else { identical(@saved, old @saved) }
  claim if succeeds {
    after io.File.write_at returned _ { io.File.sync returned _ }
  }

  journal = io.open_to_write("{@folder}/catalog", create: false)
  position = @catalog.end
  journal.write_at(position, @catalog.next_step(changed))
  journal.sync()
  @mark_saved()
}

fn Store.mark_saved(edit self) {
  @saved = proof_only(@catalog.map.blocks)
  @written = proof_only([])
}

fn Store.trim(self) {
  proved require @is_saved()
  claim never uses files except [Pages.trim]

  // No block that the saved catalog points to is cut off, even if its last step is lost.
  claim before Pages.trim(_, _, blocks) {
    (every id, _ in @saved { id < blocks }) and every id in @catalog.last_released { id < blocks }
  }

  @pages.trim(@file, @catalog.extent())
}

// Writes rows after those that the block has, and puts it in use.
fn Store.append(edit self, id: BlockId, take block: Block, rows: [u8]) {
  // Nothing is written over a row that's in use, or that a crash would bring back.
  proved require not @catalog.map.blocks.has(id) and @spares_saved_rows(id, block)
  claim never uses files except [Pages.append]
  claim before Pages.append(_, _, target, filled, added) {
    target == id and filled == old block and added == rows
  }

  // The rows that proofs take as written are those that the catalog now has in the block.
  claim if succeeds {
    @catalog.map.blocks.get(id) is some(grown)
      and grown.rows == old block.rows + @written.size - old @written.size
      and grown.checksum == crc.crc32c(old block.checksum, rows)
  }

  @pages.append(@file, id, edit block, rows)
  @written = proof_only(@written + rows_in(rows, @row_size()))
  @catalog.map.add(id, block)
}

// Adds a row, in its stored form, to its combination under the table's grouping.
pub fn Writer.add_row(edit self, stored: [u8]) {
  require stored.size == @store.row_size()
  claim if succeeds {
    every row: List<u8> {
      @copies_added(row) == (old self).copies_added(row) + Int(row == stored)
    }
  }

  combination = @store.catalog.combination_for(stored)
  edit run = @waiting.get_or_insert(combination, [])
  proof rows_join(run, stored, stored.size)
  prove identical(rows_in(stored, stored.size), [stored])
  run.extend(stored)
  @waiting_size += stored.size
  if @waiting_size >= @batch_size { @write_waiting() }
}

// Adds rows that were stored together. They get a block to themselves if they can, where `add_row`
// would first top up another block with some of them.
pub fn Writer.add_together(edit self, rows: [List<u8>]) {
  claim if succeeds {
    every row: List<u8> {
      @copies_added(row) == (old self).copies_added(row) + rows.count_of(row)
    }
  }

  // If the table may have a block of just these rows, they make that one new block.
  claim if succeeds and (old self).store.catalog.combination_for_block(rows) is some(combination) {
    @store.has_gained_block((old self).store, combination, rows.size)
  }

  if @store.catalog.combination_for_block(rows) is some(combination) {
    @start_block(combination, run_of(rows, @store.row_size()))
    return
  }

  for stored in rows { @add_row(stored) }
}

fn Writer.start_block(edit self, combination: Combination, rows: [u8]) {
  claim if succeeds {
    identical(@store.written, old @store.written + rows_in(rows, @store.row_size()))
  }

  claim if succeeds {
    @store.has_gained_block((old self).store, combination, rows_in(rows, @store.row_size()).size)
  }

  id = @free.claim_lowest()
  @changed.add(id)
  @store.append(id, Block { combination, rows: 0, checksum: 0 }, rows)
  prove @store.catalog.map.blocks.get(id) is some(block) and block.combination == combination
}

// Takes a block that's in use out of the table, along with its rows.
pub fn Writer.drop_block(edit self, id: BlockId) -> Block {
  block = @release(id)
  @dropped = proof_only(@dropped + [block])
  block
}

// Takes a block that has been read out of the table. The caller adds again the rows that it keeps.
pub fn Writer.take_block(edit self, contents: Contents) {
  claim identical(@taken, old @taken + contents.row_list())
  claim every row: List<u8> { @copies_added(row) == (old self).copies_added(row) }

  // Another block of the same size can take its place.
  claim (old self).store.catalog.map.blocks.get(contents.id) is some(released)
    and released.rows == contents.row_list().size
    and @store.catalog.map.can_start(released.combination, released.rows)

  block = @release(contents.id)
  if block.rows != contents.row_count() {
    panic("a block gains no rows between being read and taken")
  }

  @taken = proof_only(@taken + contents.row_list())
}

fn Writer.release(edit self, id: BlockId) -> Block {
  block = @store.catalog.map.remove(id) else panic("only a block that's in use is released")
  @free.release(id)
  @changed.add(id)
  block
}

fn Writer.write_waiting(edit self) {
  claim @waiting.is_empty()
  claim if succeeds {
    every row: List<u8> { @copies_added(row) == (old self).copies_added(row) }
  }

  waiting = replace(edit @waiting, Map())
  @waiting_size = 0
  for combination, rows in waiting { @fill_blocks(combination, rows) }
}

// Fills the combination's block that has room, and then claims as many more as the rows need.
fn Writer.fill_blocks(edit self, combination: Combination, rows: [u8]) {
  claim if succeeds {
    identical(@store.written, old @store.written + rows_in(rows, @store.row_size()))
  }

  // One checksum covers a whole block, so rows that joined damaged ones could never be read. If
  // this change has written to the block, it has been checked already.
  if @store.catalog.map.unfilled.get(combination) is some(id) and not @changed.has(id) {
    _ = @store.read_block(id)
  }

  var left = rows
  while not left.is_empty() {
    invariant identical(
      @store.written + rows_in(left, @store.row_size()),
      old @store.written + rows_in(rows, @store.row_size()),
    )

    size = @fill_block(combination, left)
    proof rows_join(left[..size], left[size..], @store.row_size())
    left = left[size..]
  }
}

// Adds as many of the rows as fit in one block, and returns how many bytes they take.
fn Writer.fill_block(edit self, combination: Combination, rows: [u8]) -> Size {
  claim if succeeds {
    result <= rows.size
      and result % @store.row_size() == 0
      and identical(@store.written, old @store.written + rows_in(rows[..result], @store.row_size()))
  }

  id = @store.catalog.map.unfilled.get(combination) else @free.claim_lowest()
  @changed.add(id)
  block = @store.catalog.map.remove(id) else Block { combination, rows: 0, checksum: 0 }
  room = @store.catalog.map.rows_per_block - block.rows
  fitting = rows.first_items(room * @store.row_size())
  @store.append(id, block, fitting)
  fitting.size
}

// Makes the change durable, by saving a checkpoint. `rows_gained` is how many rows the caller meant
// to add to the table, or is negative for a deletion.
pub fn Writer.commit(edit self, rows_gained: Int) {
  claim before Store.save_checkpoint(saving) {
    Writer.sync_rows returned _ and (old self).is_all_written(saving)
  }

  claim if succeeds {
    Store.save_checkpoint returned _ and @store.is_saved() and @is_idle()
  }

  @sync_rows(rows_gained)
  @store.save_checkpoint() catch e { fail Unconfirmed { cause: e } }
  @start_next_change()

  // The change is saved, so this mustn't make it look as if it failed.
  @store.trim() catch e { Log.line("couldn't give back the free blocks' room: {e}") }
  @free = FreeBlocks(@store.catalog.map)
}

// Makes a small change that only moves rows durable, by adding it to the journal.
pub fn Writer.commit_step(edit self) {
  // Each row of the blocks that are given up has been added again, just once, and no other row has.
  proved require @dropped.is_empty()
  proved require every row: List<u8> { @copies_added(row) == @taken.count_of(row) }
  claim before Store.save_step(saving, _) {
    Writer.sync_rows returned _ and (old self).is_all_written(saving)
  }

  claim if succeeds { @store.is_saved() and @is_idle() }

  @sync_rows(rows_gained: 0)
  @store.save_step(@changed)
  @start_next_change()
  @free.reuse_released()
}

fn Writer.start_next_change(edit self) {
  proved require @store.is_saved()

  @changed.clear()
  @saved_row_count = @store.catalog.map.row_count
  @taken = proof_only([])
  @dropped = proof_only([])
}

// The rows are counted while the saved catalog still has the old blocks, so a slip loses none.
fn Writer.sync_rows(edit self, rows_gained: Int) {
  claim if succeeds {
    io.File.sync returned _ and after io.File.write_at returned _ { io.File.sync returned _ }
  }

  @write_waiting()
  if @store.catalog.map.row_count != @saved_row_count + rows_gained {
    panic("the change would lose or repeat rows, so it wasn't saved")
  }

  @store.file.sync()
}

// Replaces an attribute's offered grains, as in "line:1,4".
pub fn Writer.offer(edit self, declaration: Str) {
  claim if succeeds { Writer.commit returned _ }
  claim if fails Refusal(_) { Writer.commit never called }

  @store.catalog.grouping = @store.catalog.definition.offer(declaration, @store.catalog.grouping)
  @commit(rows_gained: 0)
}

pub fn Writer.replace_families(edit self, column: Size, take list: FamilyList) {
  claim if succeeds { Writer.commit returned _ }

  @store.catalog.replace_families(column, list)
  @commit(rows_gained: 0)
  @store.pages = Pages(@store.catalog.definition)
}

// From now on, rows are added under this grouping.
pub fn Writer.start_regrouping(edit self, take grouping: Grouping) {
  @store.catalog.grouping = grouping
  @store.catalog.is_regrouping = true
  @commit(rows_gained: 0)
}

pub fn Writer.finish_regrouping(edit self) {
  @store.catalog.finish_regrouping()
  @commit(rows_gained: 0)
}

pub type Meanwhile = unchanged | changed

// Lets a command that's waiting have its turn, and says whether it changed the table.
pub fn Writer.give_way(edit self) -> Meanwhile {
  require @changed.is_empty() and @waiting.is_empty()
  claim if succeeds and (old self).is_idle() { @is_idle() }

  // It ends with the table to itself again.
  claim if succeeds {
    after io.File.unlock returned _ { take_turn(shared: false) returned _ }
  }

  @store.file.unlock()
  take_turn(@store.folder, @store.file, shared: false)
  if @store.is_current() { return :unchanged }

  @store.file.unlock()
  self = Writer.open(@store.folder)
  :changed
}

// Any change either starts a generation or makes the catalog's file longer.
fn Store.is_current(self) -> Bool {
  saved = io.open("{@folder}/catalog")
  header = saved.read_exact(0, frames.header_size) else return false
  frames.generation_of(header) == @catalog.generation and saved.size() == @catalog.end
}
