// A table's folder, which holds two files: `pages` has the blocks, and `catalog` says what's in
// them. Queries share a lock on `pages`, and a change has it alone.
part writer

import crc
import io
import system
import ./block_map { Block, BlockId }
import ./catalog { Catalog }
import ./columns { Row }
import ./combinations { Combination }
import ./definition { Definition, Grouping }
import ./families { FamilyList }
import ./frames
import ./free_blocks { FreeBlocks }
import ./packing { rows_in, rows_join, run_of }
import ./pages { Contents, Pages }
import ./problems { Refusal, Unconfirmed, damage, refusal }

// The last two fields are for proofs. `saved` has the blocks of the catalog as it was last read or
// saved, and `written` has the rows that have been written to blocks since then.
pub type Store {
  folder: Path,
  file: io.File,
  pages: Pages,
  pub readonly catalog: Catalog,
  saved: ProofOnly<Map<BlockId, Block>>,
  written: ProofOnly<List<List<u8>>> = proof_only([]),
}

spec fn Store.is_saved(self) -> Bool {
  identical(@saved, @catalog.map.blocks) and @written.is_empty()
}

pub fn Store.row_size(self) -> Size { @pages.row_size }

pub fn create(folder: Path, take definition: Definition) {
  io.make_folders(folder)
  io.sync_parent(folder)  // A run that was killed may have made the folder and not synced it.
  require_no_table(folder)
  file = io.open_to_write("{folder}/pages")
  take_turn(folder, file, shared: false)
  require_no_table(folder)  // Another run may have made one meanwhile.

  var catalog = Catalog(definition)
  io.save("{folder}/catalog", catalog.next_checkpoint())
}

// Shows `look` the table as it is at one moment. Changes wait meanwhile, so `look` returns what
// there is to print, and nobody has to wait for whoever reads that.
pub fn read<T: Owned, E>(folder: Path, look: fn(Store) -> T fails E) -> T {
  claim never uses Stdout
  claim never uses Log except [take_turn]

  // It needs no room on the disk, and leaves no file behind.
  claim never uses files except [files.read, take_turn]

  look(Store.open_to_read(folder))
}

// The table can't change until the result is dropped.
fn Store.open_to_read(folder: Path) -> Store {
  require_table(folder)
  file = io.open("{folder}/pages")
  take_turn(folder, file, shared: true)
  Store.load(folder, file)
}

fn Store.load(folder: Path, take file: io.File) -> Store {
  claim if succeeds { result.is_saved() }

  catalog = Catalog.recover(io.read("{folder}/catalog"))
  Store {
    folder,
    file,
    pages: Pages(catalog.definition),
    saved: proof_only(catalog.map.blocks),
    catalog,
  }
}

// Reads a block that's in use.
pub fn Store.read_block(self, id: BlockId) -> Contents {
  @pages.read(@file, id, @catalog.map.blocks[id])
}

pub fn Store.each_row_in<E>(self, id: BlockId, visit: fn(Row) fails E) {
  contents = @read_block(id)
  for stored in contents.rows() { visit(Row.decode(stored, @catalog.definition.columns)) }
}

// An empty `pages` alone is what's left of a create that was cut short.
fn has_table(folder: Path) -> Bool {
  io.exists("{folder}/catalog")
    or (io.stat("{folder}/pages") is some(pages) and pages.kind is :file and pages.size > 0)
}

fn require_no_table(folder: Path) {
  if has_table(folder) { fail refusal("there's already a table in that folder") }
}

fn require_table(folder: Path) {
  if not has_table(folder) { fail refusal("there's no table in that folder") }
  for name in ["catalog", "pages"] {
    if not io.exists("{folder}/{name}") { fail damage("the file {name} is missing") }
  }
}

// A wait with no limit would print this notice by itself, while holding the turnstile. If nobody
// read standard error, that would keep every other command out.
fn take_turn(folder: Path, pages: io.File, shared: Bool) {
  claim if succeeds { io.File.lock(shared: shared) returned _ }

  var wait = 10s
  while not try_turn(folder, pages, shared, wait) {
    Log.line("waiting for the lock on {system.unquoted_line(pages.name)}: end the run that has it")
    wait = 24h
  }
}

// Locks aren't given out in order, so whoever is waiting for one holds the folder's lock as a
// turnstile. Without it, a stream of queries could keep a change out for good, or the reverse.
fn try_turn(folder: Path, pages: io.File, shared: Bool, wait: Duration) -> Bool {
  _turnstile = io.lock("{folder}/")
  pages.lock(wait, shared) catch io.Error { reason: :busy, .. } { return false }
  true
}
