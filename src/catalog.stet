// The catalog is all that a table knows apart from its rows. Its file starts with a checkpoint,
// which is replaced atomically, and goes on with a journal of the steps that were taken since. The
// indexes aren't saved. They're built from the blocks as the catalog is read, so no crash can leave
// them behind.
import bytes { Bytes }
import ./block_map { Block, BlockId, BlockMap }
import ./columns { Row }
import ./combinations { Bucket, Combination, combination_of, regrouped }
import ./definition { Definition, Grouping }
import ./families { Family, FamilyList }
import ./frames { Frame }
import ./problems { Damage, damage }

// New rows go by `grouping`. Each checkpoint has the next `generation`. `end` is where the file's
// next step goes, and `has_journal` says that anything follows the checkpoint, even a torn step.
// `last_released` has the blocks that the journal's last step gave up.
pub data Catalog {
  definition: Definition,
  grouping: Grouping,
  is_regrouping: Bool = false,
  map: BlockMap,
  generation: u64 = 0,
  end: Size = 0,
  has_journal: Bool = false,
  last_released: List<BlockId> = [],
}

data Checkpoint {
  definition: Definition,
  grouping: Grouping,
  is_regrouping: Bool,
  blocks: Map<BlockId, Block>,
}

Checkpoint is Bytes { is_saved = true }

// The blocks that a step released, and what's now in the ones that it wrote to.
data Step { released: List<BlockId>, written: Map<BlockId, Block> }

Step is Bytes { is_saved = true }

// What a block holds after the step, given what it held before.
spec fn Step.outcome(self, id: BlockId, before: Block?) -> Block? {
  if @written.has(id) or @released.has(id) { @written.get(id) } else { before }
}

pub fn Catalog.new(take definition: Definition) -> Catalog {
  columns = definition.attributes.map(attribute => attribute.column)
  map = BlockMap(columns, definition.rows_per_block())
  Catalog { grouping: definition.finest_grouping(), definition, map }
}

// How many blocks the file of pages needs room for. The last step may read back although its sync
// failed, so a power cut could still bring back the blocks that it released.
pub fn Catalog.extent(self) -> Size {
  claim every id, _ in @map.blocks { id < result }
  claim every id in @last_released { id < result }

  var extent = @map.extent()
  for id in @last_released { extent = max(extent, id + 1) }
  extent
}

// Returns the combination that the table's grouping gives to a stored row.
pub fn Catalog.combination_for(self, stored: [u8]) -> Combination {
  combination_of(Row.decode(stored, @definition.columns), @definition, @grouping)
}

// Returns the combination of a new block of just these rows, if the table may have such a block.
pub fn Catalog.combination_for_block(self, rows: [List<u8>]) -> Combination? {
  claim if rows.first() is some(first) {
    shared = @combination_for(first)
    is_block = (every stored in rows { @combination_for(stored) == shared })
      and rows.size <= @map.rows_per_block
      and (rows.size == @map.rows_per_block or not @map.unfilled.has(shared))
    result == if is_block { some(shared) } else { none }
  }

  combination = @combination_for(try rows.first())
  is_shared = rows.all(stored => @combination_for(stored) == combination)
  if is_shared and @map.can_start(combination, rows.size) { combination } else { none }
}

pub fn Catalog.is_regrouped(self, combination: Combination) -> Bool {
  combination == regrouped(combination, @definition, @grouping)
}

pub spec fn Catalog.is_all_regrouped(self) -> Bool {
  every _, block in @map.blocks { @is_regrouped(block.combination) }
}

spec fn Catalog.family_of(self, bucket: Bucket) -> Family? {
  :family(id) = bucket.span else return none
  (try @definition.columns.get(bucket.column)).families.by_id.get(id)
}

pub fn Catalog.replace_families(edit self, column: Size, take list: FamilyList) {
  claim identical(@map, old @map) and @grouping == old @grouping
  claim identical(@definition.columns[column].families.list, old list)
  claim @is_regrouping == (old @is_regrouping or not @is_all_regrouped())

  // No block's bucket gains or loses a text.
  claim every _, block in @map.blocks {
    every bucket in block.combination {
      if (old self).family_of(bucket) is some(family) {
        identical(@family_of(bucket), some(family))
      }
    }
  }

  @note_buckets()
  @definition.replace_families(column, list)
  if @map.blocks.any((_, block) => not @is_regrouped(block.combination)) { @is_regrouping = true }
}

// The buckets that no block has any more needn't outlast the next list.
pub fn Catalog.finish_regrouping(edit self) {
  @is_regrouping = false
  for edit column in @definition.columns { column.families.forget_buckets() }
  @note_buckets()
}

// Returns the contents of a new catalog file.
pub fn Catalog.next_checkpoint(edit self) -> List<u8> {
  checkpoint = Checkpoint {
    definition: @definition,
    grouping: @grouping,
    is_regrouping: @is_regrouping,
    blocks: @map.blocks,
  }

  @generation += 1
  @end = 0
  @has_journal = false
  @last_released = []
  @next_frame(bytes.encode(checkpoint))
}

// Returns the bytes to add to the file for a step that has changed these blocks.
pub fn Catalog.next_step(edit self, changed: Set<BlockId>) -> List<u8> {
  step = Step.of(changed, @map.blocks)
  @has_journal = true
  @last_released = step.released
  @next_frame(bytes.encode(step))
}

fn Step.of(changed: Set<BlockId>, blocks: Map<BlockId, Block>) -> Step {
  // Whatever a changed block held before, the step brings it up to date. It leaves the others
  // alone.
  claim every id: BlockId, before: Block? {
    result.outcome(id, before) == if changed.has(id) { blocks.get(id) } else { before }
  }

  var step = Step { released: [], written: Map() }
  for id in changed {
    invariant every other: BlockId {
      is_done = changed.has(other) and not _rest.has(other)
      step.released.has(other) == (is_done and not blocks.has(other))
        and step.written.get(other) == if is_done { blocks.get(other) } else { none }
    }

    if blocks.get(id) is some(block) { step.written[id] = block } else { step.released.push(id) }
  }

  step
}

fn Catalog.next_frame(edit self, body: [u8]) -> List<u8> {
  stored = Frame { generation: @generation, body }.encode(@end)
  @end += stored.size
  stored
}

// Reads the checkpoint, and replays each whole step after it.
pub fn Catalog.recover(file: [u8]) -> Catalog {
  first = Frame.at(file, 0) else fail damage("the catalog's checkpoint fails its checksum")
  checkpoint = bytes.try_decode<Checkpoint>(first.body) else fail unreadable()
  var catalog = Catalog {
    ..Catalog(checkpoint.definition),
    grouping: checkpoint.grouping,
    is_regrouping: checkpoint.is_regrouping,
    generation: first.generation,
    end: first.stored_size(),
    has_journal: file.size > first.stored_size(),
  }

  catalog.restore(checkpoint.blocks)

  while catalog.step_at(file, catalog.end) is some(frame) {
    step = bytes.try_decode<Step>(frame.body) else fail unreadable()
    catalog.replay(step)
    catalog.last_released = step.released
    catalog.end += frame.stored_size()
  }

  // Each step is synced before the next is written, so a crash can only tear the last one.
  for position in catalog.end..file.size {
    if catalog.step_at(file, position) is not none {
      fail damage("a journaled step fails its checksum")
    }
  }

  catalog.note_buckets()
  catalog
}

spec fn Catalog.has_noted(self, bucket: Bucket) -> Bool {
  if bucket.span is :family(id) and @definition.columns.get(bucket.column) is some(column) {
    column.families.bucketed.has(id)
  }
}

// Has the columns keep each family that's a block's bucket, whatever list comes next.
fn Catalog.note_buckets(edit self) {
  claim every bucket: Bucket { identical(@family_of(bucket), (old self).family_of(bucket)) }
  claim every _, block in @map.blocks { block.combination.all(bucket => @has_noted(bucket)) }

  for _, block in @map.blocks {
    invariant every any_bucket: Bucket {
      identical(@family_of(any_bucket), (old self).family_of(any_bucket))
    }

    spec before = self
    for at, bucket in block.combination {
      invariant every any_bucket: Bucket {
        identical(@family_of(any_bucket), before.family_of(any_bucket))
          and if before.has_noted(any_bucket) { @has_noted(any_bucket) }
      }

      invariant block.combination[..at].all(noted => @has_noted(noted))

      if bucket.span is :family(id) { @definition.columns[bucket.column].families.note_bucket(id) }
    }
  }
}

// After a power cut, the end of the file may show the bytes of an earlier generation.
fn Catalog.step_at(self, file: [u8], position: Size) -> Frame? {
  from file

  frame = try Frame.at(file, position)
  if frame.generation == @generation { frame } else { none }
}

fn unreadable() -> Damage { damage("the catalog isn't one that this version can read") }

fn Catalog.replay(edit self, step: Step) {
  claim if succeeds {
    every id: BlockId {
      @map.blocks.get(id) == step.outcome(id, (old @map).blocks.get(id))
    }
  }

  changed = step.released + step.written.keys()
  for done, id in changed {
    invariant every other: BlockId {
      @map.blocks.get(other)
        == if changed[..done].has(other) { none } else { (old @map).blocks.get(other) }
    }

    _ = @map.remove(id)
  }

  @restore(step.written)
}

fn Catalog.restore(edit self, blocks: Map<BlockId, Block>) {
  claim if succeeds {
    every id: BlockId {
      @map.blocks.get(id) == (blocks.get(id) else (old @map).blocks.get(id))
    }
  }

  for id, block in blocks {
    if not @map.can_add(id, block) {
      fail damage("the catalog's entry for block {id} is impossible")
    }

    @map.add(id, block)
  }
}
