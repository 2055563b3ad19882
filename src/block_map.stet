// Which blocks are in use, what each one holds, and the indexes that point to them.
import ./combinations { Combination }
import ./filters { Condition, Filter }
import ./spans { Span }

// A block's position in the file of pages.
pub type BlockId = Size

// `checksum` covers the bytes of the block's rows, which fill its slots from the first.
pub data Block { combination: Combination, rows: Size, checksum: u32 }

// One attribute's index, which has an entry for each block and none for a row.
pub type Index { pub readonly column: Size, pub readonly entries: Map<Span, Set<BlockId>> = Map() }

pub fn Index.lists(self, span: Span, id: BlockId) -> Bool {
  @entries.get(span) is some(ids) and ids.has(id)
}

fn Index.add(edit self, span: Span, id: BlockId) {
  claim @column == old @column
  claim every other_span: Span, other: BlockId {
    @lists(other_span, other)
      == ((old self).lists(other_span, other) or (other_span == span and other == id))
  }

  @entries.get_or_insert(span, Set()).add(id)
}

fn Index.remove(edit self, span: Span, id: BlockId) {
  claim @column == old @column
  claim every other_span: Span, other: BlockId {
    @lists(other_span, other)
      == ((old self).lists(other_span, other) and not (other_span == span and other == id))
  }

  edit ids = @entries.get(span) else return
  ids.swap_remove(id)
  if ids.is_empty() { _ = @entries.swap_remove(span) }
}

// Returns the blocks whose buckets overlap the condition.
fn Index.lookup(self, condition: Condition) -> Set<BlockId> {
  claim every id: BlockId {
    result.has(id) == any span, ids in @entries { condition.overlaps(span) and ids.has(id) }
  }

  var found = Set<BlockId>()
  for span, ids in @entries {
    if condition.overlaps(span) { found.add_all(ids) }
  }

  found
}

spec fn has_bucket(block: Block, at: Int, column: Size, span: Span) -> Bool {
  block.combination.get(at) is some(bucket) and bucket.column == column and bucket.span == span
}

// Says that the index of the attribute at position `at` lists each block under its own bucket, and
// lists nothing else.
spec fn agrees(index: Index, at: Int, blocks: Map<BlockId, Block>) -> Bool {
  every span: Span, id: BlockId {
    index.lists(span, id)
      == (blocks.get(id) is some(block) and has_bucket(block, at, index.column, span))
  }
}

// Says that a block has one bucket for each index.
fn Block.suits(self, indexes: [Index]) -> Bool {
  @combination.size == indexes.size
    and every at, index in indexes { @combination[at].column == index.column }
}

// `unfilled` indexes whole combinations, and gives the block where the next row of each one goes.
pub type BlockMap {
  pub readonly rows_per_block: Size,
  pub readonly blocks: Map<BlockId, Block>,
  pub readonly indexes: List<Index>,
  pub readonly unfilled: Map<Combination, BlockId>,
  pub readonly row_count: Size = 0,
}
  claim @row_count == @blocks.values().sum(block => block.rows)
  claim every _, block in @blocks { block.suits(@indexes) }
  claim every at, index in @indexes { agrees(index, at, @blocks) }
  // An empty block is never kept.
  claim every _, block in @blocks { 1 <= block.rows <= @rows_per_block }
  // So all of a combination's blocks are full, apart from one at most.
  claim every id, block in @blocks {
    if block.rows < @rows_per_block { @unfilled.get(block.combination) == id }
  }
  claim every combination, id in @unfilled {
    @blocks.get(id) is some(block)
      and block.combination == combination
      and block.rows < @rows_per_block
  }

// `columns` are the attributes' columns.
pub fn BlockMap.new(columns: [Size], rows_per_block: Size) -> BlockMap {
  indexes = columns.map(column => Index { column })
  BlockMap { rows_per_block, blocks: Map(), indexes, unfilled: Map() }
}

// While a combination has a block with room, it can only start a full one.
pub fn BlockMap.can_start(self, combination: Combination, rows: Size) -> Bool {
  1 <= rows <= @rows_per_block and (rows == @rows_per_block or not @unfilled.has(combination))
}

// A block can't be claimed twice.
pub fn BlockMap.can_add(self, id: BlockId, block: Block) -> Bool {
  not @blocks.has(id) and @can_start(block.combination, block.rows) and block.suits(@indexes)
}

pub fn BlockMap.add(edit self, id: BlockId, take block: Block) {
  require @can_add(id, block)
  claim @blocks.get(id) == old block
  claim every other: BlockId {
    other == id or @blocks.get(other) == (old @blocks).get(other)
  }

  for at, edit index in @indexes { index.add(block.combination[at].span, id) }
  if block.rows < @rows_per_block { @unfilled[block.combination] = id }
  @row_count += block.rows
  @blocks[id] = block
}

pub fn BlockMap.remove(edit self, id: BlockId) -> Block? {
  claim result == (old @blocks).get(id) and not @blocks.has(id)
  claim every other: BlockId {
    other == id or @blocks.get(other) == (old @blocks).get(other)
  }

  block = try @blocks.swap_remove(id)
  for at, edit index in @indexes { index.remove(block.combination[at].span, id) }
  if block.rows < @rows_per_block { _ = @unfilled.swap_remove(block.combination) }
  @row_count -= block.rows
  block
}

// Returns the blocks that may hold a matching row, in the order of the file.
pub fn BlockMap.find(self, filter: Filter) -> List<BlockId> {
  claim every id: BlockId {
    result.has(id) == (@blocks.get(id) is some(block) and filter.may_match(block.combination))
  }

  claim every at in 1..result.size { result[at - 1] < result[at] }

  var found = Set.of(@blocks.keys())
  for done, condition in filter.conditions {
    invariant every id: BlockId {
      found.has(id)
        == (@blocks.get(id) is some(block)
          and filter.conditions[..done].all(met => met.allows(block.combination)))
    }

    @narrow(edit found, condition)
  }

  found.keys().sorted()
}

// Keeps the blocks that the index of the condition's column points to, if it has an index.
fn BlockMap.narrow(self, edit found: Set<BlockId>, condition: Condition) {
  claim every id, block in @blocks {
    found.has(id) == ((old found).has(id) and condition.allows(block.combination))
  }

  claim every id in found { (old found).has(id) }

  for done, index in @indexes {
    invariant every id in found { (old found).has(id) }
    invariant every id, block in @blocks {
      found.has(id) == ((old found).has(id) and condition.allows(block.combination[..done]))
    }

    if index.column == condition.column { found.retain_all(index.lookup(condition)) }
  }
}

pub spec fn BlockMap.rows_in(self, ids: [BlockId]) -> Int {
  ids.sum(id => @blocks.get(id)?.rows else 0)
}

pub fn BlockMap.ids(self) -> List<BlockId> {
  claim is_permutation(result, @blocks.keys()) and @rows_in(result) == @row_count

  @blocks.keys().sorted()
}

// How many blocks the file needs room for, which is one more than the highest in use.
pub fn BlockMap.extent(self) -> Size {
  claim every id, _ in @blocks { id < result }

  var extent: Size = 0
  for id, _ in @blocks { extent = max(extent, id + 1) }
  extent
}
