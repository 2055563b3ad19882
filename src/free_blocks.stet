// The blocks that a change may claim.
import ./block_map { BlockId, BlockMap }

// Every block from `end` on is free, and so is each of the `holes` below it. The saved catalog
// still points to a block that's `released`, so it mustn't be written until the change is saved.
pub type FreeBlocks { holes: Heap<BlockId>, end: Size, released: List<BlockId> = [] }
  claim every id in @holes.items() { id < @end }
  claim every id in @released { id < @end }
  // No block is listed twice, so none is handed out twice.
  claim every id: BlockId { @holes.items().count_of(id) + @released.count_of(id) <= 1 }

pub spec fn FreeBlocks.has(self, id: BlockId) -> Bool { id >= @end or @holes.items().has(id) }

pub spec fn FreeBlocks.holds_back(self, id: BlockId) -> Bool { @released.has(id) }

fn is_lower(a: BlockId, b: BlockId) -> Bool { a < b }

pub fn FreeBlocks.new(map: BlockMap) -> FreeBlocks {
  claim every id: BlockId {
    result.has(id) == not map.blocks.has(id) and not result.holds_back(id)
  }

  var holes = Heap<BlockId>()
  end = map.extent()
  for id in 0..end {
    invariant every other: BlockId {
      holes.items().count_of(other) == Int(other < id and not map.blocks.has(other))
    }

    if not map.blocks.has(id) { holes.push(id, is_lower) }
  }

  FreeBlocks { holes, end }
}

// Returns the lowest free block, which keeps the file short.
pub fn FreeBlocks.claim_lowest(edit self) -> BlockId {
  claim (old self).has(result) and not @holds_back(result)
  claim every id: BlockId { @has(id) == ((old self).has(id) and id != result) }
  claim every id: BlockId { @holds_back(id) == (old self).holds_back(id) }

  if @holes.pop(is_lower) is some(id) { return id }
  @end += 1
  @end - 1
}

pub fn FreeBlocks.release(edit self, id: BlockId) {
  proved require not @has(id) and not @holds_back(id)
  claim every other: BlockId { @has(other) == (old self).has(other) }
  claim every other: BlockId {
    @holds_back(other) == ((old self).holds_back(other) or other == id)
  }

  @released.push(id)
}

// Call this once the change that released the blocks is durable.
pub fn FreeBlocks.reuse_released(edit self) {
  claim every id: BlockId {
    @has(id) == ((old self).has(id) or (old self).holds_back(id)) and not @holds_back(id)
  }

  while @released.pop() is some(id) {
    invariant every other: BlockId {
      @holes.items().count_of(other) + @released.count_of(other)
        == (old @holes).items().count_of(other) + (old @released).count_of(other)
    }

    @holes.push(id, is_lower)
  }
}
