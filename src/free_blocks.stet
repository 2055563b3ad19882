// The blocks that a change may claim.
import ./block_map { BlockId, BlockMap }

// Every block from `end` on is free, and so is each of the `holes` below it. The saved catalog
// still points to a block that's `released`, so it mustn't be written until the change is saved.
pub type FreeBlocks { holes: Heap<BlockId>, end: Size, released: List<BlockId> = [] }

fn is_lower(a: BlockId, b: BlockId) -> Bool { a < b }

pub fn FreeBlocks.new(map: BlockMap) -> FreeBlocks {
  var free = FreeBlocks { holes: Heap(), end: map.extent() }
  for id in 0..free.end {
    if not map.blocks.has(id) { free.holes.push(id, is_lower) }
  }

  free
}

// Returns the lowest free block, which keeps the file short.
pub fn FreeBlocks.claim_lowest(edit self) -> BlockId {
  if @holes.pop(is_lower) is some(id) { return id }
  @end += 1
  @end - 1
}

pub fn FreeBlocks.release(edit self, id: BlockId) { @released.push(id) }

// Call this once the change that released the blocks is durable.
pub fn FreeBlocks.reuse_released(edit self) {
  while @released.pop() is some(id) { @holes.push(id, is_lower) }
}
