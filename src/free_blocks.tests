import ./block_map { Block }

fn free_beside(used: [BlockId]) -> FreeBlocks {
  var map = BlockMap([], 1)
  for id in used { map.add(id, Block { combination: [], rows: 1, checksum: 0 }) }
  FreeBlocks(map)
}

test "holes are claimed first, from the lowest" {
  var free = free_beside([3, 1])
  expect List.filled_by(4, _ => free.claim_lowest()) == [0, 2, 4, 5]
}

test "a released block isn't claimed until its release is saved" {
  var free = free_beside([0, 1])
  free.release(0)
  expect free.claim_lowest() == 2
  free.reuse_released()
  expect free.claim_lowest() == 0
}
