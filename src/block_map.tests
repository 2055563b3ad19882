import ./combinations { Bucket }

fn sample_block(line: Int, defect: Str, rows: Size) -> Block {
  combination = [
    Bucket { column: 2, span: :range(line, line) },
    Bucket { column: 0, span: :text(defect) },
  ]
  Block { combination, rows, checksum: 0 }
}

fn sample_map() -> BlockMap {
  var map = BlockMap([2, 0], 4)
  map.add(0, sample_block(1, "dent", 4))
  map.add(1, sample_block(1, "dent", 2))
  map.add(5, sample_block(1, "chip", 1))
  map
}

test "each index points to the blocks of each bucket" {
  map = sample_map()
  expect map.indexes[0].entries.get(:range(1, 1)) == Set.of<BlockId>([0, 1, 5])
  expect map.indexes[1].entries.get(:text("dent")) == Set.of<BlockId>([0, 1])
  expect map.unfilled.get(sample_block(1, "dent", 1).combination) == 1
  expect map.ids() == [0, 1, 5] and map.row_count == 7
}

test "a bucket leaves its index with its last block" {
  var map = sample_map()
  expect map.remove(5) == sample_block(1, "chip", 1)
  expect map.remove(5) is none
  expect map.indexes[1].entries.keys() == [:text("dent")]
  expect map.unfilled.size == 1
}

test "a block that would break the map's rules can't be added" {
  map = sample_map()
  expect map.can_add(2, sample_block(1, "dent", 4))
  expect not map.can_add(0, sample_block(2, "dent", 4))
  expect not map.can_add(2, sample_block(1, "dent", 3))
  expect not map.can_add(2, sample_block(2, "dent", each(0, 5)))
  expect not map.can_add(2, Block { combination: [], rows: 1, checksum: 0 })
}

test "the indexes' answers are intersected" {
  line_1 = Condition(2, [:range(0, 1)])
  chip = Condition(0, [:text("chip")])
  unindexed = Condition(1, [:range(7, 7)])
  expect sample_map().find(Filter { conditions: [line_1, unindexed] }) == [0, 1, 5]
  expect sample_map().find(Filter { conditions: [line_1, chip] }) == [5]
}
