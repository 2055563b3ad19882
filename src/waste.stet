// Waste is the share of the claimed blocks' slots that hold no row.
import ./block_map { BlockMap }
import ./definition { Percent }

pub data Room { slots: Size, rows: Size } where rows <= slots

pub fn Room.of_blocks(map: BlockMap) -> Room {
  Room { slots: map.blocks.size * map.rows_per_block, rows: map.row_count }
}

// Room with no slots wastes nothing.
pub fn Room.meets(self, limit: Percent) -> Bool { (@slots - @rows) * 100 <= limit * @slots }

// Returns the waste in tenths of a percent.
fn Room.waste_tenths(self) -> Int {
  // It's rounded up, so the waste that's shown is over the limit just when the real waste is.
  claim every limit: Percent { (result <= limit * 10) == @meets(limit) }

  if @slots == 0 { return 0 }
  ((@slots - @rows) * 1000).ceil_div(@slots)
}

pub fn Room.waste_label(self) -> Text { "{@waste_tenths() / 10}.{@waste_tenths() % 10}%" }
