fn against_25(slots: Size, rows: Size) -> (Text, Bool) {
  room = Room { slots, rows }
  (room.waste_label(), room.meets(25))
}

test against_25 {
  0, 0               => ("0.0%", true)
  4, 4               => ("0.0%", true)
  4, 3               => ("25.0%", true)
  1_000_000, 749_999 => ("25.1%", false)
  3, 1               => ("66.7%", false)
}
