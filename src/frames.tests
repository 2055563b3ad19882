test "a frame reads back only where it was put" (generation: u64, body: List<u8>) {
  frame = Frame { generation, body }
  expect Frame.at(concat(["abc", frame.encode(3), "def"]), 3) == frame
  expect Frame.at(frame.encode(3), 0) is none
}

test "a frame that's cut short, or has any byte changed, isn't read" {
  whole = Frame { generation: 7, body: "record".bytes }.encode(0)
  for at in 0..whole.size {
    expect Frame.at(whole[..at], 0) is none
    var changed = copy whole
    changed[at] ^= 1
    expect Frame.at(changed, 0) is none
  }
}
