import ./combinations { Bucket }
import ./problems { Damage }

fn line_block(line: Int, rows: Size) -> Block {
  Block { combination: [Bucket { column: 0, span: :range(line, line) }], rows, checksum: 0 }
}

// A file with a checkpoint and two steps, and the catalog as it was after each of the three.
data History { file: List<u8>, states: List<Catalog> }

fn history() -> History {
  var catalog = Catalog(Definition.parse(["line:number"], ["line"], 32, 1, 25))
  catalog.map.add(0, line_block(1, 1))
  var file = catalog.next_checkpoint(), states: List<Catalog> = [catalog]

  _ = catalog.map.remove(0)
  catalog.map.add(1, line_block(2, 1))
  file += catalog.next_step(Set.of<BlockId>([0, 1]))
  states.push(catalog)

  _ = catalog.map.remove(1)
  catalog.map.add(1, line_block(2, 4))
  catalog.map.add(0, line_block(2, 2))
  file += catalog.next_step(Set.of<BlockId>([0, 1]))
  states.push(catalog)
  History { file, states }
}

test "wherever the journal is cut, the blocks and indexes are those of its last whole step" {
  History { file, states } = history()
  for size in states[0].end..=file.size {
    expected = states.last_where(state => state.end <= size) else panic("there's a checkpoint")
    expect Catalog.recover(file[..size])
      == Catalog { ..expected, has_journal: size > states[0].end }
  }
}

test "damage before the last step is reported, and isn't taken for a torn end" {
  History { file, states } = history()
  for at in 0..states[1].end {
    var damaged = copy file
    damaged[at] ^= 1
    expect Catalog.recover(damaged) fails Damage { .. }
  }
}

test "an earlier generation's steps aren't replayed" {
  History { file, states } = history()
  var catalog = copy states[0]
  checkpoint = catalog.next_checkpoint()
  expect Catalog.recover(checkpoint + file[checkpoint.size..]).map == states[0].map
}

test "a record that passes its checksum but makes no sense is reported" {
  History { file, states } = history()
  var catalog = copy states[2]
  second_unfilled = Step { released: [], written: Map.of_pairs([(BlockId(2), line_block(2, 1))]) }
  (body, message) = each(
    (bytes.encode(second_unfilled), "the catalog's entry for block 2 is impossible"),
    (List.filled(3, u8(255)), "the catalog isn't one that this version can read"),
  )
  expect Catalog.recover(file + catalog.next_frame(body)) fails Damage { message: found }
    and found == message
}

expect Catalog.recover(Frame { generation: 1, body: [255] }.encode(0)) fails Damage {
  message: "the catalog isn't one that this version can read",
}
