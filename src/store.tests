// These tests drive a Writer directly, to reach what no command can.
import sim
import system { FakeDisk }
import tasks

with Fs, Disk, FileInfo, FileControl = FakeDisk.new()

// The table is grouped by line, and a block has room for three rows.
fn create_table() {
  create("t", Definition.parse(["line:number", "panel:number"], ["line:1,2"], 16, 3, 25))
}

fn stored_row(line: u8, panel: u8) -> List<u8> {
  concat([u64(line).le_bytes(), u64(panel).le_bytes()])
}

fn insert(rows: [List<u8>]) {
  var writer = Writer.open("t")
  for row in rows { writer.add_row(row) }
  writer.commit(rows_gained: rows.size)
}

fn saved_rows() -> List<List<u8>> {
  store = Store.open_to_read("t")
  var rows = List<List<u8>>()
  for id in store.catalog.map.ids() {
    contents = store.read_block(id)
    for row in contents.rows() { rows.push(row) }
  }

  rows.sorted()
}

test "a change that would lose or repeat a row isn't saved" {
  sim.allow_panics(1)
  rows = [stored_row(1, 1), stored_row(1, 2)]
  create_table()
  insert(rows)

  copies = each(1, 3)
  is_step = each(true, false)
  expect tasks.isolated(() => {
    var writer = Writer.open("t")
    _ = writer.drop_block(0)
    for _ in 0..copies { writer.add_row(rows[0]) }
    if is_step { writer.commit_step() } else { writer.commit(rows_gained: 0) }
  }) fails tasks.StopReport { .. }

  expect saved_rows() == rows
}
