// These tests drive a Writer directly, to reach what no command can.
import sim
import system { FakeDisk }
import tasks
import ./assignments { Assignments }
import ./correction
import ./deletion
import ./filters { Filter }
import ./regrouping

with Fs, Disk, FileInfo, FileControl = FakeDisk.new()

// The table is grouped by line, and a block has room for three rows.
fn create_table() {
  create("t", Definition.parse(["line:number", "panel:number"], ["line:1,2"], 16, 3, 25))
}

fn stored_row(line: u8, panel: u8) -> List<u8> {
  concat([u64(line).le_bytes(), u64(panel).le_bytes()])
}

fn insert(rows: [List<u8>]) {
  var writer = Writer.open("t")
  for row in rows { writer.add_row(row) }
  writer.commit(rows_gained: rows.size)
}

fn saved_rows() -> List<List<u8>> {
  store = Store.open_to_read("t")
  var rows = List<List<u8>>()
  for id in store.catalog.map.ids() {
    contents = store.read_block(id)
    for row in contents.rows() { rows.push(row) }
  }

  rows.sorted()
}

test "a change that would lose or repeat a row isn't saved" {
  sim.allow_panics(1)
  rows = [stored_row(1, 1), stored_row(1, 2)]
  create_table()
  insert(rows)

  copies = each(1, 3)
  is_step = each(true, false)
  expect tasks.isolated(() => {
    var writer = Writer.open("t")
    _ = writer.drop_block(0)
    for _ in 0..copies { writer.add_row(rows[0]) }
    if is_step { writer.commit_step() } else { writer.commit(rows_gained: 0) }
  }) fails tasks.StopReport { .. }

  expect saved_rows() == rows
}

// The panels in each block, after some rows are added together to a table that has panel 0 of
// line 1.
fn blocks_after_adding(lines: [u8]) -> Text {
  create_table()
  insert([stored_row(1, 0)])

  {
    var writer = Writer.open("t")
    writer.add_together(List.filled_by(lines.size, at => stored_row(lines[at], u8(at + 1))))
    writer.commit(rows_gained: lines.size)
  }

  store = Store.open_to_read("t")
  store.catalog.map.ids()
    .map(id => {
      contents = store.read_block(id)
      contents.rows().map(row => "{row[8]}").join("")
    })
    .join(" ")
}

test "rows that are added together keep a block to themselves, if the table may have it" {
  (lines, blocks): (List<u8>, Str) = each(
    ([1, 1, 1], "0 123"),
    ([2, 2], "0 12"),
    ([1, 1], "012"),  // Line 1 can't have two blocks with room.
    ([2, 1, 2], "02 13"),
    ([], "0"),
  )
  expect blocks_after_adding(lines) == blocks
}

type Line = u8 where it <= 2
type Panel = u8 where it <= 3
type Rows = List<(Line, Panel)> where it.size <= 20
type BatchRows = Int where 1 <= it <= 4

// A command only fills a batch with 32 MiB of rows. It then writes to blocks that it has yet to
// read.
fn writer_with_batches_of(rows: BatchRows) -> Writer {
  var writer = Writer.open("t")
  writer.batch_size = rows * 16
  writer
}

test "changes that are written in many batches keep the right rows" (
  first: Rows,
  second: Rows,
  batch: BatchRows,
  doomed: Panel,
) {
  create_table()
  insert(first.map(((line, panel)) => stored_row(line, panel)))

  // The second lot goes by a new grouping, as do the rows that the deletion keeps.
  {
    var writer = writer_with_batches_of(batch)
    writer.start_regrouping([1])
    for (line, panel) in second { writer.add_row(stored_row(line, panel)) }
    writer.commit(rows_gained: second.size)

    filter = Filter.parse(["panel={doomed}"], writer.store.catalog.definition)
    expect deletion.delete(edit writer, filter).rows
      == (first + second).count(row => row.1 == doomed)
  }

  kept =
    (first + second).filter(row => row.1 != doomed).map(row => stored_row(row.0, row.1)).sorted()
  expect saved_rows() == kept

  {
    var writer = writer_with_batches_of(batch)
    _ = regrouping.carry_on(edit writer, 3, none)
  }

  expect saved_rows() == kept
}

test "a correction that's written in many batches counts and corrects each row once" (
  rows: Rows,
  batch: BatchRows,
  mistyped: Panel,
  line: Line,
  is_regrouping: Bool,
) {
  create_table()
  insert(rows.map(row => stored_row(row.0, row.1)))

  // The rows still match once they've moved, perhaps to a block that has yet to be rewritten.
  {
    var writer = writer_with_batches_of(batch)
    if is_regrouping { writer.start_regrouping([1]) }
    filter = Filter.parse(["panel={mistyped}"], writer.store.catalog.definition)
    assignments = Assignments.parse(["line={line}"], writer.store.catalog.definition)
    expect correction.correct(edit writer, filter, assignments)
      == rows.count(row => row.1 == mistyped)
  }

  expect saved_rows()
    == rows.map(row => stored_row(if row.1 == mistyped { line } else { row.0 }, row.1)).sorted()
}

test "a change that has written some batches and isn't committed changes nothing" (
  rows: Rows,
  batch: BatchRows,
) {
  create_table()
  insert(rows.map(((line, panel)) => stored_row(line, panel)))
  before = saved_rows()

  {
    var writer = writer_with_batches_of(batch)
    for id in writer.store.catalog.map.ids() {
      contents = writer.store.read_block(id)
      writer.take_block(contents)
      for _ in 0..2 { writer.add_row(stored_row(0, 9)) }
    }
  }

  expect saved_rows() == before
}
