import time
import ./problems { Refusal }

expect Column.parse("line:number") == Column { name: "line", kind: :number }
expect Column.parse("day:date") == Column { name: "day", kind: :date }
expect Column.parse("defect_2:text:16") == Column { name: "defect_2", kind: :text(16) }

test "a bad declaration is refused" {
  declaration = each("", "a", ":date", "1a:date", "a=b:date", "a:text", "a:text:0", "a:text:65536")
  expect Column.parse(declaration) fails Refusal { .. }
}

fn stored_and_read(cells: [Text]) -> List<Text> {
  columns = ["note:text:6", "line:number", "day:date"].map(text => Column.parse(text))
  var stored = List<u8>()
  for at, cell in cells { columns[at].encode(cell, edit stored) }
  expect stored.size == 20
  row = Row.decode(stored, columns)
  List.filled_by(cells.size, at => columns[at].format(row.values[at]))
}

test "a row reads back as it was written" (note: Text, line: Int, day: time.Date) {
  cells: List<Text> = [note.first_bytes(6), "{line}", "{day}"]
  expect stored_and_read(cells) == cells
}

test "the ends of each range read back" {
  cells: List<Text> = [
    each("", "ééé"),
    each("-9223372036854775808", "9223372036854775807"),
    each("0000-01-01", "9999-12-31"),
  ]
  expect stored_and_read(cells) == cells
}

test "a cell that doesn't fit its column is refused" {
  expect stored_and_read(["éééa", "1", "2027-01-01"]) fails Refusal { .. }
  expect stored_and_read(["", "9223372036854775808", "2027-01-01"]) fails Refusal { .. }
  expect stored_and_read(["", "1", "2027-02-29"]) fails Refusal { .. }
}
