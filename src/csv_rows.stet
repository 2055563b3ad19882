// Rows as CSV, with a header that names the columns.
import csv
import io
import streams
import system
import ./columns { Column, Row }
import ./problems { Refusal, refusal }

pub program_only type Input = file(io.Reader) | held(Deque<List<u8>>)

// A file is read as it's needed. A pipe is read to its end at once, before the table is locked,
// since whoever fills it may be slow, or may be a query of the same table.
pub fn Input.open(path: Path?) -> Input {
  var reader = io.reader_or_stdin(path)
  if reader.size() is not none { return :file(reader) }

  var chunks = Deque<List<u8>>()
  while reader.next() is some(chunk) { chunks.push_back(chunk) }
  :held(chunks)
}

fn Input.next_chunk(edit self) -> List<u8>? {
  match edit self {
    :file(reader) => reader.next()
    :held(chunks) => chunks.pop_front()
  }
}

// Passes each row to `accept` in its stored form, and returns how many there were.
pub fn Input.each_row<E>(edit self, columns: [Column], accept: fn([u8]) fails E) -> Size {
  var lines = streams.LineReader.new(system.no_limit), parser = csv.named_line_reader(',')
  parser.max_row_bytes = system.no_limit
  var positions = List<Int>(), stored = List<u8>(), count: Size = 0, has_line = true
  while has_line {
    has_line = lines.next(() => @next_chunk()) catch streams.LineTooLong(_) {
      panic("lines have no limit")
    }

    parsed = if has_line { parser.add_line(lines.line_with_ending()) } else { parser.end() }
    if parsed is :invalid(kind) { fail refusal("line {parser.error_line()}: {kind.message()}") }
    if positions.is_empty() and not parser.names.is_empty() {
      positions = positions_in(parser.names, columns)
    }

    if parsed is :need_input { continue }
    stored.clear()
    for at, column in columns {
      column.encode(parser.row[positions[at]], edit stored) catch Refusal(reason) {
        fail refusal("line {parser.line}: {reason.message}")
      }
    }

    accept(stored)
    count += 1
  }

  count
}

// Returns where each of the table's columns is in the header, which may have them in any order.
fn positions_in(header: [Text], columns: [Column]) -> List<Int> {
  positions = columns.filter_map(column => header.find(column.name))
  if positions.size != columns.size or header.size != columns.size {
    names = columns.map(column => column.name).join(",")
    fail refusal("the first line has to name the table's columns, as in {names}")
  }

  positions
}

pub fn header_line(columns: [Column]) -> Text { line_of(columns.map(column => column.name)) }

pub fn row_line(row: Row, columns: [Column]) -> Text {
  line_of(List.filled_by(columns.size, at => columns[at].format(row.values[at])))
}

fn line_of(cells: [Text]) -> Text {
  var line = ""
  csv.add_exact_row(edit line, cells, ',', line_ending: :lf)
  line
}
