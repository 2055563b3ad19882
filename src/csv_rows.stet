// Rows and lists of families as CSV, with a header that names the columns.
import csv
import io
import streams
import system
import ./columns { Column, Row }
import ./families { FamilyList }
import ./problems { Refusal, refusal }

pub program_only type Input = file(io.Reader) | held(Deque<List<u8>>)

// A file is read as it's needed. A pipe is read to its end at once, before the table is locked,
// since whoever fills it may be slow, or may be a query of the same table.
pub fn Input.open(path: Path?) -> Input {
  var reader = io.reader_or_stdin(path)
  if reader.size() is not none { return :file(reader) }

  var chunks = Deque<List<u8>>()
  while reader.next() is some(chunk) { chunks.push_back(chunk) }
  :held(chunks)
}

fn Input.next_chunk(edit self) -> List<u8>? {
  match edit self {
    :file(reader) => reader.next()
    :held(chunks) => chunks.pop_front()
  }
}

// Passes each row to `accept` in its stored form, and returns how many there were.
pub fn Input.each_row<E>(edit self, columns: [Column], accept: fn([u8]) fails E) -> Size {
  var stored = List<u8>(), count: Size = 0
  _ = @each_record(
    columns.map(column => column.name),
    "the table's columns",
    (line, cells, positions) => {
      stored.clear()
      for at, column in columns {
        column.encode(cells[positions[at]], edit stored) catch Refusal(reason) {
          fail on_line(line, reason.message)
        }
      }

      accept(stored)
      count += 1
    },
  )

  count
}

const list_header: List<Text> = ["value", "family"]

pub fn Input.family_list(edit self, column: Column) -> FamilyList {
  var list: FamilyList = Map()
  has_header = @each_record(list_header, "the list's columns", (line, cells, positions) => {
    value = cells[positions[0]]
    family = cells[positions[1]]
    column.require_room(value) catch Refusal(reason) { fail on_line(line, reason.message) }
    if family.is_empty() { fail on_line(line, "a family needs a name") }
    if list.has(value) { fail on_line(line, "that value is listed twice") }
    list[value] = family
  })

  // A script's empty file mustn't put every text in `other`.
  if not has_header { fail wrong_header(list_header, "the list's columns") }
  list
}

// Passes `accept` each record's line number, its cells, and where each of the names is among them.
// Returns false if there wasn't even a header.
fn Input.each_record<E>(
  edit self,
  names: [Text],
  subject: Str,
  accept: fn(Int, [Text], [Int]) fails E,
) -> Bool {
  var lines = streams.LineReader.new(system.no_limit), parser = csv.named_line_reader(',')
  parser.max_row_bytes = system.no_limit
  var positions = List<Int>(), has_line = true
  while has_line {
    has_line = lines.next(() => @next_chunk()) catch streams.LineTooLong(_) {
      panic("lines have no limit")
    }

    parsed = if has_line { parser.add_line(lines.line_with_ending()) } else { parser.end() }
    if parsed is :invalid(kind) { fail on_line(parser.error_line(), "{kind.message()}") }
    if positions.is_empty() and not parser.names.is_empty() {
      positions = positions_in(parser.names, names) else fail wrong_header(names, subject)
    }

    if parsed is :row { accept(parser.line, parser.row, positions) }
  }

  not positions.is_empty()
}

// Returns where each of the names is in the header, which may have them in any order.
fn positions_in(header: [Text], names: [Text]) -> List<Int>? {
  positions = names.filter_map(name => header.find(name))
  if positions.size == names.size and header.size == names.size { positions } else { none }
}

fn wrong_header(names: [Text], subject: Str) -> Refusal {
  refusal("the first line has to name {subject}, as in {names.join(",")}")
}

fn on_line(line: Int, fault: Str) -> Refusal { refusal("line {line}: {fault}") }

pub fn header_line(columns: [Column]) -> Text { line_of(columns.map(column => column.name)) }

pub fn row_line(row: Row, columns: [Column]) -> Text {
  line_of(List.filled_by(columns.size, at => columns[at].format(row.values[at])))
}

pub fn list_lines(list: FamilyList) -> Text {
  line_of(list_header) + list.keys().sorted().map(value => line_of([value, list[value]])).join("")
}

fn line_of(cells: [Text]) -> Text {
  var line = ""
  csv.add_exact_row(edit line, cells, ',', line_ending: :lf)
  line
}
