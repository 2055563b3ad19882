// Columns, and rows as they're stored. All of a table's rows have the same size, so the room that
// any grouping would take can be worked out exactly from counts of rows.
import time
import ./families { Families, no_families }
import ./problems { refusal }

// A text is stored after its size, which takes two bytes.
pub type TextRoom = Int where 1 <= it <= 65_535

pub type Kind = number | date | text(TextRoom)
pub data Column { name: Text, kind: Kind, families: Families = no_families }

// A date is held as its day number.
pub type Value = number(Int) | text([u8])

// Reads a declaration such as "line:number", "day:date" or "defect:text:16".
pub fn Column.parse(declaration: Str) -> Column {
  (name, kind_text) = declaration.cut(':')
  if not is_name(name) {
    fail refusal("{declaration}: a column's name is a letter, and then letters, digits and _")
  }

  kind = parse_kind(kind_text else "")
    else fail refusal("{declaration}: expected NAME:number, NAME:date or NAME:text:BYTES")
  Column { name, kind }
}

fn is_name(name: Str) -> Bool {
  first = name.get(0) else return false
  first.is_letter() and name.bytes.all(byte => byte.is_letter() or byte.is_digit() or byte == '_')
}

fn parse_kind(text: Str) -> Kind? {
  if text == "number" { return :number }
  if text == "date" { return :date }
  digits = try text.strip_prefix("text:")
  :text(try TextRoom.of(try digits.to_int()))
}

pub fn Kind.label(self) -> Text {
  match self {
    :number => "number"
    :date => "date"
    :text(room) => "text:{room}"
  }
}

pub fn Kind.stored_size(self) -> Size {
  match self {
    :number => 8
    :date => 4
    :text(room) => 2 + room
  }
}

// Reads a value of a number or date column.
pub fn Column.parse_number(self, text: Str) -> Int {
  if @kind is :date {
    date = time.Date.parse(text) else fail refusal("{@name} needs a date such as 2027-01-31")
    return date.day_number()
  }

  text.to_int() else fail refusal("{@name} needs a whole number that fits in 64 bits")
}

// Writes a value of a number or date column.
pub fn Column.format_number(self, number: Int) -> Text {
  if @kind is :date { "{time.Date.from_day_number(number)}" } else { "{number}" }
}

pub fn Column.has_room_for(self, text: Str) -> Bool { @kind is :text(room) and text.size <= room }

pub fn Column.require_room(self, text: Str) {
  if @kind is :text(room) and not @has_room_for(text) {
    fail refusal("{@name} has room for only {room.with_noun("byte", "bytes")}")
  }
}

// Adds the stored form of a cell to a row that's being built.
pub fn Column.encode(self, cell: Str, edit row: List<u8>) {
  match @kind {
    :number => row.put_le64(u64.wrap(@parse_number(cell)))
    :date => row.put_le32(u32.wrap(@parse_number(cell)))
    :text(room) => {
      @require_room(cell)
      row.put_le16(u16(cell.size))
      row.extend(cell)
      row.grow_by(room - cell.size, 0)
    }
  }
}

// Where a column's cell starts in a stored row.
pub spec fn cell_start(columns: [Column], at: Int) -> Int {
  columns.first_items(max(at, 0)).sum(column => column.kind.stored_size())
}

pub spec fn cell_of(stored: [u8], columns: [Column], at: Int) -> [u8] {
  stored.slice(cell_start(columns, at), cell_start(columns, at + 1)) else []
}

// A value for each column. Its texts are views of the stored row.
pub data Row { values: List<Value> }

// Reads a stored row, which `Column.encode` made.
pub fn Row.decode(stored: [u8], columns: [Column]) -> Row {
  var values = List<Value>(), at = 0
  values.reserve(columns.size)
  for column in columns {
    values.push(match column.kind {
      :number => :number(Int.wrap(stored.load_le64(at)))
      :date => :number(i32.wrap(stored.load_le32(at)))
      :text(_) => :text(stored[at + 2..at + 2 + Int(stored.load_le16(at))])
    })

    at += column.kind.stored_size()
  }

  Row { values }
}

pub fn Column.format(self, value: Value) -> Text {
  match value {
    :number(number) => @format_number(number)
    :text(bytes) => bytes.utf8() else panic("only UTF-8 is stored")
  }
}
