// A span is a set of one column's values. It describes both what a block may hold and what a query
// asks for, so comparing two spans says whether a block has to be read.
import ./columns { Column, Row, Value }

// A range includes both of its ends.
pub type Span = range(low: Int, high: Int) | text(Text)

pub fn Span.has(self, value: Value) -> Bool {
  match self {
    :range(low, high) => value is :number(number) and low <= number <= high
    :text(text) => value is :text(bytes) and bytes == text.bytes
  }
}

pub fn Span.has_column(self, row: Row, column: Size) -> Bool {
  row.values.get(column) is some(value) and @has(value)
}

pub fn Span.overlaps(self, other: Span) -> Bool {
  match self {
    :range(low, high) => other is :range(from, to) and max(low, from) <= min(high, to)
    :text(text) => other is :text(other_text) and text == other_text
  }
}

pub fn Span.covers(self, other: Span) -> Bool {
  match self {
    :range(low, high) => other is :range(from, to) and low <= from and to <= high
    :text(text) => other is :text(other_text) and text == other_text
  }
}

pub fn Span.intersection(self, other: Span) -> Span {
  require @overlaps(other)

  (:range(low, high), :range(from, to)) = (self, other) else return self
  :range(max(low, from), min(high, to))
}

pub fn Span.lowest(self) -> Value {
  match self {
    :range(low, _) => :number(low)
    :text(text) => :text(text.bytes)
  }
}

pub fn Span.label(self, column: Column) -> Text {
  match self {
    :range(low, high) if low == high => column.format_number(low)
    :range(low, high) => "{column.format_number(low)}..{column.format_number(high)}"
    :text(text) => text
  }
}
