// A span is a set of one column's values. It describes both what a block may hold and what a query
// asks for, so comparing two spans says whether a block has to be read.
import ./columns { Column, Row, Value }
import ./families { Families, FamilyId }

// A range includes both of its ends. A family's texts are found in its column's `Families`.
pub type Span = range(low: Int, high: Int) | text(Text) | family(FamilyId)

// A family of one text has the same span as that text, so that equal sets have equal spans.
pub fn Span.of_family(id: FamilyId, families: Families) -> Span {
  claim every text: List<u8> {
    result.has(:text(text), families) == families.by_id[id].has(text)
  }

  family = families.by_id[id]
  if not family.is_other() and family.listed.size == 1 {
    :text(family.example)
  } else {
    :family(id)
  }
}

pub fn Span.has(self, value: Value, families: Families) -> Bool {
  match self {
    :range(low, high) => value is :number(number) and low <= number <= high
    :text(text) => value is :text(bytes) and bytes == text.bytes
    :family(id) =>
      value is :text(bytes) and families.by_id.get(id) is some(family) and family.has(bytes)
  }
}

pub fn Span.has_column(self, row: Row, column: Size, families: Families) -> Bool {
  row.values.get(column) is some(value) and @has(value, families)
}

pub fn Span.overlaps(self, other: Span, families: Families) -> Bool {
  match (self, other) {
    (:range(low, high), :range(from, to)) => max(low, from) <= min(high, to)
    (:text(text), _) => other.has(:text(text.bytes), families)
    (_, :text(text)) => @has(:text(text.bytes), families)
    (:family(first), :family(second)) => families.by_id.get(first) is some(a)
      and families.by_id.get(second) is some(b)
      and a.overlaps(b)
    else => false
  }
}

// A family only counts as covering itself and single texts.
pub fn Span.covers(self, other: Span, families: Families) -> Bool {
  match other {
    :range(from, to) => self is :range(low, high) and low <= from and to <= high
    :text(text) => @has(:text(text.bytes), families)
    :family(_) => self == other
  }
}

// Of two spans of texts, the first has to lie within the second.
pub fn Span.intersection(self, other: Span, families: Families) -> Span {
  require @overlaps(other, families)

  (:range(low, high), :range(from, to)) = (self, other) else return self
  :range(max(low, from), min(high, to))
}

// Returns one of the span's values, which for a range is the lowest.
pub fn Span.example(self, families: Families) -> Value {
  match self {
    :range(low, _) => :number(low)
    :text(text) => :text(text.bytes)
    :family(id) => :text(families.by_id[id].example.bytes)
  }
}

pub fn Span.label(self, column: Column) -> Text {
  match self {
    :range(low, high) if low == high => column.format_number(low)
    :range(low, high) => "{column.format_number(low)}..{column.format_number(high)}"
    :text(text) => text
    :family(id) => column.families.bucket_label(id)
  }
}
