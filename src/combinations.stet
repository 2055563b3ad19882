// A combination is one bucket for each of a table's attributes. A block keeps the buckets
// themselves, and not the grouping that they came from, so blocks of several groupings can live
// side by side, and a query needn't know that a regrouping is under way.
import shlex
import ./columns { Column, Row }
import ./definition { Definition, Grouping }
import ./spans { Span }

pub data Bucket { column: Size, span: Span }
pub type Combination = List<Bucket>

pub fn belongs(row: Row, combination: [Bucket], columns: [Column]) -> Bool {
  combination.all(bucket => {
    columns.get(bucket.column) is some(column)
      and bucket.span.has_column(row, bucket.column, column.families)
  })
}

pub fn combination_of(row: Row, definition: Definition, grouping: Grouping) -> Combination {
  claim belongs(row, result, definition.columns)
  claim result.size == definition.attributes.size
  claim every at, bucket in result { bucket.column == definition.attributes[at].column }

  var combination = List<Bucket>()
  for at, attribute in definition.attributes {
    families = definition.columns[attribute.column].families
    span = attribute.grains[grouping[at]].bucket_of(row.values[attribute.column], families)
    combination.push(Bucket { column: attribute.column, span })
  }

  combination
}

// Returns the combination that the grouping gives to a value of each of these buckets.
pub fn regrouped(buckets: [Bucket], definition: Definition, grouping: Grouping) -> Combination {
  List.filled_by(buckets.size, at => {
    grain = definition.attributes[at].grains[grouping[at]]
    families = definition.columns[buckets[at].column].families
    Bucket { ..buckets[at], span: grain.bucket_of(buckets[at].span.example(families), families) }
  })
}

// Returns the terms that name the combination, as they'd be typed in a shell, such as
// "line=3 day=2027-01-04..2027-01-10 defect='deep dent'".
pub fn combination_label(combination: [Bucket], columns: [Column]) -> Text {
  combination.map(bucket => term_for(bucket.span, columns[bucket.column])).join(" ")
}

fn term_for(span: Span, column: Column) -> Text {
  subject = if span is :family(_) { "{column.name}.bucket" } else { column.name }
  value = span.label(column)
  if not value.chars.any(char => char.is_unsafe_to_print()) {
    return "{subject}={shlex.quote(value)}"
  }

  // A shell would cut the text short at a NUL, and so name another. With a colon, it's refused.
  sign = if value.has(0) { ":" } else { "=" }
  "{subject}{sign}$'{value.bytes.map(escaped).join("")}'"
}

fn escaped(byte: u8) -> Text {
  if byte.is_letter() or byte.is_digit() { "{Char(byte)}" } else { "\\x{byte.hex(2)}" }
}
