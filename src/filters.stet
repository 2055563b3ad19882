// Which rows a query or a deletion is about, and what that means for a whole block.
import ./columns { Column, Row }
import ./combinations { Bucket, belongs }
import ./definition { Definition }
import ./problems { refusal }
import ./spans { Span }

// A row meets a condition if its value is in any of the choices.
pub data Condition { column: Size, choices: List<Span> }

// A row matches a filter if it meets all of the conditions.
pub data Filter { conditions: List<Condition> = [] }

// Reads terms such as "defect=dent", "line=1..4" and "day=..2027-01-31". Terms about the same
// column are choices of one condition.
pub fn Filter.parse(terms: [Text], definition: Definition) -> Filter {
  var choices = Map<Size, List<Span>>()
  for term in terms {
    (name, some(wanted)) = term.cut('=') else fail refusal("{term}: expected NAME=VALUE")
    column = definition.column_named(name)
    choices.get_or_insert(column, []).push(parse_span(wanted, definition.columns[column]))
  }

  Filter { conditions: choices.map((column, spans) => Condition { column, choices: spans }) }
}

fn parse_span(text: Str, column: Column) -> Span {
  if column.kind is :text(_) { return :text(text) }

  (from, some(to)) = text.cut_text("..") else {
    number = column.parse_number(text)
    return :range(number, number)
  }

  // A script's empty variables mustn't turn a deletion of some days into one of them all.
  if from.is_empty() and to.is_empty() { fail refusal("the range of {column.name} has no ends") }
  low = if from.is_empty() { Int.min_value() } else { column.parse_number(from) }
  high = if to.is_empty() { Int.max_value() } else { column.parse_number(to) }
  if low > high {
    fail refusal("the range of {column.name} ends before it starts")
  }

  :range(low, high)
}

pub fn Condition.overlaps(self, span: Span) -> Bool {
  @choices.any(choice => choice.overlaps(span))
}

pub fn Filter.matches(self, row: Row) -> Bool {
  @conditions.all(
    condition => condition.choices.any(span => span.has_column(row, condition.column))
  )
}

pub fn Condition.allows(self, combination: [Bucket]) -> Bool {
  combination.all(bucket => bucket.column != @column or @overlaps(bucket.span))
}

// Returns true if the combination leaves room for a row that matches.
pub fn Filter.may_match(self, combination: [Bucket]) -> Bool {
  @conditions.all(condition => condition.allows(combination))
}

// Returns true if the combination alone shows that all of its rows match.
pub fn Filter.covers(self, combination: [Bucket]) -> Bool {
  @conditions.all(condition => combination.any(bucket => {
    bucket.column == condition.column and condition.choices.any(span => span.covers(bucket.span))
  }))
}

// Skipping a block hides no row that matches.
pub proof fn skipped_rows_never_match(filter: Filter, combination: [Bucket], row: Row) {
  claim if belongs(row, combination) and filter.matches(row) { filter.may_match(combination) }
}

// Counting or dropping a block unread takes in no row that doesn't match.
pub proof fn covered_rows_all_match(filter: Filter, combination: [Bucket], row: Row) {
  claim if belongs(row, combination) and filter.covers(combination) { filter.matches(row) }
}
