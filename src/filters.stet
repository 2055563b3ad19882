// Which rows a query, a deletion or a correction is about, and what that means for a whole block.
import ./columns { Column, Row, Value }
import ./combinations { Bucket, belongs }
import ./definition { Definition }
import ./families { Families, FamilyId, no_families }
import ./problems { refusal }
import ./spans { Span }

// A row meets a condition if its value is in any of the choices. `families` are the column's, and
// `is_covered` says which of them the choices name in full, since that's too slow to ask per block.
pub type Condition {
  pub readonly column: Size,
  pub readonly choices: List<Span>,
  pub readonly families: Families,
  is_covered: Map<FamilyId, Bool>,
}
  // The choices are in order, so that one pass can tell whether they leave a gap.
  claim every later in 0..@choices.size {
    every earlier in 0..later { start_of(@choices[earlier]) <= start_of(@choices[later]) }
  }
  claim every id, is_covered in @is_covered {
    is_covered == name_all(@choices, :family(id), @families)
  }

fn start_of(span: Span) -> Int {
  if span is :range(low, _) { low } else { 0 }
}

pub fn Condition.new(column: Size, choices: [Span], families: Families = no_families) -> Condition {
  claim result.column == column and is_permutation(result.choices, choices)

  sorted = choices.sorted_by(start_of)
  var is_covered = Map<FamilyId, Bool>()
  for id, _ in families.by_id { is_covered[id] = names_all_of(id, sorted, families) }

  Condition { column, choices: sorted, families, is_covered }
}

fn names_all_of(id: FamilyId, choices: [Span], families: Families) -> Bool {
  claim result == name_all(choices, :family(id), families)

  family = families.by_id[id]
  prove every text: Text {
    Span.family(id).has(:text(text.bytes), families)
      == (family.listed.has(text) != family.is_other())
  }

  if not family.is_other() {
    return family.listed.all(text => names(text, choices, families))
  }

  // Only some list's `other` has the texts that no list has. In the proof, a byte that isn't UTF-8
  // stands for those.
  spec unlisted = Value.text([255])
  prove Span.family(id).has(unlisted, families)

  // What that one lacks has to be named too.
  choices.any(choice => {
    choice is :family(chosen)
      and families.by_id.get(chosen) is some(rest)
      and rest.is_other()
      and rest.listed.all(text => family.listed.has(text) or names(text, choices, families))
  })
}

fn names(text: Str, choices: [Span], families: Families) -> Bool {
  choices.any(choice => choice.has(:text(text.bytes), families))
}

// A row matches a filter if it meets all of the conditions.
pub data Filter { conditions: List<Condition> = [] }

// Reads terms such as "defect=dent", "defect.family=edge", "line=1..4" and "day=..2027-01-31".
// Terms about the same column are choices of one condition.
pub fn Filter.parse(terms: [Text], definition: Definition) -> Filter {
  claim if succeeds { result.is_for(definition.columns) }

  var choices = Map<Size, List<Choice>>()
  for term in terms {
    (column, choice) = parse_term(term, definition)
    choices.get_or_insert(column, []).push(choice)
  }

  var conditions = List<Condition>()
  for column, written in choices {
    // Whoever writes "day=A.. day=..B" means the days between, and mustn't lose all the others.
    if open_ranges_meet(written) {
      name = definition.columns[column].name
      fail refusal(
        "the open ranges of {name} leave no value out: a range is written NAME=LOW..HIGH"
      )
    }

    // A text that no row has room for isn't one that `other` may hold.
    spans = written
      .map(choice => choice.span())
      .filter(span => span is not :text(text) or definition.columns[column].has_room_for(text))
    conditions.push(Condition(column, spans, definition.columns[column].families))
  }

  Filter { conditions }
}

fn parse_term(term: Str, definition: Definition) -> (Size, Choice) {
  (subject, some(wanted)) = term.cut('=') else fail refusal("{term}: expected NAME=VALUE")
  if subject.strip_suffix(".family") is some(name) {
    column = definition.column_named(name)
    return (column, :closed(family_span(wanted, definition.columns[column])))
  }

  if subject.strip_suffix(".bucket") is some(name) {
    column = definition.column_named(name)
    id = definition.columns[column].families.bucket_named(wanted)
      else fail refusal("{name} has no bucket named {wanted}")
    return (column, :closed(:family(id)))
  }

  column = definition.column_named(subject)
  (column, Choice.parse(wanted, definition.columns[column]))
}

fn family_span(name: Str, column: Column) -> Span {
  claim succeeds == column.families.ids.has(name)
  claim if succeeds {
    every text: Text {
      result.has(:text(text.bytes), column.families)
        == ((column.families.list.get(text) else "other") == name)
    }
  }

  id = column.families.ids.get(name) else fail refusal("{column.name} has no family named {name}")
  Span.of_family(id, column.families)
}

// A term as it was written, since a range that spells out both of its ends is never an open one.
type Choice = closed(Span) | from(Int) | up_to(Int)

fn Choice.parse(text: Str, column: Column) -> Choice {
  if column.kind is :text(_) { return :closed(:text(text)) }

  (from, some(to)) = text.cut_text("..") else {
    number = column.parse_number(text)
    return :closed(:range(number, number))
  }

  // A script's empty variables mustn't turn a deletion of some days into one of them all.
  if from.is_empty() and to.is_empty() { fail refusal("the range of {column.name} has no ends") }
  if from.is_empty() { return :up_to(column.parse_number(to)) }
  if to.is_empty() { return :from(column.parse_number(from)) }

  low = column.parse_number(from)
  high = column.parse_number(to)
  if low > high {
    fail refusal("the range of {column.name} ends before it starts")
  }

  :closed(:range(low, high))
}

fn Choice.span(self) -> Span {
  match self {
    :closed(span) => span
    :from(low) => :range(low, Int.max_value())
    :up_to(high) => :range(Int.min_value(), high)
  }
}

// Returns true if a range with no end and one with no start leave no value between them out.
fn open_ranges_meet(choices: [Choice]) -> Bool {
  claim result == any first in choices {
    any second in choices {
      first is :from(low) and second is :up_to(high) and low <= high + 1
    }
  }

  lows = choices.filter_map(choice => if choice is :from(low) { low } else { none })
  highs = choices.filter_map(choice => if choice is :up_to(high) { high } else { none })
  lows.min() is some(low) and highs.max() is some(high) and i128(low) - high <= 1
}

pub fn Condition.overlaps(self, span: Span) -> Bool {
  @choices.any(choice => choice.overlaps(span, @families))
}

spec fn Condition.accepts(self, value: Value) -> Bool {
  any choice in @choices { choice.has(value, @families) }
}

spec fn name_all(choices: [Span], span: Span, families: Families) -> Bool {
  every value: Value {
    if span.has(value, families) {
      any choice in choices { choice.has(value, families) }
    }
  }
}

spec fn Condition.accepts_all(self, span: Span) -> Bool {
  every value: Value {
    if span.has(value, @families) { @accepts(value) }
  }
}

// Returns true if each of the span's values is in a choice, even if no one choice has them all.
fn Condition.covers(self, span: Span) -> Bool {
  claim result == @accepts_all(span)

  (low, high) = match span {
    :range(low, high) => (low, high)
    :text(text) => return names(text, @choices, @families)
    :family(id) => return @is_covered[id]
  }

  var next = low
  for done, choice in @choices {
    invariant low <= next
    invariant every value: Value {
      if value is :number(number) and low <= number < next { @accepts(value) }
    }

    invariant every passed in @choices[..done] { not passed.has(:number(next), @families) }

    :range(from, to) = choice else continue
    if from <= next <= to {
      if to >= high { return true }
      next = to + 1
    }
  }

  next > high
}

pub fn Filter.matches(self, row: Row) -> Bool {
  @conditions.all(
    condition => condition.choices.any(
      span => span.has_column(row, condition.column, condition.families)
    )
  )
}

pub fn Filter.matches_stored(self, stored: [u8], columns: [Column]) -> Bool {
  @matches(Row.decode(stored, columns))
}

pub spec fn is_named(stored: List<u8>, filter: Filter, columns: List<Column>) -> Bool {
  filter.matches_stored(stored, columns) returns _ and filter.matches_stored(stored, columns)
}

pub fn Condition.allows(self, combination: [Bucket]) -> Bool {
  combination.all(bucket => bucket.column != @column or @overlaps(bucket.span))
}

// Returns true if the combination leaves room for a row that matches.
pub fn Filter.may_match(self, combination: [Bucket]) -> Bool {
  @conditions.all(condition => condition.allows(combination))
}

// Returns true if the combination alone shows that all of its rows match.
pub fn Filter.covers(self, combination: [Bucket]) -> Bool {
  // It doesn't matter how a bucket's values are shared out among the terms.
  claim result == every condition in @conditions {
    any bucket in combination {
      bucket.column == condition.column and condition.accepts_all(bucket.span)
    }
  }

  @conditions.all(condition => combination.any(bucket => {
    bucket.column == condition.column and condition.covers(bucket.span)
  }))
}

// Says that the filter reads a family's id as these columns do.
spec fn Filter.is_for(self, columns: [Column]) -> Bool {
  every condition in @conditions {
    columns.get(condition.column) is some(column) and identical(condition.families, column.families)
  }
}

// Skipping a block hides no row that matches.
pub proof fn skipped_rows_never_match(
  filter: Filter,
  combination: [Bucket],
  row: Row,
  columns: [Column],
) {
  require filter.is_for(columns)
  claim if belongs(row, combination, columns) and filter.matches(row) {
    filter.may_match(combination)
  }
}

// Counting or dropping a block unread takes in no row that doesn't match.
pub proof fn covered_rows_all_match(
  filter: Filter,
  combination: [Bucket],
  row: Row,
  columns: [Column],
) {
  require filter.is_for(columns)
  claim if belongs(row, combination, columns) and filter.covers(combination) { filter.matches(row) }
}
