// Runs generated commands on the real program and on a plain list of records, and compares them.
// The model calls none of the engine's code.
import time
import server/scenarios { run_command }
import ./helpers { header, output, rows_of, status_of, with_empty_table }

// With few values, records often share a combination. One of the weeks straddles two months.
table Line  | number: Int {
  minus_one | -1
  one       | 1
  nine      | 9
  ten       | 10
}

table Day     | text: Str {
  sunday      | "2027-03-28"
  monday      | "2027-03-29"
  wednesday   | "2027-03-31"
  thursday    | "2027-04-01"
  next_monday | "2027-04-05"
}

type Defect = dent | chip

data Record { line: Line, day: Day, defect: Defect }
type Copies = Int where 1 <= it <= 9
type Term = line(Line) | lines_from(Line) | day(Day) | days_up_to(Day) | defect(Defect)
type Terms = List<Term> where it.size <= 2

table LineGrain | width: Int {
  single        | 1
  tens          | 10
}

type DayGrain = day | week | month
data Grains { line: LineGrain, day: DayGrain }

type Few = Int where 1 <= it <= 3
type Limit = Int where 0 <= it <= 100
type Batch = List<(Record, Copies)> where it.size <= 6

type Action =
  | insert(Batch)
  | delete(Term, Terms)
  | start_regrouping(Grains, Few)
  | follow_advice(Limit)

type Actions = List<(Action, Terms)> where it.size <= 8

fn Record.text(self) -> Text { "{@line.number},{@day.text},{@defect}" }

fn Term.text(self) -> Text {
  match self {
    :line(line) => "line={line.number}"
    :lines_from(line) => "line={line.number}.."
    :day(day) => "day={day.text}"
    :days_up_to(day) => "day=..{day.text}"
    :defect(defect) => "defect={defect}"
  }
}

fn Term.holds(self, record: Record) -> Bool {
  match self {
    :line(line) => record.line == line
    :lines_from(line) => record.line.number >= line.number
    :day(day) => record.day == day
    :days_up_to(day) => record.day.text <= day.text
    :defect(defect) => record.defect == defect
  }
}

fn Term.column(self) -> Text { "{@text().cut('=').0}" }

fn matches(terms: [Term], record: Record) -> Bool {
  terms.all(term => terms.any(other => other.column() == term.column() and other.holds(record)))
}

fn words(terms: [Term]) -> Text { terms.map(term => term.text()).join(" ") }

fn Grains.label(self) -> Text { "line:{@line.width} day:{@day} defect:exact" }

fn Grains.group_sizes(self, records: [Record]) -> List<Int> {
  var sizes = Map<Text, Int>()
  for record in records {
    date = time.Date.parse(record.day.text) else panic("it's a date")
    period = match @day {
      :day => "{date}"
      :week => "{date.monday()}"
      :month => "{date.year_month()}"
    }

    sizes.increment("{record.line.number.floor_div(@line.width)} {period} {record.defect}")
  }

  sizes.values()
}

// The sample table has four rows in a block.
fn Grains.blocks(self, records: [Record]) -> Int {
  @group_sizes(records).sum(size => (size + 3) / 4)
}

fn finest(records: [Record], limit: Limit) -> Grains? {
  offered = LineGrain.all.flat_map(line => DayGrain.all.map(day => Grains { line, day }))
  fitting =
    offered.filter(grains => 100 * records.size >= (100 - limit) * 4 * grains.blocks(records))
  fitting
    .sorted_by(grains => (Int(grains.line) + Int(grains.day), -grains.group_sizes(records).size))
    .first()
}

fn act(edit records: List<Record>, action: Action) {
  match action {
    :insert(batch) => {
      added = batch.flat_map(((record, copies)) => List.filled(copies, record))
      _ = output("t insert", header + added.map(record => record.text()).join("\n"))
      records.extend(added)
    }
    :delete(first, rest) => {
      terms = rest + [first]
      count = records.count(record => matches(terms, record))
      expect output("t delete {words(terms)}").starts_with("deleted {count} row")
      records.retain(record => not matches(terms, record))
    }
    :start_regrouping(grains, size) => {
      _ = output(
        "t regroup --to line:{grains.line.width} --to day:{grains.day} --step-size {size} --steps 2"
      )
    }
    :follow_advice(limit) => expect_advice_followed(records, limit)
  }
}

fn expect_advice_followed(records: [Record], limit: Limit) {
  advice = run_command("t advise --waste-limit {limit}")
  regrouping = run_command("t regroup --waste-limit {limit} --step-size 2")
  best = finest(records, limit) else {
    expect advice.exit_code == 1 and regrouping.exit_code == 1
    return
  }

  promised = advice.stdout.lines().first_where(line => line.ends_with("recommended"))
    else panic("one is recommended")
  expect promised.starts_with(best.label()) and regrouping.exit_code == 0
  expect status_of("grouping") == best.label()
  expect status_of("blocks") == "{best.blocks(records)}" and status_of("free blocks") == "0"
  expect promised.contains(" {status_of("waste").cut(',').0} ")
}

test "the table agrees with a plain list" (start: Batch, actions: Actions) with scenarios {
  set_time_limit(120s)
  with_empty_table(() => {
    var records = List<Record>()
    act(edit records, :insert(start))
    for (action, terms) in actions {
      act(edit records, action)
      expected = records.filter(record => matches(terms, record)).map(record => record.text())
      expect rows_of("t query {words(terms)}") == expected.sorted()
      expect output("t query {words(terms)} --count") == "{expected.size}\n"
      expect rows_of("t query") == records.map(record => record.text()).sorted()
      expect output("t check") == "ok\n"
    }
  })
}
