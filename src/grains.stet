// A grain cuts a column's values into buckets, such as days or weeks.
import time
import ./columns { Column, Value }
import ./families { Families, family_of, no_families }
import ./problems { refusal }
import ./spans { Span }

pub type Width = Int where it >= 1

// A week starts on Monday. The buckets of a width start at its multiples.
pub type Grain = exact | family | width(Width) | day | week | month | quarter | year

const first_day = -719_528  // 0000-01-01
const last_day = 2_932_896  // 9999-12-31

// The grains that a column offers unless its table lists others, finest first.
pub fn usual_grains(column: Column) -> List<Grain> {
  match column.kind {
    :number => [:width(1)]
    :date => [:day, :week, :month, :quarter, :year]
    :text(_) if column.families.has_list() => [:exact, :family]
    :text(_) => [:exact]
  }
}

pub fn Grain.parse(text: Str, column: Column) -> Grain {
  if column.kind is :number {
    width = parse_width(text)
      else fail refusal("a grain of {column.name} is a bucket's width, such as 1 or 10")
    return :width(width)
  }

  grains = usual_grains(column)
  grains.first_where(grain => grain.label() == text) else {
    names = grains.map(grain => grain.label()).join(", ")
    fail refusal("a grain of {column.name} is one of: {names}")
  }
}

fn parse_width(text: Str) -> Width? { Width.of(try text.to_int()) }

pub fn Grain.label(self) -> Text {
  if self is :width(width) { "{width}" } else { "{self}" }
}

// The most values that one bucket has.
pub fn Grain.breadth(self) -> Width {
  match self {
    :exact | :day => 1
    :family => Int.max_value()
    :width(width) => width
    :week => 7
    :month => 31
    :quarter => 92
    :year => 366
  }
}

// Returns the bucket of a value, which has to be from a column that offers this grain.
pub fn Grain.bucket_of(self, value: Value, families: Families = no_families) -> Span {
  claim result.has(value, families)

  number = match value {
    :number(number) => number
    :text(bytes) => {
      text = bytes.utf8() else panic("only UTF-8 is stored")
      if self is not :family { return :text(text) }
      return Span.of_family(families.ids[family_of(text, families.list)], families)
    }
  }

  match self {
    :exact | :family | :day => :range(number, number)
    :width(width) => multiples_around(number, width)
    :week => week_around(number)
    :month => months_around(number, 1)
    :quarter => months_around(number, 3)
    :year => months_around(number, 12)
  }
}

// The first and last buckets stop where the numbers do.
fn multiples_around(number: Int, width: Width) -> Span {
  below = number.floor_mod(width)
  low = number.checked_sub(below) else Int.min_value()
  high = number.checked_add(width - 1 - below) else Int.max_value()
  :range(low, high)
}

// The first and last weeks stop where the calendar does.
fn week_around(day: time.DayNumber) -> Span {
  monday = day - (day + 3).floor_mod(7)  // Day 0 was a Thursday.
  :range(max(monday, first_day), min(monday + 6, last_day))
}

// Cuts the day's year into runs of `count` months, and returns the run that the day is in.
fn months_around(day: time.DayNumber, count: time.Month) -> Span {
  claim result.has(:number(day), no_families)

  (first, last) = run_of_months(time.Date.from_day_number(day), count)
  :range(first.day_number(), last.day_number())
}

// Returns the run's first and last days.
fn run_of_months(date: time.Date, count: time.Month) -> (time.Date, time.Date) {
  first_month = date.month - (date.month - 1) % count
  last_month = first_month + count - 1
  (
    time.Date { year: date.year, month: first_month, day: 1 },
    time.Date {
      year: date.year,
      month: last_month,
      day: time.days_in_month(date.year, last_month),
    },
  )
}

spec fn is_earlier(a: time.Date, b: time.Date) -> Bool {
  a.year < b.year
    or (a.year == b.year and (a.month < b.month or (a.month == b.month and a.day < b.day)))
}

// Day numbers are in the order of the calendar.
proof fn between_dates(first: time.Date, day: time.DayNumber, last: time.Date) {
  claim (first.day_number() <= day) == not is_earlier(time.Date.from_day_number(day), first)
  claim (day <= last.day_number()) == not is_earlier(last, time.Date.from_day_number(day))
}

proof fn months_never_overlap(day: time.DayNumber, other: time.DayNumber, count: time.Month) {
  require count is 1 | 3 | 12
  claim if months_around(day, count).has(:number(other), no_families) {
    months_around(other, count) == months_around(day, count)
  }

  (first, last) = run_of_months(time.Date.from_day_number(day), count)
  between_dates(first, other, last)
}

// Each number in a bucket has that same bucket, so a row has just one combination.
pub proof fn widths_never_overlap(width: Width, number: Int, other: Int) {
  claim if Grain.width(width).bucket_of(:number(number)).has(:number(other), no_families) {
    Grain.width(width).bucket_of(:number(other)) == Grain.width(width).bucket_of(:number(number))
  }
}

pub proof fn dates_never_overlap(grain: Grain, day: time.DayNumber, other: time.DayNumber) {
  claim if grain.bucket_of(:number(day)).has(:number(other), no_families) {
    grain.bucket_of(:number(other)) == grain.bucket_of(:number(day))
  }

  months_never_overlap(day, other, 1)
  months_never_overlap(day, other, 3)
  months_never_overlap(day, other, 12)
}

// Two texts share a bucket just when the latest list puts them in one family.
pub proof fn families_never_overlap(families: Families, text: Text, other: Text) {
  require families.has_list()
  claim Grain.family.bucket_of(:text(text.bytes), families).has(:text(other.bytes), families)
    == (family_of(text, families.list) == family_of(other, families.list))
  claim if family_of(text, families.list) == family_of(other, families.list) {
    Grain.family.bucket_of(:text(other.bytes), families)
      == Grain.family.bucket_of(:text(text.bytes), families)
  }
}
