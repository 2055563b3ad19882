import time
import ./problems { Refusal }

fn bucket_label(declaration: Str, grain: Str, cell: Str) -> Text {
  column = Column.parse(declaration)
  Grain.parse(grain, column).bucket_of(:number(column.parse_number(cell))).label(column)
}

test bucket_label {
  "d:date", "day", "2027-01-08"            => "2027-01-08"
  "d:date", "week", "2027-01-03"           => "2026-12-28..2027-01-03"
  "d:date", "week", "2027-01-04"           => "2027-01-04..2027-01-10"
  "d:date", "week", "0000-01-01"           => "0000-01-01..0000-01-02"
  "d:date", "week", "9999-12-31"           => "9999-12-27..9999-12-31"
  "d:date", "month", "2028-02-10"          => "2028-02-01..2028-02-29"
  "d:date", "quarter", "1969-11-30"        => "1969-10-01..1969-12-31"
  "d:date", "year", "9999-06-15"           => "9999-01-01..9999-12-31"
  "n:number", "1", "7"                     => "7"
  "n:number", "10", "19"                   => "10..19"
  "n:number", "10", "-1"                   => "-10..-1"
  "n:number", "10", "9223372036854775807"  => "9223372036854775800..9223372036854775807"
  "n:number", "10", "-9223372036854775808" => "-9223372036854775808..-9223372036854775801"
}

expect Grain.exact.bucket_of(:text("dent".bytes)) == :text("dent")

test "a grain has to suit its column" {
  (declaration, grain) =
    each(("d:date", "7"), ("n:number", "week"), ("n:number", "0"), ("t:text:4", "2"))
  expect Grain.parse(grain, Column.parse(declaration)) fails Refusal { .. }
}

// Buckets don't overlap if each one is also the bucket of both of its own ends.
fn expect_own_bucket(grain: Grain, number: Int) {
  bucket = grain.bucket_of(:number(number))
  :range(low, high) = bucket else panic("a number's bucket is a range")
  expect grain.bucket_of(:number(low)) == bucket and grain.bucket_of(:number(high)) == bucket
}

test "no day is in two buckets" (day: time.DayNumber) {
  for grain in usual_grains(Column.parse("d:date")) { expect_own_bucket(grain, day) }
}

test "in the 400 years after which the calendar repeats, each bucket starts where the last ended" {
  grain = each(Grain.month, Grain.quarter, Grain.year)
  var bucket = grain.bucket_of(:number(0))
  for day in 1..=146_097 {
    next = grain.bucket_of(:number(day))
    expect if bucket.has(:number(day), no_families) {
      next == bucket
    } else {
      next.example(no_families) == :number(day)
    }

    bucket = next
  }
}

test "no number is in two buckets" (number: Int, width: Width) {
  expect_own_bucket(:width(width), number)
}

test "weeks and months agree with the calendar" (date: time.Date) {
  day: Value = :number(date.day_number())
  month = date.year_month()
  expect Grain.month.bucket_of(day)
    == :range(month.first_day().day_number(), month.last_day().day_number())
  monday = time.Date.from_day_number(max(date.day_number() - date.weekday() + 1, first_day))
  expect Grain.week.bucket_of(day).example(no_families) == :number(monday.day_number())
}
