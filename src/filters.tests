import ./problems { Refusal }

fn filter_of(terms: Str) -> Filter {
  definition = Definition.parse(["line:number", "defect:text:8"], ["line"], 100, 1, 25)
  Filter.parse(terms.words().map(term => "{term}"), definition)
}

fn matches(terms: Str, line: Int, defect: Str) -> Bool {
  filter_of(terms).matches(Row { values: [:number(line), :text(defect.bytes)] })
}

test matches {
  "", 1, "dent"                        => true
  "line=1 defect=dent", 1, "dent"      => true
  "line=1 defect=chip", 1, "dent"      => false
  "defect=chip defect=dent", 1, "dent" => true
  "line=-2..4", 4, ""                  => true
  "line=-2..4", 5, ""                  => false
  "line=..-1", -9, ""                  => true
  "line=7..", 6, ""                    => false
  "defect=", 1, ""                     => true
  "defect=a..z", 1, "dent"             => false
}

// Whether a block of lines 10 to 19 may match, and whether it's covered.
fn verdict(terms: Str) -> (Bool, Bool) {
  combination = [Bucket { column: 0, span: :range(10, 19) }]
  (filter_of(terms).may_match(combination), filter_of(terms).covers(combination))
}

test verdict {
  ""                                    => (true, true)
  "line=10..19"                         => (true, true)
  "line=11.."                           => (true, false)
  "line=20.. line=..9"                  => (false, false)
  "line=10..19 defect=dent"             => (true, false)
  "line=15.. line=..14"                 => (true, true)
  "line=16.. line=..14"                 => (true, false)
  "line=19 line=11..18 line=12 line=10" => (true, true)
  "line=10..18 line=20"                 => (true, false)
}

test "choices may cover a bucket together at either end of the numbers" {
  (low, high) = each((Int.min_value(), Int.min_value() + 1), (Int.max_value() - 1, Int.max_value()))
  expect Condition(0, [:range(high, high), :range(low, low)]).covers(:range(low, high))
  expect not Condition(0, [each(Span.range(low, low), :range(high, high))])
    .covers(:range(low, high))
}

test "a term that can't be read is refused" {
  term = each("line", "shift=1", "line=", "line=x", "line=..", "line=2..1", "line=1..2..3")
  expect filter_of(term) fails Refusal { .. }
}
