import ./problems { Refusal }

fn filter_of(terms: Str) -> Filter {
  definition = Definition.parse(["line:number", "defect:text:8"], ["line"], 100, 1, 25)
  Filter.parse(terms.words().map(term => "{term}"), definition)
}

fn matches(terms: Str, line: Int, defect: Str) -> Bool {
  filter_of(terms).matches(Row { values: [:number(line), :text(defect.bytes)] })
}

test matches {
  "", 1, "dent"                        => true
  "line=1 defect=dent", 1, "dent"      => true
  "line=1 defect=chip", 1, "dent"      => false
  "defect=chip defect=dent", 1, "dent" => true
  "line=-2..4", 4, ""                  => true
  "line=-2..4", 5, ""                  => false
  "line=..-1", -9, ""                  => true
  "line=7..", 6, ""                    => false
  "defect=", 1, ""                     => true
  "defect=a..z", 1, "dent"             => false
}

// Whether a block of lines 10 to 19 may match, and whether it's covered.
fn verdict(terms: Str) -> (Bool, Bool) {
  combination = [Bucket { column: 0, span: :range(10, 19) }]
  (filter_of(terms).may_match(combination), filter_of(terms).covers(combination))
}

test verdict {
  ""                                    => (true, true)
  "line=10..19"                         => (true, true)
  "line=11.."                           => (true, false)
  "line=20.. line=..9"                  => (false, false)
  "line=10..19 defect=dent"             => (true, false)
  "line=15.. line=0..14"                => (true, true)
  "line=15..99 line=..14"               => (true, true)
  "line=16.. line=..14"                 => (true, false)
  "line=19 line=11..18 line=12 line=10" => (true, true)
  "line=10..18 line=20"                 => (true, false)
}

test "choices may cover a bucket together at either end of the numbers" {
  (low, high) = each((Int.min_value(), Int.min_value() + 1), (Int.max_value() - 1, Int.max_value()))
  expect Condition(0, [:range(high, high), :range(low, low)]).covers(:range(low, high))
  expect not Condition(0, [each(Span.range(low, low), :range(high, high))])
    .covers(:range(low, high))
}

test "a term that can't be read is refused" {
  term = each("line", "shift=1", "line=", "line=x", "line=..", "line=2..1", "line=1..2..3")
  expect filter_of(term) fails Refusal { .. }
}

// These have neighbors, and gaps of one value, at both ends of the numbers and in the middle.
const ends = [
  Int.min_value(),
  Int.min_value() + 1,
  Int.min_value() + 2,
  -1,
  0,
  1,
  2,
  Int.max_value() - 2,
  Int.max_value() - 1,
  Int.max_value(),
]

type End = Size where it < ends.size
type Written = from(End) | up_to(End) | between(End, End) | defect
type WrittenTerms = List<Written> where it.size <= 5

fn Written.text(self) -> Text {
  match self {
    :from(low) => "line={ends[low]}.."
    :up_to(high) => "line=..{ends[high]}"
    :between(a, b) => "line={ends[min(a, b)]}..{ends[max(a, b)]}"
    :defect => "defect=0.. defect=..0"
  }
}

// Returns true if the first is NAME=A.. and the second NAME=..B, and each number meets one of them.
fn leave_none_out(first: Written, second: Written) -> Bool {
  (:from(low), :up_to(high)) = (first, second) else return false
  i128(ends[low]) - ends[high] <= 1
}

test "terms are refused just when two open ranges leave no value out" (terms: WrittenTerms) {
  words = terms.map(term => term.text()).join(" ")
  if terms.any(first => terms.any(second => leave_none_out(first, second))) {
    expect filter_of(words) fails Refusal { .. }
  } else {
    _ = filter_of(words)
  }
}

test "no two open ranges that are accepted take in every row" {
  terms = "line={each(ends)}.. line=..{each(ends)}"
  filter = filter_of(terms) catch Refusal(_) { return }
  near_ends = ends[..] + ends[1..].map(end => end - 1)
  expect not near_ends.all(line => filter.matches(Row { values: [:number(line), :text([])] }))
}
