import time
import ./problems { Refusal }

fn sample_definition() -> Definition {
  Definition.parse(["note:text:6", "line:number", "day:date"], ["line"], 100, 1, 25)
}

fn stored_row(cells: [Text]) -> List<u8> {
  var stored = List<u8>()
  for at, column in sample_definition().columns { column.encode(cells[at], edit stored) }
  stored
}

fn applied(settings: [Text], cells: [Text]) -> List<u8> {
  definition = sample_definition()
  Assignments.parse(settings, definition).apply(stored_row(cells), definition.columns)
}

type Note = Text where it.size <= 6

test "a row with new values is stored just as if it had been inserted with them" (
  before: (Note, Int, time.Date),
  after: (Note?, Int?, time.Date?),
) {
  settings = [
    after.2.map(day => "day={day}"),
    after.0.map(note => "note={system.decode_file_name(note)}"),
    after.1.map(line => "line={line}"),
  ].filter_map(setting => setting)
  expect applied(settings, [before.0, "{before.1}", "{before.2}"])
    == stored_row([after.0 else before.0, "{after.1 else before.1}", "{after.2 else before.2}"])
}

test "a text is taken just as it's typed" {
  note = each("", " ", "a=b", "\"a,b\"", "a..z", "ééé", "a\nb", "\u{10feff}")
  expect applied(["note={system.decode_file_name(note)}"], ["longer", "1", "2027-01-04"])
    == stored_row([note, "1", "2027-01-04"])
}

fn refusal_of(settings: Str) -> Text? {
  _ = Assignments.parse(
    settings.words().map(word => "{word}"),
    sample_definition(),
  ) catch Refusal(reason) {
    return reason.message
  }

  none
}

test refusal_of {
  "line=-3 note="            => none
  "line"                     => "line: expected NAME=VALUE"
  "shift=1"                  => "there's no column named shift"
  "note.family=edge"         => "there's no column named note.family"
  "line=1 note=a line=1"     => "line is set twice"
  "line="                    => "line needs a whole number that fits in 64 bits"
  "line=1..2"                => "line needs a whole number that fits in 64 bits"
  "line=9223372036854775808" => "line needs a whole number that fits in 64 bits"
  "day=2027-02-29"           => "day needs a date such as 2027-01-31"
  "note=éééa"                => "note has room for only 6 bytes"
}

expect refusal_of("note={system.decode_file_name([255])}") == "the value of note isn't valid UTF-8"
