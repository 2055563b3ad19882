// Sample tables for the tests that run the real main on a simulated machine.
import server/scenarios { CommandResult, read_file_bytes, run_command, write_file }
import ./main

const columns = "line:number day:date defect:text:6"
const attributes = "--by line:1,10 --by day:day,week,month --by defect"

// A row takes 20 bytes, so a block has two pages of two rows, and each page has 5 bytes to spare.
pub const create_defects = "t create {columns} {attributes} --page-size 45 --block-pages 2"

// Runs a command that has to succeed, and returns what it prints.
pub fn output(arguments: Str, input: Str = "") -> Text {
  result = run_command(arguments, input: input)
  expect result.stderr == "" and result.exit_code == 0
  result.stdout
}

pub fn failure(exit_code: Int, message: Str) -> CommandResult {
  CommandResult { exit_code, stderr: "blocktable: {message}\n" }
}

pub fn open_ranges_refusal(column: Str) -> CommandResult {
  failure(1, "the open ranges of {column} leave no value out: a range is written NAME=LOW..HIGH")
}

pub fn with_table(create_command: Str, scene: fn()) {
  scenarios.run(main.main, autostart: false, () => {
    expect output(create_command) == ""
    scene()
  })
}

pub fn with_empty_table(scene: fn()) { with_table(create_defects, scene) }

pub const header = "line,day,defect\n"

// 2027-01-04 is a Monday. The first combination needs two blocks, and the others one each.
pub const sample = """
  1,2027-01-04,dent
  1,2027-01-04,dent
  1,2027-01-04,dent
  1,2027-01-04,dent
  1,2027-01-04,dent
  1,2027-01-05,dent
  1,2027-01-06,dent
  1,2027-01-11,dent
  2,2027-01-04,chip
  2,2027-01-05,chip

  """

pub fn with_sample_table(scene: fn()) {
  with_empty_table(() => {
    expect output("t insert", header + sample) == "inserted 10 rows\n"
    scene()
  })
}

// Has the same rows in table u, which is grouped by line alone, and has three rows in a block.
pub fn with_table_by_line(scene: fn()) {
  scenarios.run(main.main, autostart: false, () => {
    _ = output("u create {columns} --by line --page-size 20 --block-pages 3")
    _ = output("u insert", header + sample)
    scene()
  })
}

// Gives the defects a list such as "chip,edge crack,edge", and returns what that prints.
pub fn give_families(list: Str) -> Text {
  output("t families defect", "value,family\n" + list.replace(" ", "\n"))
}

// The rows that a query prints, which come in no set order.
pub fn rows_of(arguments: Str) -> List<Text> {
  lines_of(output(arguments).strip_prefix(header) else panic("a query prints the header"))
}

pub fn lines_of(text: Str) -> List<Text> { text.lines().map(line => "{line}").sorted() }

pub fn contents_of(path: Str) -> List<u8> { read_file_bytes(path) else panic("the file exists") }

pub fn pages_size() -> Size { contents_of("t/pages").size }

// Returns the line of the status that has this label.
pub fn status_of(label: Str) -> Text {
  status = output("t status")
  line = status.lines().first_where(line => line.starts_with(label)) else panic("no such label")
  line.trim_prefix(label).trim()
}

pub fn flip_bit(path: Str, at: Size) {
  var bytes = contents_of(path)
  bytes[at] ^= 1
  write_file(path, bytes)
}
