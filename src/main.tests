// These tests run the real main on a simulated machine.
import server/scenarios { CommandResult, read_file_bytes, run_command, write_file }

// A row takes 20 bytes, so a block has two pages of two rows, and each page has 5 bytes to spare.
const create_defects = "t create line:number day:date defect:text:6 --by line:1,10 --by day:day,week,month --by defect --page-size 45 --block-pages 2"

// Runs a command that has to succeed, and returns what it prints.
fn output(arguments: Str, input: Str = "") -> Text {
  result = run_command(arguments, input: input)
  expect result.stderr == "" and result.exit_code == 0
  result.stdout
}

fn failure(exit_code: Int, message: Str) -> CommandResult {
  CommandResult { exit_code, stderr: "blocktable: {message}\n" }
}

fn with_empty_table(scene: fn()) {
  scenarios.run(main, autostart: false, () => {
    expect output(create_defects) == ""
    scene()
  })
}

fn flip_bit(path: Str, at: Size) {
  var bytes = read_file_bytes(path) else panic("the file exists")
  bytes[at] ^= 1
  write_file(path, bytes)
}

test "a new table is empty, and has its finest grouping" with scenarios {
  with_empty_table(() => {
    expect output("t status") == """
      columns     line:number day:date defect:text:6
      grouping    line:1 day:day defect:exact
      block size  2 pages of 45 bytes, for 4 rows
      rows        0
      blocks      0

      """
  })
}

test "a table is made once, and only by create" with scenarios {
  with_empty_table(() => {
    expect run_command(create_defects) == failure(1, "there's already a table in that folder")
    expect run_command("u create a:date --by b") == failure(1, "there's no column named b")
    expect run_command("u status") == failure(1, "there's no table in that folder")
    expect run_command("u create a:date --by a --waste-limit 101").exit_code == 2
  })
}

test "a damaged catalog is reported" with scenarios {
  with_empty_table(() => {
    flip_bit("t/catalog", each(0, 10, 40))
    expect run_command("t status")
      == failure(4, "the table is damaged: the catalog's checkpoint fails its checksum")
  })
}
