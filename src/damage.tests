// Commands on a table whose file of pages is damaged.
import server/scenarios { CommandResult, read_file_bytes, remove_file, run_command, write_file }
import ./helpers {
  contents_of, create_defects, failure, flip_bit, header, output, sample, with_empty_table,
  with_sample_table,
}

test "a row isn't inserted into a damaged block" with scenarios {
  with_empty_table(() => {
    _ = output("u create line:number day:date --by line")
    _ = output("u insert", "line,day\n1,2027-01-01")
    flip_bit("u/pages", 2)
    expect run_command("u insert", input: "line,day\n2,2027-01-02\n1,2027-01-02")
      == failure(4, "the table is damaged: block 0 fails its checksum")
    expect output("u query --count") == "1\n"

    // Other combinations still take rows.
    _ = output("u insert", "line,day\n2,2027-01-02")
    expect output("u query line=2") == "line,day\n2,2027-01-02\n"
  })
}

test "a row isn't inserted into a block that's cut short" with scenarios {
  with_sample_table(() => {
    pages = read_file_bytes("t/pages") else panic("the file exists")
    write_file("t/pages", pages[..6 * 90 + 19])
    expect run_command("t insert", input: header + "2,2027-01-05,chip")
      == failure(4, "the table is damaged: block 6 is cut short")
  })
}

test "sound rows aren't moved into a damaged block" with scenarios {
  with_sample_table(() => {
    // Block 7 is the first of the new grouping, and has room for its week's other rows.
    _ = output("t regroup --to day:week --steps 0")
    _ = output("t insert", header + "2,2027-01-10,chip")
    flip_bit("t/pages", 7 * 90)
    before = output("t blocks")
    expect run_command("t regroup --steps 1")
      == failure(4, "the table is damaged: block 7 fails its checksum")
    expect output("t blocks") == before
  })
}

test "the rows that a deletion keeps aren't moved into a damaged block" with scenarios {
  with_empty_table(() => {
    // The rows that block 0 keeps go by the new grouping, and so to block 1.
    _ = output("u create line:number day:date --by day:day,week")
    _ = output("u regroup --to day:week")
    _ = output("u insert", "line,day\n1,2027-01-04\n1,2027-01-05")
    _ = output("u regroup --to day:day --steps 0")
    _ = output("u insert", "line,day\n2,2027-01-05")
    flip_bit("u/pages", 8 * 4096)
    expect run_command("u delete day=2027-01-04")
      == failure(4, "the table is damaged: block 1 fails its checksum")
    expect output("u query --count") == "3\n"
  })
}

test "a damaged block stops a correction that searches it or moves a row into it" with scenarios {
  correction = each(
    "line=1 --set defect=mura",
    "day=2027-01-05 --set line=1",
    "day=2027-01-06 --set day=2027-01-05",
  )
  with_sample_table(() => {
    flip_bit("t/pages", 2 * 90)
    before = (run_command("t query"), output("t blocks"))
    expect run_command("t correct {correction}")
      == failure(4, "the table is damaged: block 2 fails its checksum")
    expect (run_command("t query"), output("t blocks")) == before
  })
}

test "a correction doesn't search the blocks that a query would skip" with scenarios {
  with_sample_table(() => {
    for id in 0..6 { flip_bit("t/pages", id * 90) }
    expect output("t correct line=2 day=2027-01-05 --set defect=mura") == "corrected 1 row\n"
    expect output("t query defect=mura") == header + "2,2027-01-05,mura\n"
  })
}

test "a row that's inserted beside a full, damaged block can be printed" with scenarios {
  with_empty_table(() => {
    _ = output("t insert", header + "1,2027-01-04,dent\n".repeat(4))
    flip_bit("t/pages", 2)
    _ = output("t insert", header + "1,2027-01-04,dent")
    expect run_command("t query line=1") == CommandResult {
      ..failure(4, "the table is damaged: block 0 fails its checksum"),
      stdout: header + "1,2027-01-04,dent\n",
    }
  })
}

test "whichever byte is changed, a query prints just the rows of the sound blocks" with scenarios {
  with_sample_table(() => {
    // A block takes 90 bytes, and the sample's rows fill its blocks in order.
    block_rows = [4, 1, 1, 1, 1, 1, 1]
    slot_starts = [0, 20, 45, 65]
    rows = sample.lines()
    for at in 0..7 * 90 {
      id = at / 90
      first = block_rows[..id].sum()
      others = rows[..first] + rows[first + block_rows[id]..]
      is_in_a_row = slot_starts[..block_rows[id]].any(start => start <= at % 90 < start + 20)

      flip_bit("t/pages", at)
      expect run_command("t query")
        == if is_in_a_row {
          CommandResult {
            ..failure(4, "the table is damaged: block {id} fails its checksum"),
            stdout: header + others.join("\n") + "\n",
          }
        } else {
          CommandResult { stdout: header + sample }
        }

      flip_bit("t/pages", at)
    }
  })
}

test "a query goes on past several damaged blocks, and reports the first" with scenarios {
  with_sample_table(() => {
    for id in [2, 5] { flip_bit("t/pages", id * 90) }
    expect run_command("t query day=..2027-01-06") == CommandResult {
      ..failure(4, "the table is damaged: block 2 fails its checksum"),
      stdout: header + "1,2027-01-04,dent\n".repeat(5) + "1,2027-01-06,dent\n2,2027-01-05,chip\n",
    }
  })
}

test "a table that has lost its catalog isn't said to be absent" with scenarios {
  with_sample_table(() => {
    remove_file("t/catalog")
    expect run_command("t check") == failure(4, "the table is damaged: the file catalog is missing")
  })
}

test "a refused create doesn't put an empty file in place of missing pages" with scenarios {
  with_sample_table(() => {
    remove_file("t/pages")
    expect run_command(create_defects) == failure(1, "there's already a table in that folder")
    expect read_file_bytes("t/pages") is none
  })
}

test "whichever file is missing, each command reports it and leaves the folder alone"
    with scenarios {
  (missing, kept) = each(("catalog", "pages"), ("pages", "catalog"))
  with_sample_table(() => {
    remove_file("t/{missing}")
    before = contents_of("t/{kept}")
    expect run_command(create_defects) == failure(1, "there's already a table in that folder")
    for command in [
      "insert",
      "query",
      "delete line=1",
      "correct line=1 --set line=2",
      "status",
      "blocks",
      "advise",
      "regroup",
      "check",
      "families defect",
      "families defect --show",
      "offer day:day",
    ] {
      expect run_command("t {command}", input: header + sample)
        == failure(4, "the table is damaged: the file {missing} is missing")
    }

    expect read_file_bytes("t/{missing}") is none and contents_of("t/{kept}") == before
  })
}

// The combination that `check` gives for the one damaged block.
fn damaged_combination() -> Text {
  (_, some(rest)) = run_command("t check").stdout.cut('(') else panic("a block is damaged")
  rest.trim_suffix(")\n")
}

test "deleting what a check names drops the damaged block, and not one that looks like it"
    with scenarios {
  with_empty_table(() => {
    _ = output("t insert", header + "1,2027-01-04,dent \n1,2027-01-04,dent\n")
    flip_bit("t/pages", 0)
    _ = output("t delete {damaged_combination()}")
    expect run_command("t query") == CommandResult { stdout: header + "1,2027-01-04,dent\n" }
  })
}

type Defect = Text where it.size <= 6

fn expect_named_exactly(defect: Defect) {
  with_empty_table(() => {
    _ = output("t insert", header + "1,2027-01-04,\"{defect.replace("\"", "\"\"")}\"\n")
    (_, some(listed)) = output("t blocks").lines()[1].cut_text("  1  ") else panic("it has a row")
    flip_bit("t/pages", 0)
    expect damaged_combination() == listed

    if defect.has(0) {
      // No command line can hold a NUL, so the terms mustn't pass for another text's.
      expect run_command("t delete {listed.replace("\\x00", "")}").exit_code == 1
    } else {
      expect output("t delete {listed}") == "deleted 1 row: 1 block freed unread, 0 read\n"
    }
  })
}

test "whatever its text, a block's combination is printed as terms that name it" (defect: Defect)
    with scenarios {
  expect_named_exactly(defect)
}

test "so is one whose text is awkward in a shell or on a terminal" with scenarios {
  expect_named_exactly(
    each("", " ", "a b=c", "it's", "\"", "a\\", "\r\n", "\ta1", "\u{200e}é", "a\0=b")
  )
}
