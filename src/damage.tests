// Changes to a table whose file of pages is damaged.
import server/scenarios { read_file_bytes, run_command, write_file }
import ./helpers { failure, flip_bit, header, output, with_empty_table, with_sample_table }

test "a row isn't inserted into a damaged block" with scenarios {
  with_empty_table(() => {
    _ = output("u create line:number day:date --by line")
    _ = output("u insert", "line,day\n1,2027-01-01")
    flip_bit("u/pages", 2)
    expect run_command("u insert", input: "line,day\n2,2027-01-02\n1,2027-01-02")
      == failure(4, "the table is damaged: block 0 fails its checksum")
    expect output("u query --count") == "1\n"

    // Other combinations still take rows.
    _ = output("u insert", "line,day\n2,2027-01-02")
    expect output("u query line=2") == "line,day\n2,2027-01-02\n"
  })
}

test "a row isn't inserted into a block that's cut short" with scenarios {
  with_sample_table(() => {
    pages = read_file_bytes("t/pages") else panic("the file exists")
    write_file("t/pages", pages[..6 * 90 + 19])
    expect run_command("t insert", input: header + "2,2027-01-05,chip")
      == failure(4, "the table is damaged: block 6 is cut short")
  })
}

test "sound rows aren't moved into a damaged block" with scenarios {
  with_sample_table(() => {
    // Block 7 is the first of the new grouping, and has room for its week's other rows.
    _ = output("t regroup --to day:week --steps 0")
    _ = output("t insert", header + "2,2027-01-10,chip")
    flip_bit("t/pages", 7 * 90)
    before = output("t blocks")
    expect run_command("t regroup --steps 1")
      == failure(4, "the table is damaged: block 7 fails its checksum")
    expect output("t blocks") == before
  })
}

test "the rows that a deletion keeps aren't moved into a damaged block" with scenarios {
  with_empty_table(() => {
    // The rows that block 0 keeps go by the new grouping, and so to block 1.
    _ = output("u create line:number day:date --by day:day,week")
    _ = output("u regroup --to day:week")
    _ = output("u insert", "line,day\n1,2027-01-04\n1,2027-01-05")
    _ = output("u regroup --to day:day --steps 0")
    _ = output("u insert", "line,day\n2,2027-01-05")
    flip_bit("u/pages", 8 * 4096)
    expect run_command("u delete day=2027-01-04")
      == failure(4, "the table is damaged: block 1 fails its checksum")
    expect output("u query --count") == "3\n"
  })
}
