// These tests run each command on a simulated machine. faults.tests has crashes and races.
import server/scenarios { CommandResult, read_file_bytes, run_command, write_file }
import ./catalog { Catalog }
import ./helpers {
  contents_of, create_defects, failure, flip_bit, header, lines_of, open_ranges_refusal, output,
  pages_size, rows_of, sample, status_of, with_empty_table, with_sample_table, with_table,
  with_table_by_line,
}

test "a new table is empty, and has its finest grouping" with scenarios {
  with_empty_table(() => {
    expect output("t status") == """
      columns      line:number day:date defect:text:6
      grouping     line:1 day:day defect:exact
      block size   2 pages of 45 bytes, for 4 rows
      rows         0
      blocks       0
      free blocks  0
      waste        0.0%, within the limit of 25%

      """
  })
}

test "a table is made once, and only by create" with scenarios {
  with_empty_table(() => {
    expect run_command(create_defects) == failure(1, "there's already a table in that folder")
    expect run_command("u create a:date --by b") == failure(1, "there's no column named b")
    expect run_command("u status") == failure(1, "there's no table in that folder")
    expect run_command("u create a:date --by a --waste-limit 101").exit_code == 2
  })
}

test "a damaged catalog is reported" with scenarios {
  with_empty_table(() => {
    flip_bit("t/catalog", each(0, 10, 40))
    expect run_command("t status")
      == failure(4, "the table is damaged: the catalog's checkpoint fails its checksum")
  })
}

test "rows of one combination share blocks" with scenarios {
  with_sample_table(() => {
    expect rows_of("t query") == lines_of(sample)
    expect status_of("rows") == "10" and status_of("blocks") == "7"
  })
}

test "an insert claims a block only when its combination's are full" with scenarios {
  with_sample_table(() => {
    write_file("three.csv", header + "1,2027-01-04,dent\n".repeat(3))
    expect output("t insert three.csv") == "inserted 3 rows\n"
    expect status_of("blocks") == "7"
    expect output("t insert", header + "1,2027-01-04,dent") == "inserted 1 row\n"
    expect status_of("blocks") == "8"
  })
}

test "CSV may have quotes, CR LF and its columns in any order" with scenarios {
  with_empty_table(() => {
    _ = output("t insert", "defect,line,day\r\n\"a,\"\"\nb\",-3,2027-01-04\r\n")
    expect output("t query") == header + "-3,2027-01-04,\"a,\"\"\nb\"\n"
  })
}

test "one bad row refuses the whole insert" with scenarios {
  (input, message) = each(
    ("{header}{sample}1,2027-02-30,dent", "line 12: day needs a date such as 2027-01-31"),
    ("{header}1,2027-01-04,scratch", "line 2: defect has room for only 6 bytes"),
    ("{header}1,2027-01-04", "line 2: a row has a different number of cells than the header"),
    ("{header}1,2027-01-04,\"dent\n", "line 2: a quote isn't closed"),
    (sample, "the first line has to name the table's columns, as in line,day,defect"),
  )
  with_empty_table(() => {
    expect run_command("t insert", input: input) == failure(1, message)
    expect output("t query") == header
  })
}

test "a damaged block is reported, and its rows aren't printed" with scenarios {
  with_sample_table(() => {
    flip_bit("t/pages", 0)
    expect run_command("t query") == CommandResult {
      ..failure(4, "the table is damaged: block 0 fails its checksum"),
      stdout: header + sample.trim_prefix("1,2027-01-04,dent\n".repeat(4)),
    }
  })
}

test "a query reads only the blocks that the indexes point to" with scenarios {
  with_sample_table(() => {
    expect run_command("t query day=2027-01-05.. defect=chip --explain")
      == CommandResult { stdout: header + "2,2027-01-05,chip\n", stderr: "read 1 of 7 blocks\n" }
    expect run_command("t query line=1 day=..2027-01-05 --count --explain")
      == CommandResult { stdout: "6\n", stderr: "read 0 of 7 blocks\n" }
    expect output("t query defect=smear") == header
    expect run_command("t query shift=1") == failure(1, "there's no column named shift")
  })
}

test "a column with no index is tested row by row" with scenarios {
  with_table_by_line(() => {
    expect rows_of("u query day=2027-01-05") == ["1,2027-01-05,dent", "2,2027-01-05,chip"]
    expect run_command("u query line=1 day=2027-01-04 --count --explain")
      == CommandResult { stdout: "5\n", stderr: "read 3 of 4 blocks\n" }
  })
}

test "dropping a day frees its blocks without reading them" with scenarios {
  with_sample_table(() => {
    flip_bit("t/pages", 0)  // Reading this block, which is one of the day's, would now fail.
    expect output("t delete day=2027-01-04") == "deleted 6 rows: 3 blocks freed unread, 0 read\n"
    expect rows_of("t query") == lines_of(sample).filter(row => not row.contains("01-04"))
  })
}

test "a week that's named day by day is freed without being read" with scenarios {
  with_sample_table(() => {
    _ = output("t regroup --to day:week")
    days = ["07", "04", "10", "05", "09", "06", "08"].map(day => "day=2027-01-{day}").join(" ")
    expect run_command("t query {days} --count --explain")
      == CommandResult { stdout: "9\n", stderr: "read 0 of 4 blocks\n" }
    expect output("t delete {days}") == "deleted 9 rows: 3 blocks freed unread, 0 read\n"
    expect rows_of("t query") == ["1,2027-01-11,dent"]
  })
}

test "freed blocks are claimed again, and those at the end leave the file" with scenarios {
  with_sample_table(() => {
    _ = output("t delete day=2027-01-06")
    _ = output("t insert", header + "9,2027-03-01,smear")
    expect pages_size() == 7 * 90
    _ = output("t delete line=2")
    expect pages_size() == 5 * 90
  })
}

test "a deletion from inside blocks packs the rows that are left" with scenarios {
  with_table_by_line(() => {
    expect output("u delete day=2027-01-05 day=2027-01-11")
      == "deleted 3 rows: 0 blocks freed unread, 4 read\n"
    expect run_command("u query line=1 --explain").stderr == "read 2 of 3 blocks\n"
    expect rows_of("u query")
      == lines_of(sample).filter(row => not row.contains("01-05") and not row.contains("01-11"))
  })
}

test "a deletion has to say which rows" with scenarios {
  with_sample_table(() => {
    expect run_command("t delete").exit_code == 2
    expect run_command("t delete day=..") == failure(1, "the range of day has no ends")
  })
}

test "a range that's written as two open ones is refused, and deletes nothing" with scenarios {
  with_sample_table(() => {
    for command in ["delete", "query", "query --count"] {
      expect run_command("t {command} day=2027-01-05.. day=..2027-01-06")
        == open_ranges_refusal("day")
    }

    expect rows_of("t query") == lines_of(sample)
  })
}

test "open ranges are refused only if they're of one column, and leave no value out"
    with scenarios {
  columns = "line:number day:date defect:text:16 size:number"
  with_table("t create {columns} --by line --by day --by defect", () => {
    _ = output(
      "t insert",
      """
        line,day,defect,size
        1,2027-02-01,dent,10
        1,2027-02-02,dent,20
        2,2027-02-03,chip,30
        3,2027-02-04,dent,40
        3,2027-02-05,chip,50
        """,
    )
    expect run_command("t delete day=2027-02-02.. day=..2027-02-04") == open_ranges_refusal("day")
    expect run_command("t delete size=..29 defect=dent size=30..") == open_ranges_refusal("size")
    expect run_command("t query line=2 line=1.. line=..9223372036854775807")
      == open_ranges_refusal("line")

    expect output("t query day=2027-02-04.. day=..2027-02-02 --count") == "4\n"
    expect output("t query line=2.. size=..30") == "line,day,defect,size\n2,2027-02-03,chip,30\n"
    expect output("t query defect=a.. defect=..z --count") == "0\n"
    expect output("t delete day=0001-01-01..") == "deleted 5 rows: 5 blocks freed unread, 0 read\n"
  })
}

test "the waste is the share of empty slots in the claimed blocks" with scenarios {
  with_sample_table(() => {
    expect status_of("waste") == "64.3%, over the limit of 25%"
    _ = output("t delete day=2027-01-05..2027-01-10")
    expect status_of("waste") == "56.3%, over the limit of 25%"
    expect status_of("free blocks") == "2"
    expect output("t blocks") == """
      block  rows  combination
          0     4  line=1 day=2027-01-04 defect=dent
          1     1  line=1 day=2027-01-04 defect=dent
          4     1  line=1 day=2027-01-11 defect=dent
          5     1  line=2 day=2027-01-04 defect=chip

      """
  })
}

test "the advice forecasts each offered grouping, and marks the finest that fits" with scenarios {
  with_sample_table(() => {
    expect output("t advise --waste-limit 40") == """
      grouping                        combinations  blocks  waste
      line:1 day:day defect:exact                6       7  64.3%  current
      line:1 day:week defect:exact               3       4  37.5%  recommended
      line:1 day:month defect:exact              2       3  16.7%
      line:10 day:day defect:exact               6       7  64.3%
      line:10 day:week defect:exact              3       4  37.5%
      line:10 day:month defect:exact             2       3  16.7%

      """
    expect output("t advise")
      .contains("line:1 day:month defect:exact              2       3  16.7%  recommended")
  })
}

test "nothing is recommended if no grouping meets the limit" with scenarios {
  with_sample_table(() => {
    result = run_command("t advise --waste-limit 16")
    expect not result.stdout.contains("recommended")
    expect CommandResult { ..result, stdout: "" }
      == failure(1, "no offered grouping meets the waste limit of 16%")
  })
}

test "a week that straddles two months is counted in both" with scenarios {
  with_empty_table(() => {
    _ = output("u create day:date --by day:week,month --page-size 8 --block-pages 1")
    _ = output("u insert", "day\n2027-03-31\n2027-04-01\n")
    expect output("u advise") == """
      grouping   combinations  blocks  waste
      day:week              1       1   0.0%  current, recommended
      day:month             2       2  50.0%

      """
  })
}

test "an offer replaces an attribute's grains, and the advice goes by it" with scenarios {
  with_sample_table(() => {
    before = output("t blocks")
    expect output("t offer line:1,4") == "" and output("t offer day:day") == ""
    expect output("t advise --waste-limit 70") == """
      grouping                     combinations  blocks  waste
      line:1 day:day defect:exact             6       7  64.3%  current, recommended
      line:4 day:day defect:exact             6       7  64.3%

      """
    expect output("t blocks") == before
    expect run_command("t regroup --to day:week") == failure(1, "day:week isn't offered")
  })
}

test "an offer keeps the table's grain, wherever that comes in the new list" with scenarios {
  with_sample_table(() => {
    _ = output("t regroup --to day:week --step-size 1 --steps 3")
    before = output("t status")
    _ = output("t offer day:{each("week", "week,year", "day,week")}")
    expect output("t status") == before
    expect output("t regroup").starts_with("regrouped to line:1 day:week defect:exact in")
    expect rows_of("t query") == lines_of(sample)
  })
}

test "an offer that's refused changes nothing" with scenarios {
  (offer, message) = each(
    ("day", "day: expected NAME:GRAIN,..."),
    ("day:", "a grain of day is one of: day, week, month, quarter, year"),
    ("day:week,day", "list each grain of day once, from the finest to the widest"),
    ("day:week,month", "the table is grouped by day:day, so that has to be offered"),
    ("defect:exact,family", "a grain of defect is one of: exact"),
    ("shift:1", "there's no column named shift"),
  )
  with_sample_table(() => {
    before = contents_of("t/catalog")
    expect run_command("t offer {offer}") == failure(1, message)
    expect contents_of("t/catalog") == before
  })
}

test "only an attribute takes an offer" with scenarios {
  with_table_by_line(() => {
    expect run_command("u offer day:day") == failure(1, "the table isn't grouped by day")
  })
}

test "regrouping follows the recommendation, and shrinks the file" with scenarios {
  with_sample_table(() => {
    expect output("t regroup")
      == "regrouped to line:1 day:month defect:exact in 2 steps: waste 16.7%\n"
    expect rows_of("t query") == lines_of(sample)
    expect status_of("free blocks") == "0" and pages_size() == 3 * 90
  })
}

test "a paused regrouping answers queries, takes changes, and can be carried on" with scenarios {
  with_sample_table(() => {
    expect output("t regroup --to day:week --step-size 1 --steps 3")
      == "paused after 3 steps toward line:1 day:week defect:exact (regrouping, 4 blocks to move)\n"
    expect rows_of("t query") == lines_of(sample)
    expect output("t query day=2027-01-05..2027-01-06 --count") == "3\n"

    _ = output("t insert", header + "2,2027-01-10,chip")
    expect output("t delete day=2027-01-04") == "deleted 6 rows: 1 block freed unread, 3 read\n"
    expect output("t regroup").starts_with("regrouped to line:1 day:week defect:exact in")
    expect rows_of("t query line=2") == ["2,2027-01-05,chip", "2,2027-01-10,chip"]
    expect status_of("rows") == "5" and status_of("blocks") == "3"
  })
}

test "a regrouping can be turned back partway" with scenarios {
  with_sample_table(() => {
    before = output("t status")
    _ = output("t regroup --to day:month --to line:10 --step-size 2 --steps 2")
    _ = output("t regroup --to day:day --to line:1")
    expect output("t status") == before and rows_of("t query") == lines_of(sample)
  })
}

test "a regrouping that's refused changes nothing" with scenarios {
  (options, message) = each(
    ("--waste-limit 16", "no offered grouping meets the waste limit of 16%"),
    ("--to day:year", "day:year isn't offered"),
    ("--to day", "day: expected NAME:GRAIN"),
  )
  with_sample_table(() => {
    before = output("t status")
    expect run_command("t regroup {options}") == failure(1, message)
    expect output("t status") == before
  })
}

test "a check names each damaged block, which can then be dropped" with scenarios {
  with_sample_table(() => {
    expect output("t check") == "ok\n"
    flip_bit("t/pages", 2 * 90)
    expect run_command("t check") == CommandResult {
      ..failure(4, "the table is damaged: 1 block is at fault"),
      stdout: "block 2 fails its checksum (line=1 day=2027-01-05 defect=dent)\n",
    }

    expect run_command("t regroup").exit_code == 4
    _ = output("t delete line=1 day=2027-01-05 defect=dent")
    expect output("t check") == "ok\n" and status_of("rows") == "9"
  })
}

test "a check finds a row in another combination's block" with scenarios {
  with_sample_table(() => {
    var forged = Catalog.recover(read_file_bytes("t/catalog") else panic("the file exists"))
    var block = forged.map.remove(2) else panic("the block is in use")
    block.combination[0].span = :range(7, 7)
    forged.map.add(2, block)
    write_file("t/catalog", forged.next_checkpoint())
    expect run_command("t check").stdout
      == "block 2 has a row of another combination (line=7 day=2027-01-05 defect=dent)\n"
  })
}
