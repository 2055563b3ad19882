// These tests run `correct` on a simulated machine. faults.tests has crashes and races.
import server/scenarios { run_command }
import ./helpers {
  contents_of, failure, give_families, header, lines_of, open_ranges_refusal, output, rows_of,
  sample, status_of, with_sample_table, with_table,
}

const panels_header = "line,day,defect,panel,size\n"

// A block has room for two rows.
fn with_panels(rows: Str, scene: fn()) {
  columns = "line:number day:date defect:text:8 panel:number size:number"
  attributes = "--by line --by day:week,month --by defect"
  with_table("t create {columns} {attributes} --page-size 76 --block-pages 1", () => {
    _ = output("t insert", panels_header + rows)
    scene()
  })
}

const panels = """
  1,2027-02-01,dent,17,400
  1,2027-02-02,dent,19,12
  1,2027-02-02,dent,20,7
  2,2027-02-01,chip,17,40
  2,2027-02-08,chip,21,400
  """

// The panels in each block, whatever its number is. A query prints block after block.
fn panels_by_block() -> Text {
  var left = output("t query").lines()[1..].map(row => "{row.split(',').list()[3]}")
  var blocks = List<Text>()
  for line in output("t blocks").lines()[1..] {
    rest = left.split_off(line.words().list()[1].to_int() else panic("it's a count"))
    blocks.push(left.join("+"))
    left = rest
  }

  blocks.sorted().join(" ")
}

test "a correction counts each row that matched, and later commands see its values" with scenarios {
  with_panels(panels, () => {
    expect output("t correct panel=17 --set size=40") == "corrected 2 rows\n"
    expect output("t correct panel=19 day=2027-02-02 --set day=2027-02-03 --set panel=91")
      == "corrected 1 row\n"
    expect run_command("t correct panel=999 --set size=big")
      == failure(1, "size needs a whole number that fits in 64 bits")
    expect output("t correct panel=999 --set size=1") == "corrected 0 rows\n"

    expect output("t query day=2027-02-03") == panels_header + "1,2027-02-03,dent,91,12\n"
    expect output("t query size=400") == panels_header + "2,2027-02-08,chip,21,400\n"
    expect output("t delete day=2027-02-01..2027-02-07")
      == "deleted 4 rows: 3 blocks freed unread, 0 read\n"
  })
}

test "a row that's still of its block's combination stays with the same rows" with scenarios {
  correction = each(
    "panel=17 --set size=40",
    "panel=20 --set size=70",
    "panel=19 --set day=2027-02-07",
    "line=1 --set line=1 --set defect=dent",
    "size=1.. --set size=0",
  )
  with_panels(panels, () => {
    waste = status_of("waste")
    _ = output("t correct {correction}")
    expect panels_by_block() == "17 17+19 20 21"
    expect status_of("blocks") == "4" and status_of("waste") == waste
  })
}

test "a row that's given another combination moves there, and a block stays whole if it can"
    with scenarios {
  (correction, blocks, combination, count) = each(
    ("panel=19 --set line=3", "17 19 20+17 21", "line=3", 1),
    ("panel=21 --set day=2027-02-07", "17+19 17+21 20", "line=2 day=2027-02-01..2027-02-07", 2),
    ("panel=20 --set defect=", "17 17+19 20 21", "defect=", 1),
    ("line=1 --set line=2 --set defect=chip", "17+19 17+20 21", "line=2 defect=chip", 5),
  )
  with_panels(panels, () => {
    _ = output("t correct {correction}")
    expect panels_by_block() == blocks and output("t check") == "ok\n"
    expect output("t query {combination} --count") == "{count}\n"
  })
}

test "a corrected text goes by the latest list of families" with scenarios {
  with_panels(panels, () => {
    _ = give_families("chip,impact dent,impact crack,edge split,edge")
    _ = output("t regroup --to defect:family")
    before = panels_by_block()
    expect output("t correct panel=19 --set defect=chip") == "corrected 1 row\n"
    expect panels_by_block() == before

    expect output("t correct defect.family=impact panel=20 --set defect=split")
      == "corrected 1 row\n"
    expect output("t query defect.family=edge") == panels_header + "1,2027-02-02,split,20,7\n"
    expect output("t delete defect.family=impact")
      == "deleted 4 rows: 3 blocks freed unread, 0 read\n"
  })
}

test "a paused regrouping takes a correction, and can be carried on" with scenarios {
  with_sample_table(() => {
    _ = output("t regroup --to day:week --step-size 1 --steps {each(0..7)}")
    expect output("t correct day=2027-01-05..2027-01-06 --set day=2027-01-12")
      == "corrected 3 rows\n"
    expected = lines_of(sample.replace("01-05", "01-12").replace("01-06", "01-12"))
    expect rows_of("t query") == expected

    expect output("t regroup").ends_with("waste 50.0%\n")
    expect rows_of("t query") == expected and output("t check") == "ok\n"
  })
}

test "a correction that's refused changes nothing, whether or not a row matches" with scenarios {
  term = each("line=1", "line=999")
  (rest, refusal) = each(
    ("--set line=3 --set shift=1", failure(1, "there's no column named shift")),
    ("--set line=3 --set line=3", failure(1, "line is set twice")),
    ("--set line", failure(1, "line: expected NAME=VALUE")),
    ("--set defect=scratch", failure(1, "defect has room for only 6 bytes")),
    ("--set day=2027-02-30", failure(1, "day needs a date such as 2027-01-31")),
    ("shift=1 --set line=3", failure(1, "there's no column named shift")),
    ("day=.. --set line=3", failure(1, "the range of day has no ends")),
    ("day=2027-01-05.. day=..2027-01-06 --set line=3", open_ranges_refusal("day")),
  )
  with_sample_table(() => {
    before = (contents_of("t/catalog"), contents_of("t/pages"))
    expect run_command("t correct {term} {rest}") == refusal
    expect (contents_of("t/catalog"), contents_of("t/pages")) == before
  })
}

test "a correction has to say which rows, and what to set" with scenarios {
  with_sample_table(() => {
    expect run_command("t correct {each("", "line=1", "--set line=3", "line=1 --set")}").exit_code
      == 2
    expect output("t query") == header + sample
  })
}
