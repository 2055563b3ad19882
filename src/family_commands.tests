// Commands on a table whose defects have families.
import server/scenarios { CommandResult, run_command, write_file }
import ./helpers {
  contents_of, failure, flip_bit, give_families, header, lines_of, output, rows_of, sample,
  status_of, with_empty_table, with_sample_table, with_table,
}

const list_header = "value,family\n"

test "a list is counted with other, and replaces the one before" with scenarios {
  with_sample_table(() => {
    expect give_families("smear,surface chip,edge crack,edge") == "defect has 3 families\n"
    expect give_families("dent,other chip,edge") == "defect has 2 families\n"
    expect output("t families defect --show") == list_header + "chip,edge\ndent,other\n"
    expect give_families("") == "defect has 1 family\n"
    expect output("t families defect --show") == list_header
  })
}

test "a list is shown in byte order, in a form that can be given again" with scenarios {
  with_empty_table(() => {
    write_file("list.csv", "family,value\r\nx,é\r\n\r\n\"a,\"\"b\",b\r\nx,\r\nx,\"Z\n\"\r\n")
    _ = output("t families defect list.csv")
    shown = list_header + ",x\n\"Z\n\",x\nb,\"a,\"\"b\"\né,x\n"
    expect output("t families defect --show") == shown
    _ = output("t families defect", shown)
    expect output("t families defect --show") == shown
  })
}

test "a list that's refused changes nothing" with scenarios {
  no_header = "the first line has to name the list's columns, as in value,family"
  (input, message) = each(
    ("{list_header}chip,edge\ndent,edge\nchip,edge", "line 4: that value is listed twice"),
    ("{list_header}chip,other\nchip,edge", "line 3: that value is listed twice"),
    ("{list_header}éééa,edge", "line 2: defect has room for only 6 bytes"),
    ("{list_header}chip,", "line 2: a family needs a name"),
    ("{list_header}chip", "line 2: a row has a different number of cells than the header"),
    ("{list_header}chip,\"edge", "line 2: a quote isn't closed"),
    ("value,family,note\n", no_header),
    ("chip,edge\n", no_header),
    ("\n", no_header),
    ("", no_header),
  )
  with_sample_table(() => {
    _ = give_families("dent,impact")
    before = contents_of("t/catalog")
    expect run_command("t families defect", input: input) == failure(1, message)
    expect contents_of("t/catalog") == before
  })
}

test "each text attribute has its own list, and nothing else has one" with scenarios {
  with_table("t create n:number a:text:4 b:text:4 c:text:4 --by n --by a --by b", () => {
    _ = output("t families a", list_header + "x,y")
    expect run_command("t families b --show") == failure(1, "b has no list of families")
    _ = output("t families b", list_header + "x,z")
    expect output("t families a --show") == list_header + "x,y\n"
    expect run_command("t families a list.csv --show").exit_code == 2

    for (name, message) in [
      ("n", "n isn't a text, so it can't have families"),
      ("c", "the table isn't grouped by c"),
      ("d", "there's no column named d"),
    ] {
      expect run_command("t families {name}", input: list_header) == failure(1, message)
      expect run_command("t families {name} --show") == failure(1, message)
    }
  })
}

test "a family's term is one more choice, and goes by the latest list" with scenarios {
  with_sample_table(() => {
    chips = lines_of(sample).filter(row => row.ends_with("chip"))
    _ = give_families("chip,edge crack,edge")
    expect rows_of("t query defect.family=edge") == chips
    expect rows_of("t query defect.family=edge defect=dent") == lines_of(sample)
    expect run_command("t query defect.family=other line=1 --count --explain")
      == CommandResult { stdout: "8\n", stderr: "read 0 of 7 blocks\n" }

    _ = give_families("dent,edge chip,other")
    _ = output("t insert", header + "3,2027-01-04,mura")
    expect rows_of("t query defect.family=other") == chips + ["3,2027-01-04,mura"]
    expect output("t delete defect.family=edge")
      == "deleted 8 rows: 5 blocks freed unread, 0 read\n"
  })
}

test "an unknown family is refused, as other is until there's a list" with scenarios {
  with_sample_table(() => {
    expect run_command("t delete defect.family=other")
      == failure(1, "defect has no family named other")
    _ = give_families("chip,edge")
    _ = give_families("chip,rim")
    expect run_command("t delete defect=dent defect.family=edge")
      == failure(1, "defect has no family named edge")
    expect run_command("t delete line.family=rim") == failure(1, "line has no family named rim")
    expect rows_of("t query") == lines_of(sample)
  })
}

const mixed = """
  1,2027-01-04,chip
  1,2027-01-04,crack
  1,2027-01-04,smear
  1,2027-01-04,dent
  1,2027-01-04,mura
  1,2027-01-05,crack

  """

// The blocks hold edge, surface and other on one day, and edge on the next.
fn with_family_table(scene: fn()) {
  with_empty_table(() => {
    _ = give_families("chip,edge crack,edge smear,surface haze,surface")
    _ = output("t regroup --to defect:family")
    _ = output("t insert", header + mixed)
    scene()
  })
}

fn blocks_read(terms: Str) -> Text { run_command("t query {terms} --count --explain").stderr }

test "only the first list changes what's offered" with scenarios {
  with_sample_table(() => {
    expect run_command("u create a:text:4 --by a:exact,family")
      == failure(1, "a grain of a is one of: exact")
    _ = give_families("chip,edge")
    expect output("t advise").contains("line:1 day:day defect:family")
    expect run_command("t offer defect:family,exact").exit_code == 1
    _ = output("t offer defect:exact")
    _ = give_families("chip,rim")
    expect not output("t advise").contains("family")
  })
}

test "each family is one bucket, and rows keep their own texts" with scenarios {
  with_family_table(() => {
    expect rows_of("t query") == lines_of(mixed)
    expect output("t blocks") == """
      block  rows  combination
          0     2  line=1 day=2027-01-04 defect.bucket=edge@2
          1     1  line=1 day=2027-01-04 defect.bucket=surface@3
          2     2  line=1 day=2027-01-04 defect.bucket=other@1
          3     1  line=1 day=2027-01-05 defect.bucket=edge@2

      """
  })
}

test "a family of one text keeps that text's blocks" with scenarios {
  with_sample_table(() => {
    _ = give_families("chip,edge dent,impact")
    expect output("t regroup --to defect:family").contains(" in 0 steps")
  })
}

test "a block is only read if the terms name some of its texts, and not all" with scenarios {
  with_family_table(() => {
    for (terms, read) in [
      ("day=2027-01-04", 0),
      ("defect.family=edge defect.family=other", 0),
      ("defect=chip defect=crack", 0),
      ("defect=chip", 2),
      ("defect=mura defect=dent", 1),
      ("defect=toolong", 0),
    ] {
      expect blocks_read(terms) == "read {read} of 4 blocks\n"
    }

    expect output("t delete defect=chip") == "deleted 1 row: 0 blocks freed unread, 2 read\n"
    expect rows_of("t query") == lines_of(mixed).filter(row => not row.ends_with("chip"))
  })
}

test "the terms may name all of an earlier list's bucket together" with scenarios {
  with_family_table(() => {
    _ = give_families("chip,impact dent,impact smear,surface haze,surface")
    for (terms, read) in [
      ("defect.family=impact", 3),
      ("defect.family=impact defect=crack", 1),
      ("defect.family=other", 3),
      ("defect.family=other defect=dent", 2),
      ("defect.family=other defect.family=impact", 0),
    ] {
      expect blocks_read(terms) == "read {read} of 4 blocks\n"
    }
  })
}

test "what a check names drops the damaged block, whatever list has come since" with scenarios {
  (id, lost) = each((0, "chip crack"), (2, "dent mura"))
  with_family_table(() => {
    flip_bit("t/pages", id * 90)
    report = run_command("t check").stdout
    _ = give_families("chip,surface smear,edge dent,edge")
    expect run_command("t check").stdout == report

    terms = (report.cut('(').1 else panic("a block is damaged")).trim_suffix(")\n")
    expect output("t delete {terms}") == "deleted 2 rows: 1 block freed unread, 0 read\n"
    expect rows_of("t query")
      == lines_of(mixed).filter(row => not lost.words().any(text => row.ends_with("04,{text}")))

    _ = give_families("")
    expect output("t delete {terms}").starts_with("deleted 0 rows")
  })
}

test "a bucket's term has to be just as it was printed" with scenarios {
  with_family_table(() => {
    for label in ["edge", "surface@2", "edge@3", "edge@02", "@2", "edge@-2", "edge@9"] {
      expect run_command("t delete defect.bucket={label}")
        == failure(1, "defect has no bucket named {label}")
    }
  })
}

fn expect_bucket_named(name: Str) {
  with_empty_table(() => {
    cell = "\"{name.replace("\"", "\"\"")}\""
    _ = output("t families defect", "{list_header}a,{cell}\nb,{cell}")
    _ = output("t regroup --to defect:family")
    _ = output("t insert", header + "1,2027-01-04,a")
    (_, some(terms)) = output("t blocks").lines()[1].cut_text("  1  ") else panic("it has a row")
    expect output("t delete {terms}") == "deleted 1 row: 1 block freed unread, 0 read\n"
  })
}

type FamilyName = Text where not it.is_empty()

test "whatever a family is called, its block's terms drop it" (name: FamilyName) with scenarios {
  expect_bucket_named(name)
}

test "so do those of one whose name is awkward on a command line" with scenarios {
  expect_bucket_named(each<Text>(" ", "a=b@1", "it's", "\r\n", "a\0b", "é".repeat(99)))
}

test "a new list starts a regrouping just if some block's bucket is no longer a family"
    with scenarios {
  (list, to_move) = each(
    ("haze,surface chip,edge crack,edge smear,surface", ""),
    ("chip,surface crack,surface smear,rim haze,rim dent,other", ""),
    ("chip,edge crack,edge smear,surface haze,surface pit,hole", " (regrouping, 1 block to move)"),
    ("chip,edge crack,edge smear,edge haze,edge", " (regrouping, 3 blocks to move)"),
    ("", " (regrouping, 4 blocks to move)"),
  )
  with_family_table(() => {
    before = output("t blocks")
    _ = give_families(list)
    expect status_of("grouping") == "line:1 day:day defect:family{to_move}"
    expect output("t blocks") == before

    if not to_move.is_empty() { _ = output("t regroup") }
    expect status_of("grouping") == "line:1 day:day defect:family"
    expect rows_of("t query") == lines_of(mixed)
  })
}

test "a list that comes back finds its buckets again" with scenarios {
  with_family_table(() => {
    _ = give_families("chip,impact")
    _ = give_families("chip,edge crack,edge smear,surface haze,surface")
    _ = output("t insert", header + "1,2027-01-04,chip\n1,2027-01-04,pit")
    expect status_of("blocks") == "4"
    expect output("t regroup").starts_with("regrouped to line:1 day:day defect:family in 0 steps")
  })
}

test "earlier lists don't pile up, and a forgotten bucket's term names no other" with scenarios {
  with_family_table(() => {
    size_before = contents_of("t/catalog").size
    for round in 0..20 {
      _ = give_families("chip,edge crack,edge t{round},edge")
      _ = output("t regroup")
    }

    expect contents_of("t/catalog").size < 2 * size_before
    expect run_command("t delete defect.bucket=edge@2")
      == failure(1, "defect has no bucket named edge@2")
  })
}

test "types are grouped, reclassified, advised on and deleted by family" with scenarios {
  options = "--by day:day,week --by defect --page-size 56 --block-pages 1"
  with_table("t create day:date defect:text:8 {options}", () => {
    write_file(
      "families.csv",
      list_header + "chip,edge\ncrack,edge\nscratch,surface\nsmear,surface\n",
    )
    expect output("t families defect families.csv") == "defect has 3 families\n"
    expect output("t regroup --to defect:family")
      == "regrouped to day:day defect:family in 0 steps: waste 0.0%\n"

    rows = "chip chip chip crack scratch smear scratch dent mura mura".words()
        .map(defect => "2027-01-04,{defect}\n")
      + "crack scratch smear mura".words().map(defect => "2027-01-05,{defect}\n")
    expect output("t insert", "day,defect\n" + rows.join("")) == "inserted 14 rows\n"
    expect give_families("chip,impact crack,impact dent,impact scratch,surface")
      == "defect has 3 families\n"
    expect output("t offer day:day") == ""
    expect output("t advise --waste-limit 50") == """
      grouping               combinations  blocks  waste
      day:day defect:exact             10      10  65.0%
      day:day defect:family             6       7  50.0%  current, recommended

      """
    expect output("t delete defect.family=impact")
      == "deleted 6 rows: 2 blocks freed unread, 2 read\n"
  })
}
