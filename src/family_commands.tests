// Commands on a table whose defects have families.
import server/scenarios { CommandResult, run_command, write_file }
import ./helpers {
  contents_of, failure, give_families, header, lines_of, output, rows_of, sample, with_empty_table,
  with_sample_table, with_table,
}

const list_header = "value,family\n"

test "a list is counted with other, and replaces the one before" with scenarios {
  with_sample_table(() => {
    expect give_families("smear,surface chip,edge crack,edge") == "defect has 3 families\n"
    expect give_families("dent,other chip,edge") == "defect has 2 families\n"
    expect output("t families defect --show") == list_header + "chip,edge\ndent,other\n"
    expect give_families("") == "defect has 1 family\n"
    expect output("t families defect --show") == list_header
  })
}

test "a list is shown in byte order, in a form that can be given again" with scenarios {
  with_empty_table(() => {
    write_file("list.csv", "family,value\r\nx,é\r\n\r\n\"a,\"\"b\",b\r\nx,\r\nx,\"Z\n\"\r\n")
    _ = output("t families defect list.csv")
    shown = list_header + ",x\n\"Z\n\",x\nb,\"a,\"\"b\"\né,x\n"
    expect output("t families defect --show") == shown
    _ = output("t families defect", shown)
    expect output("t families defect --show") == shown
  })
}

test "a list that's refused changes nothing" with scenarios {
  no_header = "the first line has to name the list's columns, as in value,family"
  (input, message) = each(
    ("{list_header}chip,edge\ndent,edge\nchip,edge", "line 4: that value is listed twice"),
    ("{list_header}chip,other\nchip,edge", "line 3: that value is listed twice"),
    ("{list_header}éééa,edge", "line 2: defect has room for only 6 bytes"),
    ("{list_header}chip,", "line 2: a family needs a name"),
    ("{list_header}chip", "line 2: a row has a different number of cells than the header"),
    ("{list_header}chip,\"edge", "line 2: a quote isn't closed"),
    ("value,family,note\n", no_header),
    ("chip,edge\n", no_header),
    ("\n", no_header),
    ("", no_header),
  )
  with_sample_table(() => {
    _ = give_families("dent,impact")
    before = contents_of("t/catalog")
    expect run_command("t families defect", input: input) == failure(1, message)
    expect contents_of("t/catalog") == before
  })
}

test "each text attribute has its own list, and nothing else has one" with scenarios {
  with_table("t create n:number a:text:4 b:text:4 c:text:4 --by n --by a --by b", () => {
    _ = output("t families a", list_header + "x,y")
    expect run_command("t families b --show") == failure(1, "b has no list of families")
    _ = output("t families b", list_header + "x,z")
    expect output("t families a --show") == list_header + "x,y\n"
    expect run_command("t families a list.csv --show").exit_code == 2

    for (name, message) in [
      ("n", "n isn't a text, so it can't have families"),
      ("c", "the table isn't grouped by c"),
      ("d", "there's no column named d"),
    ] {
      expect run_command("t families {name}", input: list_header) == failure(1, message)
      expect run_command("t families {name} --show") == failure(1, message)
    }
  })
}

test "a family's term is one more choice, and goes by the latest list" with scenarios {
  with_sample_table(() => {
    chips = lines_of(sample).filter(row => row.ends_with("chip"))
    _ = give_families("chip,edge crack,edge")
    expect rows_of("t query defect.family=edge") == chips
    expect rows_of("t query defect.family=edge defect=dent") == lines_of(sample)
    expect run_command("t query defect.family=other line=1 --count --explain")
      == CommandResult { stdout: "8\n", stderr: "read 0 of 7 blocks\n" }

    _ = give_families("dent,edge chip,other")
    _ = output("t insert", header + "3,2027-01-04,mura")
    expect rows_of("t query defect.family=other") == chips + ["3,2027-01-04,mura"]
    expect output("t delete defect.family=edge")
      == "deleted 8 rows: 5 blocks freed unread, 0 read\n"
  })
}

test "an unknown family is refused, as other is until there's a list" with scenarios {
  with_sample_table(() => {
    expect run_command("t delete defect.family=other")
      == failure(1, "defect has no family named other")
    _ = give_families("chip,edge")
    _ = give_families("chip,rim")
    expect run_command("t delete defect=dent defect.family=edge")
      == failure(1, "defect has no family named edge")
    expect run_command("t delete line.family=rim") == failure(1, "line has no family named rim")
    expect rows_of("t query") == lines_of(sample)
  })
}
