// Kills, power cuts, failing disks, and commands that run at the same time.
import sim
import tasks
import server/scenarios {
  check_all_or_nothing, check_concurrent, power_loss, run_command, start_command, write_file,
}
import ./helpers {
  create_defects, give_families, header, lines_of, output, rows_of, sample, status_of,
  with_sample_table, with_table_by_line,
}

test "whatever fails, an insert happens whole or not at all" with scenarios {
  with_sample_table(() => {
    check_all_or_nothing(
      "t insert",
      input: header + sample,
      reads: ["t query", "t status"],
      ignored_files: ["t/pages"],
    )
  })
}

test "whatever fails, a deletion happens whole or not at all" with scenarios {
  with_table_by_line(() => {
    command = each("u delete line=2", "u delete day=2027-01-05")
    check_all_or_nothing(command, reads: ["u query", "u status"], ignored_files: ["u/pages"])
  })
}

test "whatever fails, a correction happens whole or not at all" with scenarios {
  with_table_by_line(() => {
    command = "u correct day=2027-01-05 --set {each("defect=mura", "line=2")}"
    check_all_or_nothing(command, reads: ["u query", "u status"], ignored_files: ["u/pages"])
  })
}

test "whatever fails, an offer happens whole or not at all" with scenarios {
  with_sample_table(() => {
    _ = output("t regroup --to day:week --step-size 1 --steps 3")
    check_all_or_nothing(
      "t offer day:week,year",
      reads: ["t query", "t status", "t advise --waste-limit 100"],
      ignored_files: ["t/pages", "t/catalog"],
    )
  })
}

test "whatever fails, a table is created whole or not at all" with scenarios {
  with_table_by_line(
    () => check_all_or_nothing(create_defects, reads: ["t status"], ignored_files: ["t/pages"])
  )
}

test "whatever fails, a change to a paused regrouping happens whole or not at all" with scenarios {
  set_time_limit(120s)
  with_sample_table(() => {
    _ = output("t regroup --to day:week --step-size 1 --steps 3")
    check_all_or_nothing(
      each("t insert", "t delete day=2027-01-04", "t correct day=2027-01-04 --set line=2"),
      input: header + sample,
      reads: ["t query", "t status"],
      ignored_files: ["t/pages", "t/catalog"],
    )
  })
}

// Expects these rows, whether they're found through no index or through any one of them.
fn expect_rows(rows: Str) {
  expected = lines_of(rows)
  expect output("t check") == "ok\n"
  expect rows_of("t query") == expected
  expect rows_of("t query line=2") == expected.filter(row => row.starts_with("2,"))
  expect rows_of("t query day=2027-01-05") == expected.filter(row => row.contains("01-05"))
  expect rows_of("t query defect=dent") == expected.filter(row => row.ends_with("dent"))
}

const regroup = "t regroup --to day:week --step-size 2"
const extra = "2,2027-01-05,dent\n"

test "whatever fails, a regrouping loses and repeats no row, and can be finished" with scenarios {
  set_time_limit(120s)
  with_sample_table(() => {
    _ = simulate(() => run_command(regroup))
    expect_rows(sample)

    // What recovery made of the journal has to be safe to build on.
    _ = output("t insert", header + extra)
    power_loss()
    expect_rows(sample + extra)

    expect output(regroup).ends_with("waste 45.0%\n")
    power_loss()
    expect_rows(sample + extra)
    expect status_of("grouping") == "line:1 day:week defect:exact"
      and status_of("free blocks") == "0"
  })
}

test "whatever fails, the steps that a regrouping has reported are kept" with scenarios {
  with_sample_table(() => {
    _ = output("{regroup} --steps 1")
    result = simulate(() => run_command("t regroup --step-size 1 --steps 2"))
    power_loss()
    expect_rows(sample)
    if result.exit_code == 0 { expect status_of("grouping").ends_with("3 blocks to move)") }
  })
}

test "whatever fails, a correction that was reported is kept" with scenarios {
  with_sample_table(() => {
    result = simulate(() => run_command("t correct day=2027-01-05 --set day=2027-01-06"))
    power_loss()
    is_made = result.exit_code == 0 or rows_of("t query") != lines_of(sample)
    expect_rows(if is_made { sample.replace("01-05", "01-06") } else { sample })
  })
}

table Rival | arguments: Str {
  insert    | "t insert more.csv"
  delete    | "t delete day=2027-01-05"
  correct   | "t correct line=2 --set day=2027-01-05"
  query     | "t query"
  advise    | "t advise"
}

test "two commands at once act as if one ran after the other" (first: Rival, second: Rival)
    with scenarios {
  with_sample_table(() => {
    write_file("more.csv", header + extra)
    check_concurrent(first.arguments, second.arguments, reads: ["t query", "t check"])
  })
}

test "of two creates at once, one makes the table and the other is refused" with scenarios {
  with_table_by_line(() => check_concurrent(create_defects, "t create n:number --by n", reads: [
    "t status",
  ]))
}

test "queries and changes at the same time as two regroupings see each row once" with scenarios {
  set_time_limit(120s)
  with_sample_table(() => {
    commands = [
      regroup,
      "t regroup --to day:month --step-size 1",
      "t insert",
      "t delete day=2027-01-11",
      "t query line=1 day=..2027-01-10",
    ]
    results = simulate(
      only: [],
      () => tasks.map(commands, command => run_command(command, input: header + extra)),
    )
    expect results.all(result => result.exit_code == 0)

    kept = sample.replace("1,2027-01-11,dent\n", "")
    expect lines_of(results[4].stdout.trim_prefix(header))
      == lines_of(kept).filter(row => row.starts_with("1,"))
    expect_rows(kept + extra)
    expect not status_of("grouping").contains("regrouping")
  })
}

test "corrections at the same time as a regrouping are all kept" with scenarios {
  set_time_limit(120s)
  with_sample_table(() => {
    commands = [
      regroup,
      "t correct day=2027-01-05 --set defect=mura",
      "t correct line=2 --set line=3",
      "t query --count",
    ]
    reports = simulate(only: [], () => tasks.map(commands, command => output(command)))
    expect reports[1..] == ["corrected 2 rows\n", "corrected 2 rows\n", "10\n"]
    expect_rows(
      sample.replace("05,dent", "05,mura").replace("05,chip", "05,mura").replace("2,2027", "3,2027")
    )
    expect status_of("grouping") == "line:1 day:week defect:exact" and status_of("blocks") == "6"
  })
}

test "a regrouping lets in a command that's waiting, and carries on from its change"
    with scenarios {
  with_sample_table(() => {
    // The pause comes in the middle of a step, while the regrouping has the table locked.
    (_, rivals) = sim.pause_at_file_operation(
      each(40..60),
      1s,
      () => output(regroup),
      _ => {
        status = status_of("grouping")
        _ = output("t insert", header + extra)
        status
      },
    )
    expect rivals is some(status) and status.contains("regrouping")
    expect_rows(sample + extra)
    expect status_of("blocks") == "5"
  })
}

test "an insert that's saved doesn't look failed when nobody reads its report" with scenarios {
  with_sample_table(() => {
    write_file("more.csv", header + extra)
    process = start_command("t insert more.csv")
    process.close_output()
    expect process.wait_for_exit(10s) == 0
    expect_rows(sample + extra)
  })
}

// The sample's dents are in other, and its chips in edge.
fn with_sample_by_family(options: Str, scene: fn()) {
  with_sample_table(() => {
    _ = give_families("chip,edge crack,edge")
    _ = output("t regroup --to defect:family {options}")
    scene()
  })
}

const one_family = "chip,impact dent,impact"

test "whatever fails, a new list happens whole or not at all, with its regrouping" with scenarios {
  with_sample_by_family(each("", "--step-size 1 --steps 3"), () => {
    check_all_or_nothing(
      "t families defect",
      input: "value,family\nchip,impact\ndent,impact",
      reads: [
        "t families defect --show",
        "t status",
        "t blocks",
        "t query defect=dent",
        "t query defect.family=other",
      ],
      ignored_files: ["t/pages", "t/catalog"],
    )
  })
}

test "whatever fails, a regrouping to a new list loses and repeats no row" with scenarios {
  set_time_limit(120s)
  with_sample_by_family("", () => {
    _ = give_families(one_family)
    _ = simulate(() => run_command("t regroup --step-size 4"))
    power_loss()
    expect_rows(sample)
    expect rows_of("t query defect.family=impact") == lines_of(sample)
  })
}

test "a regrouping that's running finishes by the latest list and offer" with scenarios {
  with_sample_by_family("--steps 0", () => {
    (report, rivals) = sim.pause_at_file_operation(
      each(40..60),
      1s,
      () => output("{regroup} --to line:10"),
      _ => tasks.map(["t families defect", "t offer day:week"], command => {
        output(command, "value,family\nchip,impact\ndent,impact")
      }),
    )
    expect rivals is not none
    expect report.starts_with("regrouped to line:10 day:week defect:family in")
    expect report.ends_with("waste 37.5%\n") and not status_of("grouping").contains("regrouping")
    expect output("t blocks").lines()[1..].all(line => line.contains("defect.bucket=impact@"))
    expect_rows(sample)
  })
}

test "a new list and another command act as if one ran after the other" with scenarios {
  rival = each(
    "t insert more.csv",
    "t delete defect.family=other",
    "t query defect.family=other",
    "t offer defect:family",
  )
  with_sample_by_family("", () => {
    write_file("more.csv", header + extra)
    write_file("list.csv", "value,family\ndent,impact")
    check_concurrent("t families defect list.csv", rival, reads: ["t query", "t status", "t check"])
  })
}
