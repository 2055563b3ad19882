// Changes on a disk that has little or no room left.
import server/scenarios { CommandResult, main_host, run_command, write_file }
import ./helpers {
  contents_of, failure, header, lines_of, output, pages_size, rows_of, sample, status_of,
  with_sample_table,
}

fn set_free_bytes(bytes: Int) {
  main_host().edit_disk(disk => { disk.free_bytes = bytes })
}

// Each of these rows needs a block of its own, which takes 90 bytes.
fn rows_of_new_lines(count: Size) -> Text {
  List.filled_by(count, at => "{100 + at},2027-01-04,dent\n").join("")
}

test "an insert that fills the disk gives the room back" with scenarios {
  with_sample_table(() => {
    set_free_bytes(1000)
    expect run_command("t insert", input: header + rows_of_new_lines(20))
      == failure(3, "t/pages: the disk is full")
    expect pages_size() == 7 * 90
  })
}

test "a day can be dropped after a regrouping has filled the disk" with scenarios {
  with_sample_table(() => {
    // One step is journaled, and then another is killed once its rows have taken all the room.
    _ = output("t regroup --to day:week --step-size 1 --steps 1")
    write_file("t/pages", contents_of("t/pages") + List.filled(1000, u8(0)))
    set_free_bytes(0)

    _ = output("t delete day=2027-01-11")
    expect rows_of("t query") == lines_of(sample).filter(row => not row.contains("01-11"))
  })
}

table Change | arguments: Str {
  insert     | "t insert"
  delete     | "t delete day=2027-01-05"
  correct    | "t correct line=1 --set defect=mura"
  step       | "t regroup --to day:day --step-size 2 --steps 1"
}

type Steps = Int where 0 <= it <= 4
type FreeBytes = Int where 0 <= it <= 1500

// The table is on its way from months to days, which take more room.
fn with_paused_table(steps: Steps, scene: fn()) {
  with_sample_table(() => {
    _ = output("t regroup --to day:month")
    _ = output("t regroup --to day:day --step-size 1 --steps {steps}")
    scene()
  })
}

fn Change.run(self) -> CommandResult {
  run_command(@arguments, input: header + rows_of_new_lines(5))
}

fn room_needed() -> Int {
  ["blocks", "free blocks"].sum(
    label => 90 * (status_of(label).to_int() else panic("it's a count"))
  )
}

test "however little room there is, a change keeps none that the table doesn't need" (
  steps: Steps,
  change: Change,
  free_bytes: FreeBytes,
) with scenarios {
  with_paused_table(steps, () => {
    size_before = pages_size()
    set_free_bytes(free_bytes)
    result = change.run()
    expect pages_size() <= max(size_before, room_needed())
    if result.exit_code != 0 {
      expect result.exit_code == 3 and result.stderr.ends_with("the disk is full\n")
      expect rows_of("t query") == lines_of(sample)
    }
  })
}

test "the room that a killed change took is as good as free" (
  steps: Steps,
  change: Change,
  room: FreeBytes,
) with scenarios {
  with_paused_table(steps, () => {
    pages = contents_of("t/pages")
    catalog = contents_of("t/catalog")
    set_free_bytes(room)
    with_free_room = change.run()

    set_free_bytes(1_000_000)
    write_file("t/catalog", catalog)
    write_file("t/pages", pages + List.filled(room, u8(0)))
    set_free_bytes(0)
    expect change.run() == with_free_room
  })
}

test "making room cuts off no block that comes back if the last step is lost" with scenarios {
  with_sample_table(() => {
    // The step moves the file's last block into one of two holes.
    _ = output("t delete line=1 day=2027-01-04")
    rows = rows_of("t query")
    _ = output("t regroup --to day:day --step-size 1 --steps 1")
    set_free_bytes(0)
    expect run_command("t delete line=2") == failure(3, "t/catalog: the disk is full")

    set_free_bytes(1_000_000)
    catalog = contents_of("t/catalog")
    write_file("t/catalog", catalog[..catalog.size - 1])
    expect rows_of("t query") == rows
  })
}
