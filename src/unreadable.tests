// Commands on a disk that can't read some of a table's blocks.
import system { Disk, OpenFile }
import server/scenarios { CommandResult, run_command }
import ./helpers { create_defects, failure, flip_bit, header, output, sample }
import ./main

// A block takes 90 bytes. A read fails if it takes in the first byte of one of these blocks.
data BadSectors { blocks: List<Int> }

BadSectors is Disk {
  forward open,
    open_like,
    open_to_change,
    open_above,
    save_target,
    draft,
    draft_in_turn,
    draft_like,
    create_to_replace,
    publish,
    copy_range,
    read_at_yielding,
    write_at,
    sync,
    sync_yielding,
    resize,
    reserve,
    truncate_and_reopen,
    size,
    stat_file,
    lock,
    is_locked,
    sync_parent,
    unlink,
    keep_open,
    free_space,
    close,
    real_path

  fn read_at(self, file: OpenFile, at: Int, edit into: [u8]) -> Disk.read_at {
    if @blocks.any(id => at <= id * 90 < at + into.size) { return :failed(:other) }
    Disk.read_at(file, at, edit into)
  }
}

fn with_unreadable_blocks(blocks: List<Int>, scene: fn()) {
  scenarios.run(() => with Disk = BadSectors { blocks } { main.main() }, autostart: false, scene)
}

fn unreadable(id: Int) -> Text {
  "block {id} can't be read: t/pages: the system reported an error"
}

test "a block that can't be read is named, hides no other rows, and can be dropped" with scenarios {
  with_unreadable_blocks([2], () => {
    _ = output(create_defects)
    _ = output("t insert", header + sample)
    others = header + sample.replace("1,2027-01-05,dent\n", "")
    expect run_command("t query") == CommandResult { ..failure(3, unreadable(2)), stdout: others }
    expect run_command("t check") == CommandResult {
      ..failure(3, "1 block can't be read"),
      stdout: "{unreadable(2)} (line=1 day=2027-01-05 defect=dent)\n",
    }

    expect output("t delete line=1 day=2027-01-05 defect=dent")
      == "deleted 1 row: 1 block freed unread, 0 read\n"
    expect output("t check") == "ok\n" and output("t query") == others
  })
}

test "a block that can't be read stops a correction, and nothing is corrected" with scenarios {
  with_unreadable_blocks([2], () => {
    _ = output(create_defects)
    _ = output("t insert", header + sample)
    before = (run_command("t query"), output("t blocks"))
    expect run_command("t correct line=1 --set defect=mura")
      == failure(3, "t/pages: the system reported an error")
    expect (run_command("t query"), output("t blocks")) == before
  })
}

type Health = sound | damaged | unreadable
type Healths = List<Health> where it.size <= 6
type Line = Size where it <= 6

fn blocks_that_are(wanted: Health, healths: [Health]) -> List<Int> {
  List.filled_by(healths.size, id => Int(id)).filter(id => healths[id] == wanted)
}

fn rows_of_line(line: Int) -> Text { "{line},0\n{line},1\n" }

// Block n has the rows of line n.
fn with_blocks(healths: [Health], scene: fn()) {
  with_unreadable_blocks(blocks_that_are(:unreadable, healths), () => {
    _ = output("t create line:number panel:number --by line --page-size 90 --block-pages 1")
    _ = output("t insert", "line,panel\n" + List.filled_by(healths.size, rows_of_line).join(""))
    for id in blocks_that_are(:damaged, healths) { flip_bit("t/pages", id * 90) }
    scene()
  })
}

// How a command ends, given what it has to say of damaged blocks and of unreadable ones.
fn ending(of_damaged: Text?, of_unreadable: Text?) -> CommandResult {
  message = [of_damaged, of_unreadable].filter_map(part => part).join(", and ")
  if of_damaged is not none { return failure(4, "the table is damaged: {message}") }
  if of_unreadable is not none { failure(3, message) } else { CommandResult {} }
}

test "whichever blocks are bad, a query prints the others' rows, and fails if it needed one" (
  healths: Healths,
  first_line: Line,
) with scenarios {
  with_blocks(healths, () => {
    sound = blocks_that_are(:sound, healths).filter(id => id >= first_line)
    expected = ending(
      blocks_that_are(:damaged, healths)
        .first_where(id => id >= first_line)
        .map(id => "block {id} fails its checksum"),
      blocks_that_are(:unreadable, healths).first_where(id => id >= first_line).map(unreadable),
    )
    expect run_command("t query line={first_line}.. panel=1")
      == CommandResult { ..expected, stdout: "line,panel\n" + sound.map(id => "{id},1\n").join("") }
    expect run_command("t query line={first_line}.. panel=1 --count")
      == if expected.exit_code == 0 { CommandResult { stdout: "{sound.size}\n" } } else { expected }

    // Whole blocks are counted unread.
    expect output("t query --count") == "{2 * healths.size}\n"
  })
}

test "whichever blocks are bad, a check names each, and dropping those leaves a sound table" (
  healths: Healths,
) with scenarios {
  with_blocks(healths, () => {
    var lines = ""
    for id, health in healths {
      if health is :damaged { lines.add("block {id} fails its checksum (line={id})\n") }
      if health is :unreadable { lines.add("{unreadable(id)} (line={id})\n") }
    }

    damaged = blocks_that_are(:damaged, healths)
    unread = blocks_that_are(:unreadable, healths)
    expected = ending(
      damaged.first().map(_ => "{damaged.size.with_noun("block is", "blocks are")} at fault"),
      unread.first().map(_ => "{unread.size.with_noun("block", "blocks")} can't be read"),
    )
    expect run_command("t check")
      == CommandResult { ..expected, stdout: if lines.is_empty() { "ok\n" } else { lines } }

    for id in damaged + unread {
      expect output("t delete line={id}") == "deleted 2 rows: 1 block freed unread, 0 read\n"
    }

    expect output("t check") == "ok\n"
    expect output("t query")
      == "line,panel\n" + blocks_that_are(:sound, healths).map(rows_of_line).join("")
  })
}
