// Commands on a disk that can't read some of a table's blocks.
import system { Disk, OpenFile }
import server/scenarios { CommandResult, run_command }
import ./helpers { create_defects, failure, header, output, sample }
import ./main

// A block takes 90 bytes. A read fails if it takes in the first byte of one of these blocks.
data BadSectors { blocks: List<Int> }

BadSectors is Disk {
  forward open,
    open_like,
    open_to_change,
    open_above,
    save_target,
    draft,
    draft_in_turn,
    draft_like,
    create_to_replace,
    publish,
    copy_range,
    read_at_yielding,
    write_at,
    sync,
    sync_yielding,
    resize,
    reserve,
    truncate_and_reopen,
    size,
    stat_file,
    lock,
    is_locked,
    sync_parent,
    unlink,
    keep_open,
    free_space,
    close,
    real_path

  fn read_at(self, file: OpenFile, at: Int, edit into: [u8]) -> Disk.read_at {
    if @blocks.any(id => at <= id * 90 < at + into.size) { return :failed(:other) }
    Disk.read_at(file, at, edit into)
  }
}

fn with_unreadable_blocks(blocks: List<Int>, scene: fn()) {
  scenarios.run(() => with Disk = BadSectors { blocks } { main.main() }, autostart: false, () => {
    _ = output(create_defects)
    _ = output("t insert", header + sample)
    scene()
  })
}

fn unreadable(id: Int) -> Text {
  "block {id} can't be read: t/pages: the system reported an error"
}

test "a block that can't be read is named, hides no other rows, and can be dropped" with scenarios {
  with_unreadable_blocks([2], () => {
    others = header + sample.replace("1,2027-01-05,dent\n", "")
    expect run_command("t query") == CommandResult { ..failure(3, unreadable(2)), stdout: others }
    expect run_command("t check") == CommandResult {
      ..failure(3, "1 block can't be read"),
      stdout: "{unreadable(2)} (line=1 day=2027-01-05 defect=dent)\n",
    }

    expect output("t delete line=1 day=2027-01-05 defect=dent")
      == "deleted 1 row: 1 block freed unread, 0 read\n"
    expect output("t check") == "ok\n" and output("t query") == others
  })
}
