// Changes on a disk that has little or no room left.
import server/scenarios { main_host, read_file_bytes, run_command, write_file }
import ./helpers {
  failure, header, lines_of, output, pages_size, rows_of, sample, with_sample_table,
}

fn set_free_bytes(bytes: Int) {
  main_host().edit_disk(disk => { disk.free_bytes = bytes })
}

// Each of these rows needs a block of its own, which takes 90 bytes.
fn rows_of_new_lines(count: Size) -> Text {
  List.filled_by(count, at => "{100 + at},2027-01-04,dent\n").join("")
}

test "an insert that fills the disk gives the room back" with scenarios {
  with_sample_table(() => {
    set_free_bytes(1000)
    expect run_command("t insert", input: header + rows_of_new_lines(20))
      == failure(3, "t/pages: the disk is full")
    expect pages_size() == 7 * 90
  })
}

test "a day can be dropped after a regrouping has filled the disk" with scenarios {
  with_sample_table(() => {
    // One step is journaled, and then another is killed once its rows have taken all the room.
    _ = output("t regroup --to day:week --step-size 1 --steps 1")
    pages = read_file_bytes("t/pages") else panic("the file exists")
    write_file("t/pages", pages + List.filled(1000, u8(0)))
    set_free_bytes(0)

    _ = output("t delete day=2027-01-11")
    expect rows_of("t query") == lines_of(sample).filter(row => not row.contains("01-11"))
  })
}
