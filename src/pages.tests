import crc
import io
import sim
import system { FakeDisk }
import tasks
import ./combinations { Bucket }
import ./problems { Damage }

with Fs, Disk, FileInfo, FileControl = FakeDisk.new()

// A row takes 4 bytes, so each of a block's two pages has two slots and a byte to spare.
fn small_pages() -> Pages { Pages(Definition.parse(["day:date"], ["day"], 9, 2, 25)) }

test "rows fill a block's slots, and none straddles two pages" {
  file = io.open_to_write("pages")
  var block = Block { combination: [], rows: 0, checksum: 0 }
  small_pages().append(file, 1, edit block, "aaaa")
  small_pages().append(file, 1, edit block, "bbbbcccc")
  expect file.read_all()[18..] == "aaaabbbb\0cccc\0\0\0\0\0".bytes
  expect small_pages().read(file, 1, block).packed == "aaaabbbbcccc".bytes
}

test "a block that's changed or cut short is reported" {
  file = io.open_to_write("pages")
  block = Block { combination: [], rows: 1, checksum: crc.crc32c(0, "aaaa") }
  file.write_at(0, "aab")
  expect small_pages().read(file, 0, block) fails Damage { message: "block 0 is cut short" }
  file.write_at(3, "a")
  expect small_pages().read(file, 0, block) fails Damage { message: "block 0 fails its checksum" }
}

test "a row isn't written to another combination's block, or to a full one" {
  sim.allow_panics(1)
  (day, rows) = each((7, 0), (0, 4))
  expect tasks.isolated(() => {
    var block = Block {
      combination: [Bucket { column: 0, span: :range(day, day) }],
      rows,
      checksum: 0,
    }

    small_pages().append(io.open_to_write("pages"), 0, edit block, [0, 0, 0, 0])
  }) fails tasks.StopReport { .. }

  expect io.read("pages").is_empty()
}
