// A frame wraps a record of the catalog file, so that a whole record can be told from a torn or
// damaged one. Its header has the file's generation, the body's size and checksum, and a checksum
// of those. That one also covers the frame's position, so a frame is only valid where it was put.
import crc

pub const header_size = 24

pub data Frame { generation: u64, body: [u8] }

fn header_checksum(fields: [u8], position: Size) -> u32 {
  crc.crc32c(crc.crc32c(0, u64(position).le_bytes()), fields)
}

pub fn Frame.encode(self, position: Size) -> List<u8> {
  var out = List<u8>()
  out.put_le64(@generation)
  out.put_le64(u64(@body.size))
  out.put_le32(crc.crc32c(0, @body))
  out.put_le32(header_checksum(out, position))
  out.extend(@body)
  out
}

pub fn Frame.stored_size(self) -> Size { header_size + @body.size }

// Returns none unless a whole, undamaged frame starts at `position`.
pub fn Frame.at(file: [u8], position: Size) -> Frame? {
  header = try file.slice(position, position + header_size)
  if header.load_le32(20) != header_checksum(header[..20], position) { return none }

  start = position + header_size
  body = try file.slice(start, start + try Size.of(header.load_le64(8)))
  if header.load_le32(16) != crc.crc32c(0, body) { return none }
  Frame { generation: header.load_le64(0), body }
}

// Returns the generation that the frame at the start of these bytes has, without checking it.
pub fn generation_of(header: [u8]) -> u64? { header.le64(0) }
