// The file of pages. A block is a run of neighboring pages, and each page has slots for whole rows.
// Rows are only ever written past a block's last one, so no write can harm a row that's saved.
import crc
import io
import ./block_map { Block, BlockId }
import ./columns { Column, Row }
import ./combinations { belongs }
import ./definition { Definition }
import ./packing { chunks_are_rows, rows_in }
import ./problems { damage }

pub type Pages {
  columns: List<Column>,
  page_size: Size,
  block_size: Size,
  pub readonly row_size: Size,
  rows_per_page: Size,
} where row_size >= 1 and rows_per_page >= 1 and rows_per_page * row_size <= page_size

pub fn Pages.new(definition: Definition) -> Pages {
  Pages {
    columns: definition.columns,
    page_size: definition.page_size,
    block_size: definition.page_size * definition.block_pages,
    row_size: definition.row_size(),
    rows_per_page: definition.rows_per_page(),
  }
}

spec fn Pages.slot_start(self, slot: Int) -> Int {
  page = slot / @rows_per_page
  page * @page_size + (slot - page * @rows_per_page) * @row_size
}

fn Pages.slot_offset(self, slot: Size) -> Size {
  claim result == @slot_start(slot)

  slot / @rows_per_page * @page_size + slot % @rows_per_page * @row_size
}

// So a write that starts at one slot spares all of those before it.
pub proof fn slots_never_overlap(pages: Pages, earlier: Int, later: Int) {
  claim if 0 <= earlier < later {
    pages.slot_start(earlier) + pages.row_size <= pages.slot_start(later)
  }
}

// The stored rows of a block. Only a read that has passed its checksum makes one.
pub type Contents { pub readonly id: BlockId, packed: List<u8>, row_size: Size } where row_size >= 1

pub spec fn Contents.row_list(self) -> List<List<u8>> { rows_in(@packed, @row_size) }

pub fn Contents.rows(self) -> ListParts<u8> {
  from self
  claim identical(result.remaining(), @row_list())

  proof chunks_are_rows(@packed, @row_size)
  @packed.chunks(@row_size)
}

pub fn Contents.row_count(self) -> Size {
  claim result == @row_list().size

  proof chunks_are_rows(@packed, @row_size)
  @packed.size.ceil_div(@row_size)
}

pub fn Pages.read(self, file: io.File, id: BlockId, block: Block) -> Contents {
  claim if succeeds { result.id == id and result.row_list().size == block.rows }
  claim if succeeds { crc.crc32c(0, result.packed) == block.checksum }

  used = file.read_exact(id * @block_size, @slot_offset(block.rows - 1) + @row_size)
    else fail damage("block {id} is cut short")

  var rows = List<u8>()
  for page in used.chunks(@page_size) { rows.extend(page.first_items(@rows_per_page * @row_size)) }
  if crc.crc32c(0, rows) != block.checksum { fail damage("block {id} fails its checksum") }

  contents = Contents { id, packed: rows, row_size: @row_size }
  if contents.row_count() != block.rows { panic("a read takes in just the block's rows") }
  contents
}

// Writes rows to the block's next slots. They aren't durable until the file is synced.
pub fn Pages.append(self, file: io.File, id: BlockId, edit block: Block, rows: [u8]) {
  require rows.size % @row_size == 0
  require rows.chunks(@row_size)
    .all(row => belongs(Row.decode(row, @columns), block.combination, @columns))
  claim block.combination == old block.combination and block.rows >= old block.rows
  claim if succeeds {
    io.File.write_at returned _
      and block.rows == old block.rows + rows_in(rows, @row_size).size
      and block.checksum == crc.crc32c(old block.checksum, rows)
  }

  // It writes only to this block, and only after the rows that it had.
  claim before io.File.write_at(_, at, bytes) {
    at == id * @block_size + @slot_start(old block.rows)
      and at + bytes.size <= (id + 1) * @block_size
  }

  start = @slot_offset(block.rows)
  var out = List<u8>()
  proof chunks_are_rows(rows, @row_size)
  for row in rows.chunks(@row_size) {
    out.grow_to(@slot_offset(block.rows) - start, 0)
    out.extend(row)
    block.rows += 1
  }

  if start + out.size > @block_size { panic("rows are only written to a block that has room") }

  // A block is written in full when it's claimed, so the file has no gaps (see `trim`).
  if start == 0 { out.grow_to(@block_size, 0) }
  block.checksum = crc.crc32c(block.checksum, rows)
  file.write_at(id * @block_size + start, out)
}

// Gives the room after the first `blocks` blocks back to the file system. A change has to
// start with this too. If a sync has failed, a disk may never again save the parts of the file that
// were new to it, unless they're cut off first.
pub fn Pages.trim(self, file: io.File, blocks: Size) {
  claim before io.File.resize(_, size) { size == blocks * @block_size }

  if file.size() > blocks * @block_size { file.resize(blocks * @block_size) }
}
