// Stored rows are passed around end to end. This is how claims speak of the rows in such a run.

pub spec fn rows_in(packed: [u8], row_size: Int) -> List<List<u8>> {
  decreases packed.size

  if packed.size == 0 or row_size <= 0 { return [] }
  end = min(row_size, packed.size)
  [packed[..end]] + rows_in(packed[end..], row_size)
}

pub fn run_of(rows: [List<u8>], row_size: Size) -> List<u8> {
  require row_size >= 1, rows.all(row => row.size == row_size)
  claim identical(rows_in(result, row_size), rows) and result.size % row_size == 0

  var run = List<u8>()
  for row in rows {
    proof rows_join(run, row, row_size)
    run.extend(row)
  }

  run
}

// The code takes a run apart by `chunks`.
pub proof fn chunks_are_rows(packed: [u8], row_size: Size) {
  require row_size >= 1, packed.size <= Size.max_items()
  claim identical(packed.chunks(row_size).remaining(), rows_in(packed, row_size))

  if packed.size > 0 {
    chunks_are_rows(packed[min(row_size, packed.size)..], row_size)
  }
}

// Joining two runs, or cutting one between two rows, keeps its rows.
pub proof fn rows_join(first: [u8], second: [u8], row_size: Int) {
  require row_size >= 1, first.size % row_size == 0
  claim identical(
    rows_in(first + second, row_size),
    rows_in(first, row_size) + rows_in(second, row_size),
  )

  if first.size > 0 { rows_join(first[row_size..], second, row_size) }
}
