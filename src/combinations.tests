import ./columns { Row }

test "a row's combination has its bucket for each attribute" {
  definition =
    Definition.parse(["line:number", "day:date", "defect:text:8"], ["defect", "day"], 100, 1, 25)
  var bytes = List<u8>()
  for at, cell in ["3", "2027-01-08", "dent"] { definition.columns[at].encode(cell, edit bytes) }
  row = Row.decode(bytes, definition.columns)

  by_week = combination_of(row, definition, [0, 1])
  expect combination_label(by_week, definition.columns) == "defect=dent day=2027-01-04..2027-01-10"
  expect belongs(row, by_week, definition.columns)
  expect not belongs(
    row,
    [by_week[0], Bucket { column: 0, span: :range(4, 9) }],
    definition.columns,
  )
}
