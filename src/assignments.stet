// The values that a correction gives to a row's columns.
import system
import ./columns { Column, cell_of, cell_start }
import ./definition { Definition }
import ./problems { refusal }

// Has the stored form of the new value of each column that's set.
pub type Assignments { cells: Map<Size, List<u8>> }

pub spec fn Assignments.is_for(self, columns: [Column]) -> Bool {
  every at, cell in @cells {
    columns.get(at) is some(column) and cell.size == column.kind.stored_size()
  }
}

// Says that `after` has the new value in each column that's set, and is otherwise as `before` was.
pub spec fn Assignments.turns(self, before: [u8], after: [u8], columns: [Column]) -> Bool {
  after.size == cell_start(columns, columns.size) and every at in 0..columns.size {
    cell_of(after, columns, at) == (@cells.get(at) else cell_of(before, columns, at))
  }
}

pub spec fn Assignments.applied_to(self, stored: [u8], columns: [Column]) -> List<u8> {
  decreases columns.size

  if columns.is_empty() { return [] }
  last = columns.size - 1
  @applied_to(stored, columns[..last]) + (@cells.get(last) else cell_of(stored, columns, last))
}

// Reads settings such as "size=40" and "defect=".
pub fn Assignments.parse(settings: [Text], definition: Definition) -> Assignments {
  claim if succeeds { result.is_for(definition.columns) }

  // No column is set unless it was named.
  claim if succeeds {
    every at, _ in result.cells {
      any setting in settings { setting.cut('=').0 == definition.columns[at].name }
    }
  }

  var cells = Map<Size, List<u8>>()
  for setting in settings {
    (name, some(value)) = setting.cut('=') else fail refusal("{setting}: expected NAME=VALUE")
    column = definition.column_named(name)
    if cells.has(column) { fail refusal("{name} is set twice") }
    cells[column] = stored_form(value, definition.columns[column])
  }

  Assignments { cells }
}

// An argument arrives with any bytes that aren't UTF-8 escaped, and an insert would refuse those.
fn stored_form(argument: Str, column: Column) -> List<u8> {
  claim if succeeds { result.size == column.kind.stored_size() }

  value = system.raw_name_bytes(argument).into_text()
    else fail refusal("the value of {column.name} isn't valid UTF-8")
  var cell = List<u8>()
  column.encode(value, edit cell)
  cell
}

// Returns a stored row with the new values in it.
pub fn Assignments.apply(self, stored: [u8], columns: [Column]) -> List<u8> {
  proved require @is_for(columns)
  claim identical(result, @applied_to(stored, columns))
  claim @turns(stored, result, columns)

  var row = List<u8>()
  for at, column in columns {
    invariant @turns(stored, row, columns[..at])
    invariant identical(row, @applied_to(stored, columns[..at]))

    if @cells.get(at) is some(cell) {
      row.extend(cell)
    } else {
      row.extend(stored[row.size..row.size + column.kind.stored_size()])
    }
  }

  row
}
