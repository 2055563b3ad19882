// The values that a correction gives to a row's columns.
import system
import ./columns { Column }
import ./definition { Definition }
import ./problems { refusal }

// Has the stored form of the new value of each column that's set.
pub type Assignments { cells: Map<Size, List<u8>> }

// Reads settings such as "size=40" and "defect=".
pub fn Assignments.parse(settings: [Text], definition: Definition) -> Assignments {
  var cells = Map<Size, List<u8>>()
  for setting in settings {
    (name, some(value)) = setting.cut('=') else fail refusal("{setting}: expected NAME=VALUE")
    column = definition.column_named(name)
    if cells.has(column) { fail refusal("{name} is set twice") }
    cells[column] = stored_form(value, definition.columns[column])
  }

  Assignments { cells }
}

// An argument arrives with any bytes that aren't UTF-8 escaped, and an insert would refuse those.
fn stored_form(argument: Str, column: Column) -> List<u8> {
  value = system.raw_name_bytes(argument).into_text()
    else fail refusal("the value of {column.name} isn't valid UTF-8")
  var cell = List<u8>()
  column.encode(value, edit cell)
  cell
}

// Returns a stored row with the new values in it.
pub fn Assignments.apply(self, stored: [u8], columns: [Column]) -> List<u8> {
  var row = List<u8>()
  for at, column in columns {
    if @cells.get(at) is some(cell) {
      row.extend(cell)
    } else {
      row.extend(stored[row.size..row.size + column.kind.stored_size()])
    }
  }

  row
}
