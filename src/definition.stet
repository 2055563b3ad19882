// A table's columns, the attributes that choose a row's block, and the size of a block. Only what
// an attribute offers, and its families, can change once the table is created.
import ./columns { Column }
import ./families { FamilyList }
import ./grains { Grain, usual_grains }
import ./problems { refusal }

pub type PageSize = Int where 1 <= it <= 1 << 20
pub type PageCount = Int where 1 <= it <= 1024
pub type Percent = Int where 0 <= it <= 100

// A column that rows are grouped by, and the grains that it offers, finest first.
pub data Attribute { column: Size, grains: List<Grain> }

pub data Definition {
  columns: List<Column>,
  attributes: List<Attribute>,
  page_size: PageSize,
  block_pages: PageCount,
  waste_limit: Percent,
}

// For each attribute, the position of a grain among those that it offers.
pub type Grouping = List<Size>

// `columns` are declarations such as "day:date", and `attributes` are such as "day" or "line:1,10".
pub fn Definition.parse(
  columns: [Text],
  attributes: [Text],
  page_size: PageSize,
  block_pages: PageCount,
  waste_limit: Percent,
) -> Definition {
  var definition = Definition { columns: [], attributes: [], page_size, block_pages, waste_limit }
  for declaration in columns { definition.add_column(Column.parse(declaration)) }
  for declaration in attributes { definition.add_attribute(declaration) }
  if attributes.is_empty() { fail refusal("a table needs a column to group by") }

  row_size = definition.row_size()
  if row_size > page_size {
    fail refusal("a row takes {row_size} bytes, and a page has only {page_size}")
  }

  definition
}

fn Definition.add_column(edit self, take column: Column) {
  if @columns.any(other => other.name == column.name) {
    fail refusal("there are two columns named {column.name}")
  }

  @columns.push(column)
}

fn Definition.add_attribute(edit self, declaration: Str) {
  (name, listed) = declaration.cut(':')
  column = @column_named(name)
  if @attributes.any(other => other.column == column) { fail refusal("{name} is grouped by twice") }

  grains = match listed {
    some(list) => parse_grains(list, @columns[column])
    none => usual_grains(@columns[column])
  }

  @attributes.push(Attribute { column, grains })
}

fn parse_grains(list: Str, column: Column) -> List<Grain> {
  grains = list.split(',').map(text => Grain.parse(text, column))
  for at in 1..grains.size {
    if grains[at - 1].breadth() >= grains[at].breadth() {
      fail refusal("list each grain of {column.name} once, from the finest to the widest")
    }
  }

  grains
}

spec fn Definition.grain(self, grouping: Grouping, at: Int) -> Grain? {
  (try @attributes.get(at)).grains.get(try grouping.get(at))
}

// Makes an offer such as "line:1,4". Returns the grouping that has the same grains as the given
// one, since they may have other positions now.
pub fn Definition.offer(edit self, declaration: Str, grouping: Grouping) -> Grouping {
  claim identical(@columns, old @columns)
  claim if succeeds {
    every at in 0..@attributes.size { @grain(result, at) == (old self).grain(grouping, at) }
  }

  (name, some(list)) =
    declaration.cut(':') else fail refusal("{declaration}: expected NAME:GRAIN,...")
  at = @attribute_named(name)
  grains = parse_grains(list, @columns[@attributes[at].column])
  current = @attributes[at].grains[grouping[at]]

  var same_grains = copy grouping
  same_grains[at] = grains.find(current)
    else fail refusal("the table is grouped by {name}:{current.label()}, so that has to be offered")
  @attributes[at].grains = grains
  same_grains
}

pub fn Definition.column_named(self, name: Str) -> Size {
  @columns.find_where(column => column.name == name)
    else fail refusal("there's no column named {name}")
}

// Returns a position among the attributes.
fn Definition.attribute_named(self, name: Str) -> Size {
  column = @column_named(name)
  @attributes.find_where(attribute => attribute.column == column)
    else fail refusal("the table isn't grouped by {name}")
}

// Returns the column of an attribute that may have families.
pub fn Definition.text_attribute(self, name: Str) -> Size {
  column = @attributes[@attribute_named(name)].column
  if @columns[column].kind is not :text(_) {
    fail refusal("{name} isn't a text, so it can't have families")
  }

  column
}

// The first list adds a grain after the one that's offered, so a grouping keeps its meaning.
pub fn Definition.replace_families(edit self, column: Size, take list: FamilyList) {
  is_first = not @columns[column].families.has_list()
  @columns[column].families.replace(list)
  for edit attribute in @attributes {
    if is_first and attribute.column == column { attribute.grains.push(:family) }
  }
}

pub fn Definition.row_size(self) -> Size { @columns.sum(column => column.kind.stored_size()) }

// No row straddles two pages.
pub fn Definition.rows_per_page(self) -> Size { @page_size / @row_size() }

pub fn Definition.rows_per_block(self) -> Size { @rows_per_page() * @block_pages }

pub fn Definition.finest_grouping(self) -> Grouping { List.filled(@attributes.size, 0) }

// Returns the grouping with changes such as "day:week" made to it.
pub fn Definition.change_grouping(self, take grouping: Grouping, changes: [Text]) -> Grouping {
  for change in changes {
    (name, some(text)) = change.cut(':') else fail refusal("{change}: expected NAME:GRAIN")
    at = @attribute_named(name)
    grouping[at] = @attributes[at].grains.find(Grain.parse(text, @columns[@attributes[at].column]))
      else fail refusal("{change} isn't offered")
  }

  grouping
}

// Returns text such as "line:1 day:week defect:exact".
pub fn Definition.grouping_label(self, grouping: Grouping) -> Text {
  var parts = List<Text>()
  for at, attribute in @attributes {
    parts.push("{@columns[attribute.column].name}:{attribute.grains[grouping[at]].label()}")
  }

  parts.join(" ")
}
