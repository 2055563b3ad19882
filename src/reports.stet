// The text that the commands print.
import unicode
import ./advice { Forecast }
import ./catalog { Catalog }
import ./combinations { combination_label }
import ./deletion { Deletion }
import ./regrouping
import ./waste { Room }

pub fn status(catalog: Catalog) -> Text {
  definition = catalog.definition
  columns = definition.columns.map(column => "{column.name}:{column.kind.label()}")
  pages = definition.block_pages.with_noun("page", "pages")
  rows = definition.rows_per_block().with_noun("row", "rows")
  room = Room.of_blocks(catalog.map)
  verdict = if room.meets(definition.waste_limit) { "within" } else { "over" }
  """
    columns      {columns.join(" ")}
    grouping     {grouping(catalog)}
    block size   {pages} of {definition.page_size} bytes, for {rows}
    rows         {room.rows}
    blocks       {catalog.map.blocks.size}
    free blocks  {catalog.map.extent() - catalog.map.blocks.size}
    waste        {room.waste_label()}, {verdict} the limit of {definition.waste_limit}%
    """
}

fn grouping(catalog: Catalog) -> Text {
  label = catalog.definition.grouping_label(catalog.grouping)
  if not catalog.is_regrouping { return label }
  "{label} (regrouping, {regrouping.blocks_to_move(catalog).size.with_noun("block", "blocks")} to move)"
}

pub fn regrouped(catalog: Catalog, steps: Size) -> Text {
  taken = steps.with_noun("step", "steps")
  if catalog.is_regrouping { return "paused after {taken} toward {grouping(catalog)}" }
  "regrouped to {grouping(catalog)} in {taken}: waste {Room.of_blocks(catalog.map).waste_label()}"
}

pub fn blocks(catalog: Catalog) -> Text {
  var lines: List<List<Text>> = [["block", "rows", "combination"]]
  for id in catalog.map.ids() {
    block = catalog.map.blocks[id]
    lines.push([
      "{id}",
      "{block.rows}",
      combination_label(block.combination, catalog.definition.columns),
    ])
  }

  unicode.format_table(lines, [:right, :right]).trim_suffix("\n")
}

pub fn deletion(done: Deletion) -> Text {
  dropped = done.blocks_dropped.with_noun("block", "blocks")
  "deleted {done.rows.with_noun("row", "rows")}: {dropped} freed unread, {done.blocks_read} read"
}

pub fn advice(catalog: Catalog, forecasts: [Forecast], best: Forecast?) -> Text {
  var lines: List<List<Text>> = [["grouping", "combinations", "blocks", "waste"]]
  for forecast in forecasts {
    var marks = List<Text>()
    if forecast.grouping == catalog.grouping { marks.push("current") }
    if best == forecast { marks.push("recommended") }
    lines.push([
      catalog.definition.grouping_label(forecast.grouping),
      "{forecast.combinations}",
      "{forecast.blocks}",
      forecast.room.waste_label(),
      marks.join(", "),
    ])
  }

  unicode.format_table(lines, [:left, :right, :right, :right]).trim_suffix("\n")
}
