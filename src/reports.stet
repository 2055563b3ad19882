// The text that the commands print.
import ./catalog { Catalog }
import ./deletion { Deletion }

pub fn status(catalog: Catalog) -> Text {
  definition = catalog.definition
  columns = definition.columns.map(column => "{column.name}:{column.kind.label()}")
  pages = definition.block_pages.with_noun("page", "pages")
  room = definition.rows_per_block().with_noun("row", "rows")
  """
    columns     {columns.join(" ")}
    grouping    {definition.grouping_label(catalog.grouping)}
    block size  {pages} of {definition.page_size} bytes, for {room}
    rows        {catalog.map.row_count()}
    blocks      {catalog.map.blocks.size}
    """
}

pub fn deletion(done: Deletion) -> Text {
  dropped = done.blocks_dropped.with_noun("block", "blocks")
  "deleted {done.rows.with_noun("row", "rows")}: {dropped} freed unread, {done.blocks_read} read"
}
