// Finds and counts the rows that match a filter.
import io
import ./block_map { BlockId }
import ./columns { Row }
import ./filters { Filter }
import ./problems { BadBlocks, Damage, unreadable_block }
import ./store { Store }

// How many rows matched, and how many blocks had to be read to find them.
pub data Tally { rows: Size = 0, blocks_read: Size = 0 }

// Goes on past a block that's damaged or can't be read, and fails at the end, so that no row of a
// sound block is out of reach.
pub fn each_match(store: Store, filter: Filter, visit: fn(Row)) -> Tally {
  // Whatever fails, it tries each block that may hold a matching row.
  claim every id, block in store.catalog.map.blocks {
    if filter.may_match(block.combination) { Store.read_block(_, id) called }
  } except [visit]

  // It only succeeds if it has read them all, and it reads none twice.
  claim if succeeds {
    every id, block in store.catalog.map.blocks {
      if filter.may_match(block.combination) { Store.read_block(_, id) returned _ }
    }
  } except [visit]

  claim if succeeds { Store.read_block never failed }
  claim before Store.read_block(_, id) { Store.read_block(_, id) never called } except [visit]

  var search = Search {}
  for id in store.catalog.map.find(filter) {
    invariant if search.bad.is_empty() { Store.read_block never failed }

    search.read(store, id, filter, visit)
  }

  search.bad.require_none()
  search.tally
}

// Blocks that the filter covers are counted from the catalog.
pub fn count(store: Store, filter: Filter) -> Tally {
  claim if succeeds { Store.read_block never failed }

  var search = Search {}
  for id in store.catalog.map.find(filter) {
    block = store.catalog.map.blocks[id]
    if filter.covers(block.combination) {
      search.tally.rows += block.rows
    } else {
      search.read(store, id, filter, _ => {})
    }
  }

  search.bad.require_none()
  search.tally
}

// `bad` names the first block of each kind that was passed over.
data Search { tally: Tally = Tally {}, bad: BadBlocks = BadBlocks {} }

fn Search.read(edit self, store: Store, id: BlockId, filter: Filter, visit: fn(Row)) {
  @tally.blocks_read += 1
  contents = store.read_block(id) catch failure {
    match failure {
      Damage(found) => @bad.damaged = @bad.damaged else found.message
      io.Error(cause) => @bad.unreadable = @bad.unreadable else unreadable_block(id, cause)
    }

    return
  }

  for stored in contents.rows() {
    row = Row.decode(stored, store.catalog.definition.columns)
    if filter.matches(row) {
      @tally.rows += 1
      visit(row)
    }
  }
}
