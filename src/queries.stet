// Finds and counts the rows that match a filter.
import ./columns { Row }
import ./filters { Filter }
import ./problems { Damage }
import ./store { Store }

// How many rows matched, and how many blocks had to be read to find them.
pub data Tally { rows: Size = 0, blocks_read: Size = 0 }

// Goes on past a damaged block, and fails at the end, so that no row of a sound block is out of
// reach.
pub fn each_match(store: Store, filter: Filter, visit: fn(Row)) -> Tally {
  // Whatever fails, it tries each block that may hold a matching row.
  claim every id, block in store.catalog.map.blocks {
    if filter.may_match(block.combination) { Store.read_block(_, id) called }
  } except [visit]

  // It only succeeds if it has read them all, and it reads none twice.
  claim if succeeds {
    every id, block in store.catalog.map.blocks {
      if filter.may_match(block.combination) { Store.read_block(_, id) returned _ }
    }
  } except [visit]

  claim before Store.read_block(_, id) { Store.read_block(_, id) never called } except [visit]

  columns = store.catalog.definition.columns
  var tally = Tally {}, first_damage: Damage? = none
  for id in store.catalog.map.find(filter) {
    tally.blocks_read += 1
    contents = store.read_block(id) catch Damage(found) {
      first_damage = first_damage else found
      continue
    }

    for stored in contents.rows() {
      row = Row.decode(stored, columns)
      if filter.matches(row) {
        tally.rows += 1
        visit(row)
      }
    }
  }

  if first_damage is some(found) { fail found }
  tally
}

// Blocks that the filter covers are counted from the catalog.
pub fn count(store: Store, filter: Filter) -> Tally {
  var tally = Tally {}
  for id in store.catalog.map.find(filter) {
    block = store.catalog.map.blocks[id]
    if filter.covers(block.combination) {
      tally.rows += block.rows
    } else {
      tally.blocks_read += 1
      store.each_row_in(id, row => if filter.matches(row) { tally.rows += 1 })
    }
  }

  tally
}
