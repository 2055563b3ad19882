// Counts a table's rows finely enough to tell how any offered grouping would divide them.
import ./block_map { BlockId }
import ./columns { Row, Value }
import ./combinations { Bucket, Combination, regrouped }
import ./definition { Attribute, Definition, Grouping }
import ./store { Store }

// Each key is a set of rows that every offered grouping keeps together. Weeks straddle months, so
// it may be finer than any one of them.
pub data Census { counts: Map<Combination, Size> = Map() }

pub spec fn Census.row_count(self) -> Int { @counts.values().sum() }

// Only reads the blocks whose rows some offered grouping might part.
pub fn Census.of(store: Store) -> Census {
  claim if succeeds { result.row_count() == store.catalog.map.row_count }

  var census = Census {}
  ids = store.catalog.map.ids()
  for done, id in ids {
    invariant census.row_count() == store.catalog.map.rows_in(ids[..done])

    census.count_block(store, id)
  }

  census
}

fn Census.count_block(edit self, store: Store, id: BlockId) {
  claim if succeeds {
    @row_count() == (old self).row_count() + store.catalog.map.blocks[id].rows
  }

  definition = store.catalog.definition
  Definition { attributes, columns, .. } = definition
  block = store.catalog.map.blocks[id]
  key = common_buckets(
    definition,
    at => block.combination[at].span.example(columns[attributes[at].column].families),
  )
  if every at, bucket in key {
    bucket.span.covers(block.combination[at].span, columns[bucket.column].families)
  } {
    @counts.get_or_insert(key, 0) += block.rows
    return
  }

  contents = store.read_block(id)
  for stored in contents.rows() {
    invariant @row_count() + _rest.remaining().size == (old self).row_count() + block.rows

    row = Row.decode(stored, columns)
    row_key = common_buckets(definition, at => row.values[attributes[at].column])
    @counts.get_or_insert(row_key, 0) += 1
  }
}

// For each attribute, returns what's common to its value's buckets in all of the offered grains.
fn common_buckets(definition: Definition, value_at: fn(Size) -> Value) -> Combination {
  List.filled_by(definition.attributes.size, at => {
    value = value_at(at)
    Attribute { column, grains } = definition.attributes[at]
    families = definition.columns[column].families
    var span = grains[0].bucket_of(value, families)
    for grain in grains[1..] {
      span = span.intersection(grain.bucket_of(value, families), families)
    }

    Bucket { column, span }
  })
}

// Returns how many rows each of the grouping's combinations would have.
pub fn Census.group_sizes(self, definition: Definition, grouping: Grouping) -> List<Size> {
  claim result.sum() == @row_count()

  var sizes = Map<Combination, Size>()
  for key, rows in @counts {
    sizes.get_or_insert(regrouped(key, definition, grouping), 0) += rows
  }

  sizes.values()
}
