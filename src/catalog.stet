// The catalog is all that a table knows apart from its rows. Its file starts with a checkpoint,
// which is replaced atomically. The indexes aren't saved. They're built from the blocks as the
// catalog is read, so no crash can leave them behind.
import bytes { Bytes }
import ./block_map { Block, BlockId, BlockMap }
import ./definition { Definition, Grouping }
import ./frames { Frame }
import ./problems { damage }

// New rows go by `grouping`. Each checkpoint has the next `generation`.
pub data Catalog { definition: Definition, grouping: Grouping, map: BlockMap, generation: u64 = 0 }

data Checkpoint { definition: Definition, grouping: Grouping, blocks: Map<BlockId, Block> }

Checkpoint is Bytes { is_saved = true }

pub fn Catalog.new(take definition: Definition) -> Catalog {
  columns = definition.attributes.map(attribute => attribute.column)
  map = BlockMap(columns, definition.rows_per_block())
  Catalog { grouping: definition.finest_grouping(), definition, map }
}

// Returns the contents of a new catalog file.
pub fn Catalog.next_checkpoint(edit self) -> List<u8> {
  @generation += 1
  checkpoint = Checkpoint { definition: @definition, grouping: @grouping, blocks: @map.blocks }
  Frame { generation: @generation, body: bytes.encode(checkpoint) }.encode(0)
}

pub fn Catalog.recover(file: [u8]) -> Catalog {
  frame = Frame.at(file, 0) else fail damage("the catalog's checkpoint fails its checksum")
  checkpoint = bytes.try_decode<Checkpoint>(frame.body)
    else fail damage("the catalog's checkpoint isn't one that this version can read")

  var catalog = Catalog(checkpoint.definition)
  catalog.grouping = checkpoint.grouping
  catalog.generation = frame.generation
  for id, block in checkpoint.blocks { catalog.restore(id, block) }
  catalog
}

fn Catalog.restore(edit self, id: BlockId, block: Block) {
  if not @map.can_add(id, block) {
    fail damage("the catalog's entry for block {id} is impossible")
  }

  @map.add(id, block)
}
