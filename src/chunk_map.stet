// A map from chunks that's cheap to copy. Each change to a view or a game copies it, while every
// other game and worker waits, and a plain Map would count thousands of references each time.
import ./geometry { Chunk }

// Its keys are y, and then x.
pub type ChunkMap<V: Copy + Owned> { rows: Map<Int, Frozen<Map<Int, V>>> = Map() }

pub fn ChunkMap.new<V: Copy + Owned>() -> ChunkMap<V> { ChunkMap {} }

pub fn ChunkMap.get(self, chunk: Chunk) -> V? { (try @rows.get(chunk.y)).get(chunk.x) }

pub fn ChunkMap.has(self, chunk: Chunk) -> Bool { @get(chunk) is not none }

pub fn ChunkMap.size(self) -> Int { @rows.values().sum(row => row.size) }

pub fn ChunkMap.put(edit self, chunk: Chunk, value: V) {
  claim every other: Chunk {
    identical(@get(other), if other == chunk { some(value) } else { (old self).get(other) })
  }

  @rows
    .get_or_insert_by(chunk.y, () => Frozen.of(Map()))
    .edit_value(row => { row[chunk.x] = value })
}

pub fn ChunkMap.remove(edit self, chunk: Chunk) {
  claim every other: Chunk {
    identical(@get(other), if other == chunk { none } else { (old self).get(other) })
  }

  edit shared_row = @rows.get(chunk.y) else return
  shared_row.edit_value(row => { _ = row.swap_remove(chunk.x) })
  if shared_row.is_empty() { _ = @rows.swap_remove(chunk.y) }
}
