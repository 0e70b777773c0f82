// A map from chunks to their outcomes that's cheap to copy. Each change to a view or a game copies
// it, while every other game and worker waits, and a plain Map would count thousands of references
// each time.
import ./game { Outcome }
import ./geometry { Chunk }

pub type Outcomes { rows: Map<Int, Frozen<Map<Int, Outcome>>> = Map() }  // by y, and then by x

pub fn Outcomes.new() -> Outcomes { Outcomes {} }

pub fn Outcomes.get(self, chunk: Chunk) -> Outcome? { (try @rows.get(chunk.y)).get(chunk.x) }

pub fn Outcomes.has(self, chunk: Chunk) -> Bool { @get(chunk) is not none }

pub fn Outcomes.size(self) -> Int { @rows.values().sum(row => row.size) }

pub fn Outcomes.put(edit self, chunk: Chunk, outcome: Outcome) {
  claim every other: Chunk {
    identical(@get(other), if other == chunk { some(outcome) } else { (old self).get(other) })
  }

  @rows
    .get_or_insert_by(chunk.y, () => Frozen.of(Map()))
    .edit_value(row => { row[chunk.x] = outcome })
}

pub fn Outcomes.remove(edit self, chunk: Chunk) {
  claim every other: Chunk {
    identical(@get(other), if other == chunk { none } else { (old self).get(other) })
  }

  edit shared_row = @rows.get(chunk.y) else return
  shared_row.edit_value(row => { _ = row.swap_remove(chunk.x) })
  if shared_row.is_empty() { _ = @rows.swap_remove(chunk.y) }
}
