// Proofs about the whole endless world. Each holds for the plans of any chunks, however far apart
// they are, so nothing that's built later can belong in a chunk that has been sent.
import ./geometry { Chunk, Point }
import ./grid { Grid }
import ./lakes { Lake }
import ./land { Terrain }
import ./noise { Seed }
import ./stages { Job, Piece }
import ./villages { Village }
import ./world { are_inputs_of, builds, inputs_are_complete, is_piece_of }

spec fn has_lake(seed: Seed, chunk: Chunk, lake: Lake) -> Bool {
  is_piece_of(seed, Job { stage: :lakes, chunk }, :lakes(lake))
}

spec fn has_ground(seed: Seed, chunk: Chunk, ground: Grid<Terrain>) -> Bool {
  is_piece_of(seed, Job { stage: :ground, chunk }, :ground(ground))
}

pub proof fn no_lake_is_left_out(
  seed: Seed,
  owner: Chunk,
  lake: Lake,
  chunk: Chunk,
  ground: Grid<Terrain>,
  point: Point,
) {
  require has_lake(seed, owner, lake) and has_ground(seed, chunk, ground)
  claim if ground.value_at(point) is some(terrain) { lake.shows_in(terrain, point) }

  job = Job { stage: :ground, chunk }
  prove every pieces: List<Frozen<Piece>> {
    if are_inputs_of(seed, job, pieces)
        and builds(seed, job, pieces, :ground(ground))
        and ground.value_at(point) is some(terrain)
        and lake.reaches(point) {
      lake.shows_in(terrain, point)
    }
  } by {
    inputs_are_complete(seed, job, pieces)
    prove Job { stage: :lakes, chunk: owner }.is_input_of(job)
    prove stages.holds(pieces, :lakes(lake))
  }
}
