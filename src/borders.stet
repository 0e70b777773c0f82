// Proofs about the whole endless world. Each holds for the plans of any chunks, however far apart
// they are, so nothing that's built later can belong in a chunk that has been sent.
import ./geometry { Chunk, Point }
import ./grid { Grid }
import ./lakes { Lake }
import ./land { Terrain }
import ./noise { Seed }
import ./routes { Route }
import ./stages { Job, Piece }
import ./villages { Village }
import ./world { are_inputs_of, builds, inputs_are_complete, is_always_the_same, is_piece_of }

spec fn has_lake(seed: Seed, chunk: Chunk, lake: Lake) -> Bool {
  is_piece_of(seed, Job { stage: :lakes, chunk }, :lakes(lake))
}

spec fn has_ground(seed: Seed, chunk: Chunk, ground: Grid<Terrain>) -> Bool {
  is_piece_of(seed, Job { stage: :ground, chunk }, :ground(ground))
}

spec fn has_village(seed: Seed, chunk: Chunk, village: Village) -> Bool {
  is_piece_of(seed, Job { stage: :villages, chunk }, :villages(village))
}

spec fn has_roads(seed: Seed, chunk: Chunk, roads: List<Route>) -> Bool {
  is_piece_of(seed, Job { stage: :roads, chunk }, :roads(roads))
}

pub proof fn no_lake_is_left_out(
  seed: Seed,
  owner: Chunk,
  lake: Lake,
  chunk: Chunk,
  ground: Grid<Terrain>,
  point: Point,
) {
  require has_lake(seed, owner, lake) and has_ground(seed, chunk, ground)
  claim if ground.value_at(point) is some(terrain) { lake.shows_in(terrain, point) }

  job = Job { stage: :ground, chunk }
  prove every pieces: List<Frozen<Piece>> {
    if are_inputs_of(seed, job, pieces)
        and builds(seed, job, pieces, :ground(ground))
        and ground.value_at(point) is some(terrain)
        and lake.reaches(point) {
      lake.shows_in(terrain, point)
    }
  } by {
    inputs_are_complete(seed, job, pieces)
    prove Job { stage: :lakes, chunk: owner }.is_input_of(job)
    prove stages.holds(pieces, :lakes(lake))
  }
}

pub proof fn no_house_is_in_a_lake(
  seed: Seed,
  home: Chunk,
  village: Village,
  owner: Chunk,
  lake: Lake,
  point: Point,
) {
  require has_village(seed, home, village) and has_lake(seed, owner, lake)
  claim not (village.has_house_at(point) and lake.floods(point))

  house_has_dry_ground(seed, home, village, point)
  prove every chunk: Chunk {
    every ground: Grid<Terrain> {
      if has_ground(seed, chunk, ground) and ground.value_at(point) is some(terrain) {
        lake.shows_in(terrain, point)
      }
    }
  } by {
    no_lake_is_left_out(seed, owner, lake, chunk, ground, point)
  }
}

proof fn house_has_dry_ground(seed: Seed, home: Chunk, village: Village, point: Point) {
  require has_village(seed, home, village)
  claim if village.has_house_at(point) { is_dry_at(seed, point) }

  job = Job { stage: :villages, chunk: home }
  prove every pieces: List<Frozen<Piece>> {
    if are_inputs_of(seed, job, pieces)
        and builds(seed, job, pieces, :villages(village))
        and village.has_house_at(point) {
      is_dry_at(seed, point)
    }
  } by {
    inputs_are_complete(seed, job, pieces)
  }
}

spec fn is_dry_at(seed: Seed, point: Point) -> Bool {
  any chunk: Chunk {
    any ground: Grid<Terrain> {
      has_ground(seed, chunk, ground)
        and ground.value_at(point) is some(terrain)
        and terrain is not :shallow_water | :deep_water
    }
  }
}

proof fn village_is_sound(seed: Seed, home: Chunk, village: Village) {
  require has_village(seed, home, village)
  claim village.belongs_to(seed, home) and village.is_tidy()
}

pub proof fn villages_keep_apart(
  seed: Seed,
  a: Chunk,
  first: Village,
  b: Chunk,
  second: Village,
  point: Point,
) {
  require has_village(seed, a, first) and has_village(seed, b, second)
  claim if first.reaches(point) and second.reaches(point) { first == second and first.is_tidy() }

  village_is_sound(seed, a, first)
  village_is_sound(seed, b, second)
  if a == b {
    is_always_the_same(
      seed,
      Job { stage: :villages, chunk: a },
      :villages(first),
      :villages(second),
    )
  } else {
    villages.villages_never_meet(seed, a, first, b, second)
  }
}

pub proof fn no_road_enters_a_house(
  seed: Seed,
  owner: Chunk,
  roads: List<Route>,
  home: Chunk,
  village: Village,
  point: Point,
) {
  require has_roads(seed, owner, roads) and has_village(seed, home, village)
  claim not (roads.any(road => road.has(point)) and village.has_house_at(point))

  prove every other: Chunk {
    every neighbor: Village {
      if has_village(seed, other, neighbor) and neighbor.well == point {
        not village.has_house_at(point)
      }
    }
  } by {
    villages_keep_apart(seed, home, village, other, neighbor, point)
  }

  job = Job { stage: :roads, chunk: owner }
  prove every pieces: List<Frozen<Piece>> {
    if are_inputs_of(seed, job, pieces)
        and builds(seed, job, pieces, :roads(roads))
        and roads.any(road => road.has(point))
        and village.has_house_at(point) {
      false
    }
  } by {
    inputs_are_complete(seed, job, pieces)
    prove Job { stage: :villages, chunk: home }.is_input_of(job)
    prove stages.holds(pieces, :villages(village))
    seen = stages.Inputs.of(pieces).villages
    prove seen.has(village)
    prove every neighbor in seen {
      any other: Chunk { has_village(seed, other, neighbor) }
    }

    prove every neighbor in seen { neighbor.well != point }
  }
}
