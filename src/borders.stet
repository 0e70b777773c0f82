// Proofs about the whole endless world. Each holds for the plans of any chunks, however far apart
// they are, so nothing that's built later can belong in a chunk that has been sent.
import ./geometry { Chunk, Point }
import ./grid { Grid }
import ./houses { House }
import ./lakes { Lake }
import ./land { Terrain }
import ./noise { Seed }
import ./routes { Route, leads }
import ./stages { Inputs, Job, Piece }
import ./tiles { Tile }
import ./villages { Village }
import ./world { are_inputs_of, builds, inputs_are_complete, is_always_the_same, is_piece_of }

// What a seed's world has, by the chunk that planned it.
spec fn has_lake(seed: Seed, chunk: Chunk, lake: Lake) -> Bool {
  is_piece_of(seed, Job { stage: :lakes, chunk }, :lakes(lake))
}

spec fn has_ground(seed: Seed, chunk: Chunk, ground: Grid<Terrain>) -> Bool {
  is_piece_of(seed, Job { stage: :ground, chunk }, :ground(ground))
}

spec fn has_village(seed: Seed, chunk: Chunk, village: Village) -> Bool {
  is_piece_of(seed, Job { stage: :villages, chunk }, :villages(village))
}

spec fn has_roads(seed: Seed, chunk: Chunk, roads: List<Route>) -> Bool {
  is_piece_of(seed, Job { stage: :roads, chunk }, :roads(roads))
}

spec fn has_road(seed: Seed, owner: Chunk, road: Route) -> Bool {
  any roads: List<Route> { has_roads(seed, owner, roads) and roads.has(road) }
}

spec fn has_tiles(seed: Seed, chunk: Chunk, drawn: Grid<Tile>) -> Bool {
  is_piece_of(seed, Job { stage: :tiles, chunk }, :tiles(drawn))
}

spec fn is_well(seed: Seed, point: Point) -> Bool {
  any home: Chunk {
    any village: Village { has_village(seed, home, village) and village.well == point }
  }
}

spec fn is_ground_at(seed: Seed, point: Point, terrain: Terrain) -> Bool {
  any chunk: Chunk {
    any ground: Grid<Terrain> {
      has_ground(seed, chunk, ground) and ground.value_at(point) == terrain
    }
  }
}

spec fn is_dry_at(seed: Seed, point: Point) -> Bool {
  any chunk: Chunk {
    any ground: Grid<Terrain> {
      has_ground(seed, chunk, ground)
        and ground.value_at(point) is some(terrain)
        and terrain is not :shallow_water | :deep_water
    }
  }
}

// Whether `tile` shows all that the whole world has at `point`, and nothing else.
spec fn is_final(seed: Seed, point: Point, tile: Tile) -> Bool {
  any inputs: Inputs {
    any terrain: Terrain {
      is_ground_at(seed, point, terrain)
        and are_all_villages_at(seed, point, inputs.villages)
        and are_all_roads_at(seed, point, inputs.roads)
        and tile.shows(point, terrain, inputs.villages, inputs.roads)
    }
  }
}

// Whether these are villages of the world, and include all that reach `point`.
spec fn are_all_villages_at(seed: Seed, point: Point, seen: [Village]) -> Bool {
  (every village in seen {
    any home: Chunk { has_village(seed, home, village) }
  })
    and every home: Chunk {
      every village: Village {
        if has_village(seed, home, village) and village.reaches(point) { seen.has(village) }
      }
    }
}

// Whether these are roads of the world, and include all that cross `point`.
spec fn are_all_roads_at(seed: Seed, point: Point, seen: [Route]) -> Bool {
  (every road in seen {
    any owner: Chunk { has_road(seed, owner, road) }
  })
    and every owner: Chunk {
      every road: Route {
        if has_road(seed, owner, road) and road.has(point) { seen.has(road) }
      }
    }
}

// The ground is as wet as every lake in the world makes it.
pub proof fn no_lake_is_left_out(
  seed: Seed,
  owner: Chunk,
  lake: Lake,
  chunk: Chunk,
  ground: Grid<Terrain>,
  point: Point,
) {
  require has_lake(seed, owner, lake) and has_ground(seed, chunk, ground)
  claim if ground.value_at(point) is some(terrain) { lake.shows_in(terrain, point) }

  job = Job { stage: :ground, chunk }
  prove every pieces: List<Frozen<Piece>> {
    if are_inputs_of(seed, job, pieces)
        and builds(seed, job, pieces, :ground(ground))
        and ground.value_at(point) is some(terrain)
        and lake.reaches(point) {
      lake.shows_in(terrain, point)
    }
  } by {
    inputs_are_complete(seed, job, pieces)

    // A lake that reaches this chunk rose in it or in a neighbor.
    prove Job { stage: :lakes, chunk: owner }.is_input_of(job)
  }
}

pub proof fn house_has_dry_ground(seed: Seed, home: Chunk, village: Village, point: Point) {
  require has_village(seed, home, village)
  claim if village.has_house_at(point) { is_dry_at(seed, point) }

  job = Job { stage: :villages, chunk: home }
  prove every pieces: List<Frozen<Piece>> {
    if are_inputs_of(seed, job, pieces)
        and builds(seed, job, pieces, :villages(village))
        and village.has_house_at(point) {
      is_dry_at(seed, point)
    }
  } by {
    inputs_are_complete(seed, job, pieces)
  }
}

pub proof fn no_house_is_in_a_lake(
  seed: Seed,
  home: Chunk,
  village: Village,
  owner: Chunk,
  lake: Lake,
  point: Point,
) {
  require has_village(seed, home, village) and has_lake(seed, owner, lake)
  claim not (village.has_house_at(point) and lake.floods(point))

  house_has_dry_ground(seed, home, village, point)
  prove every chunk: Chunk {
    every ground: Grid<Terrain> {
      if has_ground(seed, chunk, ground) and ground.value_at(point) is some(terrain) {
        lake.shows_in(terrain, point)
      }
    }
  } by {
    no_lake_is_left_out(seed, owner, lake, chunk, ground, point)
  }
}

// A tile belongs to one village at most, and there to one house or else to its lanes and square.
pub proof fn villages_keep_apart(
  seed: Seed,
  a: Chunk,
  first: Village,
  b: Chunk,
  second: Village,
  point: Point,
) {
  require has_village(seed, a, first) and has_village(seed, b, second)
  claim if first.reaches(point) and second.reaches(point) { first == second and first.is_tidy() }

  village_is_sound(seed, a, first)
  village_is_sound(seed, b, second)
  if a == b {
    is_always_the_same(
      seed,
      Job { stage: :villages, chunk: a },
      :villages(first),
      :villages(second),
    )
  } else {
    villages.villages_never_meet(seed, a, first, b, second)
  }
}

proof fn village_is_sound(seed: Seed, home: Chunk, village: Village) {
  require has_village(seed, home, village)
  claim village.belongs_to(seed, home) and village.is_tidy()
}

pub proof fn no_road_enters_a_house(
  seed: Seed,
  owner: Chunk,
  roads: List<Route>,
  home: Chunk,
  village: Village,
  point: Point,
) {
  require has_roads(seed, owner, roads) and has_village(seed, home, village)
  claim not (roads.any(road => road.has(point)) and village.has_house_at(point))

  prove every other: Chunk {
    every neighbor: Village {
      if has_village(seed, other, neighbor) and neighbor.well == point {
        not village.has_house_at(point)
      }
    }
  } by {
    villages_keep_apart(seed, home, village, other, neighbor, point)
  }

  job = Job { stage: :roads, chunk: owner }
  prove every pieces: List<Frozen<Piece>> {
    if are_inputs_of(seed, job, pieces)
        and builds(seed, job, pieces, :roads(roads))
        and roads.any(road => road.has(point))
        and village.has_house_at(point) {
      false
    }
  } by {
    inputs_are_complete(seed, job, pieces)

    // The road and the house each reach one chunk from home, so the plan has to see two chunks out.
    prove Job { stage: :villages, chunk: home }.is_input_of(job)
    seen = Inputs.of(pieces).villages
    prove seen.has(village)  // So the road was planned round this house.

    // A road may also start at a well, but each well that it saw is a real village's, and so clear.
    prove every neighbor in seen {
      any other: Chunk { has_village(seed, other, neighbor) }
    }

    prove every neighbor in seen { neighbor.well != point }
  }
}

// Each road runs unbroken from one well to another.
pub proof fn roads_join_wells(seed: Seed, owner: Chunk, roads: List<Route>, road: Route) {
  require has_roads(seed, owner, roads) and roads.has(road)
  claim any from: Point {
    any to: Point {
      leads(road, from, to) and is_well(seed, from) and is_well(seed, to)
    }
  }

  job = Job { stage: :roads, chunk: owner }
  prove every pieces: List<Frozen<Piece>> {
    if are_inputs_of(seed, job, pieces) and builds(seed, job, pieces, :roads(roads)) {
      any from: Point {
        any to: Point {
          leads(road, from, to) and is_well(seed, from) and is_well(seed, to)
        }
      }
    }
  } by {
    prove every village in Inputs.of(pieces).villages { is_well(seed, village.well) }
  }
}

// A chunk has a tile for each of its points, and each is final.
pub proof fn chunks_are_final(seed: Seed, chunk: Chunk, drawn: Grid<Tile>, point: Point) {
  require has_tiles(seed, chunk, drawn)
  claim (drawn.value_at(point) is not none) == chunk.covers(point)
  claim if drawn.value_at(point) is some(tile) { is_final(seed, point, tile) }

  job = Job { stage: :tiles, chunk }
  prove every pieces: List<Frozen<Piece>> {
    if are_inputs_of(seed, job, pieces)
        and builds(seed, job, pieces, :tiles(drawn))
        and drawn.value_at(point) is some(tile) {
      is_final(seed, point, tile)
    }
  } by {
    inputs_are_complete(seed, job, pieces)
    inputs = Inputs.of(pieces)
    sees_all_plans(seed, chunk, pieces, inputs, point)
    ground = Grid.joined(chunk.area(), inputs.ground)
    if ground.value_at(point) is some(terrain) and drawn.value_at(point) is some(tile) {
      prove is_ground_at(seed, point, terrain)
    }
  }
}

proof fn sees_all_plans(
  seed: Seed,
  chunk: Chunk,
  pieces: [Frozen<Piece>],
  inputs: Inputs,
  point: Point,
) {
  require are_inputs_of(seed, Job { stage: :tiles, chunk }, pieces)
    and inputs.are_from(pieces)
    and chunk.covers(point)
  claim are_all_villages_at(seed, point, inputs.villages)
  claim are_all_roads_at(seed, point, inputs.roads)

  inputs_are_complete(seed, Job { stage: :tiles, chunk }, pieces)
}

// The lemmas from here on say what a student sees at a final tile, in whichever chunk it lies.
// Each tile under a house is drawn as that house's wall, door or floor.
pub proof fn no_house_is_cut(
  seed: Seed,
  home: Chunk,
  village: Village,
  house: House,
  point: Point,
  tile: Tile,
) {
  require has_village(seed, home, village)
    and village.houses.has(house)
    and is_final(seed, point, tile)
  claim if house.area.covers(point) { tile.is_part_of(house, point) }

  prove every other: Chunk {
    every neighbor: Village {
      if has_village(seed, other, neighbor)
          and neighbor.has_house_at(point)
          and house.area.covers(point) {
        neighbor == village and village.is_tidy()
      }
    }
  } by {
    villages_keep_apart(seed, home, village, other, neighbor, point)
  }
}

pub proof fn no_house_is_drawn_in_water(
  seed: Seed,
  owner: Chunk,
  lake: Lake,
  point: Point,
  tile: Tile,
) {
  require has_lake(seed, owner, lake) and is_final(seed, point, tile)
  claim if lake.floods(point) { tile is not :wall | :door | :floor }

  prove every home: Chunk {
    every village: Village {
      if has_village(seed, home, village) and lake.floods(point) { not village.has_house_at(point) }
    }
  } by {
    no_house_is_in_a_lake(seed, home, village, owner, lake, point)
  }
}

pub proof fn no_lane_breaks_off(
  seed: Seed,
  home: Chunk,
  village: Village,
  point: Point,
  tile: Tile,
) {
  require has_village(seed, home, village) and is_final(seed, point, tile)
  claim if village.paves(point) { tile is :path | :bridge | :well }

  prove every other: Chunk {
    every neighbor: Village {
      if has_village(seed, other, neighbor) and village.paves(point) {
        not neighbor.has_house_at(point)
      }
    }
  } by {
    villages_keep_apart(seed, home, village, other, neighbor, point)
  }
}

pub proof fn no_road_breaks_off(seed: Seed, owner: Chunk, road: Route, point: Point, tile: Tile) {
  require has_road(seed, owner, road) and is_final(seed, point, tile)
  claim if road.has(point) { tile is :path | :bridge | :well }

  prove every roads: List<Route> {
    every home: Chunk {
      every village: Village {
        if has_roads(seed, owner, roads)
            and roads.has(road)
            and road.has(point)
            and has_village(seed, home, village) {
          not village.has_house_at(point)
        }
      }
    }
  } by {
    no_road_enters_a_house(seed, owner, roads, home, village, point)
  }
}
