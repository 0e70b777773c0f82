// Lakes, and the ground that they leave. Water rises from the lowest tile of a chunk, and may flood
// that chunk's neighbors.
import ./geometry { Chunk, Point }
import ./grid { Grid }
import ./land { Soil, Terrain }

const min_lake_size = 40  // in tiles
const max_lake_size = 1500
const deep_from = 150  // in the units of Soil.height

// Where lakes overlap, the later case wins.
type Wetness = dry | shore | shallow | deep

fn wetter(a: Wetness, b: Wetness) -> Wetness {
  if Int(a) > Int(b) { a } else { b }
}

pub type Lake { wetness: Grid<Wetness> }

pub spec fn Lake.floods(self, point: Point) -> Bool {
  @wetness.value_at(point) is some(:shallow | :deep)
}

// Whether `point` is in the lake or on its shore.
pub spec fn Lake.reaches(self, point: Point) -> Bool {
  @wetness.value_at(point) is some(:shore | :shallow | :deep)
}

// Whether `terrain` is at least as wet as this lake makes `point`.
pub spec fn Lake.shows_in(self, terrain: Terrain, point: Point) -> Bool {
  match @wetness.value_at(point) else :dry {
    :dry => true
    :shore => terrain is :sand | :shallow_water | :deep_water
    :shallow => terrain is :shallow_water | :deep_water
    :deep => terrain is :deep_water
  }
}

// `land` covers the chunk's surroundings.
pub fn fill(chunk: Chunk, land: Grid<Soil>) -> Lake? {
  // A lake stays on the land that it was given, and isn't cut off there: it has a shore all round.
  claim if result is some(lake) {
    every point: Point {
      if lake.reaches(point) { land.area.covers(point) }
    }
  }

  claim if result is some(lake) {
    every point: Point {
      every next: Point {
        if lake.floods(point) and point.is_beside(next) { lake.reaches(next) }
      }
    }
  }

  spring = chunk.area().points().min_by(point => land.at(point).height) else panic("no tiles")
  pool = flood(spring, land)
  if pool.tiles.size < min_lake_size { return none }

  var wetness = Grid.filled(land.area, Wetness.dry)
  for at, point in pool.tiles {
    invariant every tile in pool.tiles[..at] { is_ringed(tile, wetness) }

    for next in point.neighbors() { wetness.set(next, :shore) }
  }

  for point in pool.tiles {
    invariant every tile in pool.tiles { is_ringed(tile, wetness) }

    depth = pool.level - land.at(point).height
    wetness.set(point, if depth >= deep_from { :deep } else { :shallow })
  }

  Lake { wetness }
}

spec fn is_ringed(point: Point, wetness: Grid<Wetness>) -> Bool {
  every next: Point {
    if point.is_beside(next) { wetness.value_at(next) is some(:shore | :shallow | :deep) }
  }
}

data Pool { tiles: List<Point>, level: Int }

// Raises the water until it would drain to somewhere lower than the spring, touch the edge of
// `land` or grow too large. The pool is all that the spring reaches below its level, so its outline
// follows the land and is never cut off.
fn flood(spring: Point, land: Grid<Soil>) -> Pool {
  bottom = Int(land.at(spring).height)
  var rim = Heap<(Int, Point)>(), is_seen = Grid.filled(land.area, false)
  var reached = List<Point>(), level = bottom, submerged_count = 0
  rim.push((bottom, spring), is_lower)
  is_seen.set(spring, true)
  while rim.pop(is_lower) is some((height, point)) {
    if height > level {
      level = height
      submerged_count = reached.size
    }

    is_at_edge = point.neighbors().any(next => not land.area.has(next))
    if height < bottom or is_at_edge or reached.size == max_lake_size { break }

    reached.push(point)
    for next in point.neighbors() {
      if is_seen.at(next) { continue }
      is_seen.set(next, true)
      rim.push((Int(land.at(next).height), next), is_lower)
    }
  }

  reached.truncate(submerged_count)
  Pool { tiles: reached, level }
}

fn is_lower(a: (Int, Point), b: (Int, Point)) -> Bool { a < b }

// The terrain of `land`, once `lakes` have flooded it.
pub fn ground(land: Grid<Soil>, lakes: [Lake]) -> Grid<Terrain> {
  claim result.area == land.area
  claim every point: Point {
    if result.value_at(point) is some(terrain) {
      every lake in lakes { lake.shows_in(terrain, point) }
    }
  }

  Grid.filled_by(land.area, point => terrain_at(point, land, lakes))
}

fn terrain_at(point: Point, land: Grid<Soil>, lakes: [Lake]) -> Terrain {
  claim every lake in lakes { lake.shows_in(result, point) }

  var wetness = Wetness.dry
  for at, lake in lakes {
    invariant every done in lakes[..at] {
      Int(done.wetness.value_at(point) else :dry) <= Int(wetness)
    }

    wetness = wetter(wetness, lake.wetness.get(point) else :dry)
  }

  match wetness {
    :dry => land.at(point).cover
    :shore => :sand
    :shallow => :shallow_water
    :deep => :deep_water
  }
}
