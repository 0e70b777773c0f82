// Lakes, and the ground that they leave. Water rises from the lowest tile of a chunk, and may flood
// that chunk's neighbors.
import ./geometry { Chunk, Point }
import ./grid { Grid }
import ./land { Soil, Terrain }

const min_lake_size = 40  // in tiles
const max_lake_size = 1500
const deep_from = 150  // in the units of Soil.height

// Where lakes overlap, the later case wins.
type Wetness = dry | shore | shallow | deep

fn wetter(a: Wetness, b: Wetness) -> Wetness {
  if Int(a) > Int(b) { a } else { b }
}

pub type Lake { wetness: Grid<Wetness> }

// `land` covers the chunk's surroundings.
pub fn fill(chunk: Chunk, land: Grid<Soil>) -> Lake? {
  spring = chunk.area().points().min_by(point => land.at(point).height) else panic("no tiles")
  pool = flood(spring, land)
  if pool.tiles.size < min_lake_size { return none }

  var wetness = Grid.filled(land.area, Wetness.dry)
  for point in pool.tiles {
    for next in point.neighbors() { wetness.set(next, :shore) }
  }

  for point in pool.tiles {
    depth = pool.level - land.at(point).height
    wetness.set(point, if depth >= deep_from { :deep } else { :shallow })
  }

  Lake { wetness }
}

data Pool { tiles: List<Point>, level: Int }

// Raises the water until it would drain to somewhere lower than the spring, touch the edge of
// `land` or grow too large. The pool is all that the spring reaches below its level, so its outline
// follows the land and is never cut off.
fn flood(spring: Point, land: Grid<Soil>) -> Pool {
  bottom = Int(land.at(spring).height)
  var rim = Heap<(Int, Point)>(), is_seen = Grid.filled(land.area, false)
  var reached = List<Point>(), level = bottom, submerged_count = 0
  rim.push((bottom, spring), is_lower)
  is_seen.set(spring, true)
  while rim.pop(is_lower) is some((height, point)) {
    if height > level {
      level = height
      submerged_count = reached.size
    }

    is_at_edge = point.neighbors().any(next => not land.area.has(next))
    if height < bottom or is_at_edge or reached.size == max_lake_size { break }

    reached.push(point)
    for next in point.neighbors() {
      if is_seen.at(next) { continue }
      is_seen.set(next, true)
      rim.push((Int(land.at(next).height), next), is_lower)
    }
  }

  reached.truncate(submerged_count)
  Pool { tiles: reached, level }
}

fn is_lower(a: (Int, Point), b: (Int, Point)) -> Bool { a < b }

// The terrain of `land`, once `lakes` have flooded it.
pub fn ground(land: Grid<Soil>, lakes: [Lake]) -> Grid<Terrain> {
  Grid.filled_by(land.area, point => {
    var wetness = Wetness.dry
    for lake in lakes { wetness = wetter(wetness, lake.wetness.get(point) else :dry) }
    match wetness {
      :dry => land.at(point).cover
      :shore => :sand
      :shallow => :shallow_water
      :deep => :deep_water
    }
  })
}
