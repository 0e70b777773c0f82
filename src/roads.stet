// Roads between villages. Each is planned whole, by the chunk that's halfway between its ends, so
// there's nothing to match up at a border.
import ./geometry { Chunk, Point }
import ./grid { Grid }
import ./houses { close_off }
import ./land { Terrain }
import ./noise { Seed }
import ./routes { Cost, Route, leads }
import ./villages { Village }

// Whether `road` goes from one village's well to another's, with no gap.
pub spec fn joins_two_of(road: [Point], villages: [Village]) -> Bool {
  any from in villages {
    any to in villages { from.well != to.well and leads(road, from.well, to.well) }
  }
}

// `ground` covers the chunk's surroundings, and `villages` has every village that reaches those.
pub fn plan(seed: Seed, chunk: Chunk, ground: Grid<Terrain>, villages: [Village]) -> List<Route> {
  claim every road in result { joins_two_of(road, villages) }

  // Only the chunk's eight neighbors have to draw its roads.
  claim every road in result {
    every point in road { chunk.is_near(point) }
  }

  // A road enters no house. It starts at a well, which `villages.found` keeps clear.
  claim every road in result {
    every point in road {
      any village in villages { village.well == point }
        or every village in villages { not village.has_house_at(point) }
    }
  }

  links = links_of(chunk, villages.map(village => village.well))
  if links.is_empty() { return [] }

  costs = road_costs(seed, ground, villages)
  links.map(((from, to)) => {
    routes.find(chunk.surroundings(), from, to, point => costs.at(point))
      else panic("only houses block a road, and there's a way round each")
  })
}

// The pairs of wells that it's this chunk's job to join.
fn links_of(chunk: Chunk, wells: [Point]) -> List<(Point, Point)> {
  claim every link in result {
    link.0 != link.1 and wells.has(link.0) and wells.has(link.1) and chunk.is_near(link.0)
  }

  ends = wells.filter(well => chunk.surroundings().has(well))
  var links = List<(Point, Point)>()
  for from in ends {
    for to in ends {
      if from < to and halfway(from, to) == chunk and not has_stop_between(from, to, wells) {
        links.push((from, to))
      }
    }
  }

  links
}

fn halfway(from: Point, to: Point) -> Chunk {
  (a, b) = (from.chunk(), to.chunk())
  Chunk { x: (a.x + b.x).floor_div(2), y: (a.y + b.y).floor_div(2) }
}

// Two villages need no road of their own if a third is nearer to both. `wells` only has those
// within two chunks of the road's middle, and seeing further would change every seed's world.
fn has_stop_between(from: Point, to: Point, wells: [Point]) -> Bool {
  direct = squared_distance(from, to)
  wells.any(stop => squared_distance(from, stop) < direct and squared_distance(stop, to) < direct)
}

fn squared_distance(a: Point, b: Point) -> Int { (a.x - b.x).pow(2) + (a.y - b.y).pow(2) }

// What it costs a road to follow a village's lane or square.
const paved_cost = 4

fn road_costs(seed: Seed, ground: Grid<Terrain>, villages: [Village]) -> Grid<Cost?> {
  claim every village in villages {
    every point: Point {
      if village.has_house_at(point) { result.value_at(point) is not some(some(_)) }
    }
  }

  var costs = Grid<Cost?>.filled_by(
    ground.area,
    point => terrain_cost(ground.at(point)) + roughness(seed, point),
  )

  for point in villages.flat_map(Village.paved_points) {
    if ground.area.has(point) { costs.set(point, paved_cost) }
  }

  close_off(edit costs, villages.flat_map(village => village.houses))
  costs
}

// Water takes a bridge.
table terrain_cost(terrain: Terrain) -> Cost {
  :grass           => 10
  :forest or :sand => 16
  :rock            => 40
  :shallow_water   => 50
  :snow            => 80
  :deep_water      => 120
}

// Makes roads wind. All chunks see the same rough ground, so roads that run together tend to merge.
fn roughness(seed: Seed, point: Point) -> Int {
  noise.fractal(seed, :roughness, point, span: 16, octaves: 1).abs() / 100
}
