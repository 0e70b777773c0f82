// Roads between villages. Each is planned whole, by the chunk that's halfway between its ends, so
// there's nothing to match up at a border.
import ./geometry { Chunk, Point }
import ./grid { Grid }
import ./land { Terrain }
import ./noise { Seed }
import ./routes { Cost, Route }
import ./villages { Village }

// `ground` covers the chunk's surroundings, and `villages` has every village that reaches those.
pub fn plan(seed: Seed, chunk: Chunk, ground: Grid<Terrain>, villages: [Village]) -> List<Route> {
  links = links_of(chunk, villages.map(village => village.well))
  if links.is_empty() { return [] }

  costs = road_costs(seed, ground, villages)
  links.map(((from, to)) => {
    routes.find(ground.area, from, to, point => costs.at(point))
      else panic("only houses block a road, and there's a way round each")
  })
}

// The pairs of wells that it's this chunk's job to join.
fn links_of(chunk: Chunk, wells: [Point]) -> List<(Point, Point)> {
  ends = wells.filter(well => chunk.surroundings().has(well))
  var links = List<(Point, Point)>()
  for from in ends {
    for to in ends {
      if from < to and halfway(from, to) == chunk and not has_stop_between(from, to, wells) {
        links.push((from, to))
      }
    }
  }

  links
}

fn halfway(from: Point, to: Point) -> Chunk {
  (a, b) = (from.chunk(), to.chunk())
  Chunk { x: (a.x + b.x).floor_div(2), y: (a.y + b.y).floor_div(2) }
}

// Two villages need no road of their own if a third is nearer to both. `wells` only has those
// within two chunks of the road's middle, and seeing further would change every seed's world.
fn has_stop_between(from: Point, to: Point, wells: [Point]) -> Bool {
  direct = squared_distance(from, to)
  wells.any(stop => squared_distance(from, stop) < direct and squared_distance(stop, to) < direct)
}

fn squared_distance(a: Point, b: Point) -> Int { (a.x - b.x).pow(2) + (a.y - b.y).pow(2) }

const lane_cost = 4

fn road_costs(seed: Seed, ground: Grid<Terrain>, villages: [Village]) -> Grid<Cost?> {
  var costs = Grid<Cost?>.filled_by(
    ground.area,
    point => terrain_cost(ground.at(point)) + roughness(seed, point),
  )

  for village in villages {
    for point in village.paved_points() {
      if ground.area.has(point) { costs.set(point, lane_cost) }
    }

    for point in village.houses.flat_map(house => house.area.points()) {
      if ground.area.has(point) { costs.set(point, none) }
    }
  }

  costs
}

// Water takes a bridge.
table terrain_cost(terrain: Terrain) -> Cost {
  :grass           => 10
  :forest or :sand => 16
  :rock            => 40
  :shallow_water   => 50
  :snow            => 80
  :deep_water      => 120
}

// Makes roads wind. All chunks see the same rough ground, so roads that run together tend to merge.
fn roughness(seed: Seed, point: Point) -> Int {
  noise.fractal(seed, :roughness, point, span: 16, octaves: 1).abs() / 100
}
