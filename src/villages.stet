// Villages. One belongs to the chunk that has its well, and most spread into that chunk's
// neighbors.
import random
import ./geometry { Area, Chunk, Point, chunk_size }
import ./grid { Grid }
import ./houses { House, close_off, is_buildable, is_dry }
import ./land { Terrain }
import ./noise { Seed }
import ./routes { Cost, Route, leads }

// How far a village reaches from its well.
const radius = 15
const min_houses = 3
const max_houses = 10
const tries_per_house = 6

pub data Village {
  well: Point,
  houses: List<House> = [],
  lanes: List<Route> = [],  // one from each doorstep to the well
}

// The paved tiles around the well.
pub fn Village.square(self) -> Area { @well.area().grown(1) }

pub spec fn Village.paves(self, point: Point) -> Bool {
  is_within(1, @well, point) or any lane in @lanes { lane.has(point) }
}

pub spec fn Village.has_house_at(self, point: Point) -> Bool {
  any house in @houses { house.area.covers(point) }
}

// Whether `point` has a house, a lane or a part of the square.
pub spec fn Village.reaches(self, point: Point) -> Bool { @paves(point) or @has_house_at(point) }

spec fn is_within(distance: Int, well: Point, point: Point) -> Bool {
  -distance <= point.x - well.x <= distance and -distance <= point.y - well.y <= distance
}

// No house stands on a lane, on the square or on another house.
pub spec fn Village.is_tidy(self) -> Bool {
  every point: Point {
    every i, house in @houses {
      if house.area.covers(point) {
        not @paves(point) and every j in 0..i { not @houses[j].area.covers(point) }
      }
    }
  }
}

spec fn Village.keeps_to_its_plot(self) -> Bool {
  every point: Point {
    if @reaches(point) { is_within(radius, @well, point) }
  }
}

pub fn Village.paved_points(self) -> List<Point> {
  claim every point: Point { result.has(point) == @paves(point) }

  @square().points() + @lanes.flatten()
}

// All that a village with this well may build on.
fn plot(well: Point) -> Area { well.area().grown(radius) }

// Every chunk bids for a place for a well.
data Bid { well: Point, rank: u64 }

fn bid(seed: Seed, chunk: Chunk) -> Bid {
  bits = noise.hash(seed, :wells, chunk.x, chunk.y)
  area = chunk.area()
  x = area.left + Int(bits % chunk_size)
  y = area.top + Int(bits / chunk_size % chunk_size)
  Bid { well: Point { x, y }, rank: bits }
}

// A bid wins if it outranks all whose plots would overlap its own. Neighbors work out each other's
// bids from the seed, so it doesn't matter which is built first.
fn well_site(seed: Seed, chunk: Chunk) -> Point? {
  own = bid(seed, chunk)
  for neighbor in chunk.within(1) {
    rival = bid(seed, neighbor)
    is_in_the_way = neighbor != chunk and plot(rival.well).overlaps(plot(own.well))
    if is_in_the_way and rival.rank >= own.rank { return none }
  }

  own.well
}

pub proof fn plots_never_overlap(seed: Seed, a: Chunk, b: Chunk) {
  require a != b

  claim if well_site(seed, a) is some(first) and well_site(seed, b) is some(second) {
    not plot(first).overlaps(plot(second))
  }
}

// Whether `chunk` won the site of this village, which builds on nothing else.
pub spec fn Village.belongs_to(self, seed: Seed, chunk: Chunk) -> Bool {
  well_site(seed, chunk) == @well and @keeps_to_its_plot()
}

pub proof fn villages_never_meet(seed: Seed, a: Chunk, first: Village, b: Chunk, second: Village) {
  require a != b and first.belongs_to(seed, a) and second.belongs_to(seed, b)
  claim every point: Point { not (first.reaches(point) and second.reaches(point)) }

  plots_never_overlap(seed, a, b)
}

// The chunk's village, if it has one. `ground` covers the chunk's surroundings.
pub fn found(seed: Seed, chunk: Chunk, ground: Grid<Terrain>) -> Village? {
  // No house stands in water.
  claim if result is some(made) {
    every house in made.houses { is_dry(house.area, ground) }
  }

  // It's on the site that the chunk won, and keeps to its plot, so by `villages_never_meet` it
  // can't collide with another. No house is built on a lane, or on another house.
  claim if result is some(made) { made.belongs_to(seed, chunk) and made.is_tidy() }

  // The yards are inside the plot too, so there's a way round each house.
  claim if result is some(made) {
    every house in made.houses { plot(made.well).contains(house.yard()) }
  }

  // Only the chunk's eight neighbors have to draw its houses, its lanes and its square.
  claim if result is some(made) {
    every point: Point {
      if made.reaches(point) { chunk.is_near(point) }
    }
  }

  // Each house has an unbroken lane from its doorstep to the well.
  claim if result is some(made) {
    3 <= made.houses.size <= 10
      and made.lanes.size == made.houses.size
      and every i, house in made.houses { leads(made.lanes[i], house.doorstep(), made.well) }
  }

  var village = Village { well: try well_site(seed, chunk) }
  if not is_buildable(village.square(), ground) { return none }

  var rng = random.new(noise.hash(seed, :houses, chunk.x, chunk.y))
  wanted = min_houses + rng.below(max_houses - min_houses + 1)
  for _ in 0..wanted * tries_per_house {
    invariant village.keeps_to_its_plot()
    invariant village.is_tidy()
    invariant village.lanes.size == village.houses.size <= wanted
    invariant every i, each in village.houses {
      leads(village.lanes[i], each.doorstep(), village.well)
    }

    if village.houses.size == wanted { break }
    house = House.random(edit rng, plot(village.well), village.well)
    if not village.has_room_for(house, ground) { continue }
    village.lanes.push(village.lane_from(house, ground) else continue)
    village.houses.push(house)
  }

  if village.houses.size >= min_houses { village } else { none }
}

fn Village.has_room_for(self, house: House, ground: Grid<Terrain>) -> Bool {
  claim every point: Point {
    if result and house.area.covers(point) {
      is_within(radius, @well, point) and not @reaches(point)
    }
  }

  plot(@well).contains(house.yard())
    and is_buildable(house.area, ground)
    and not house.yard().overlaps(@square())
    and not @houses.any(other => other.area.overlaps(house.yard()))
    and not @lanes.any(lane => lane.any(point => house.area.has(point)))
}

// A way from a new house to the well that stays on land, and joins the lanes that there are.
fn Village.lane_from(self, house: House, ground: Grid<Terrain>) -> Route? {
  claim if result is some(lane) { leads(lane, house.doorstep(), @well) }
  claim if result is some(lane) {
    every point in lane {
      is_within(radius, @well, point) and not @has_house_at(point) and not house.area.covers(point)
    }
  }

  var costs = Grid<Cost?>.filled_by(plot(@well), point => new_lane_cost(ground.at(point)))
  for point in @paved_points() { costs.set(point, 1) }
  close_off(edit costs, @houses + [house])
  if costs.at(house.doorstep()) is none { return none }
  routes.find(costs.area, house.doorstep(), @well, point => costs.at(point))
}

fn new_lane_cost(terrain: Terrain) -> Cost? {
  if terrain.is_water { none } else { 3 }
}
