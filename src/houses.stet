// The shape of a house, and where one may stand.
import random
import ./geometry { Area, Point, Side }
import ./grid { Grid }
import ./land { Terrain }
import ./routes { Cost }

// `area` includes the walls. The door is in the middle of the `front` one.
pub data House { area: Area, front: Side }

// A house of random size, somewhere inside `plot`, that faces `well`.
pub fn House.random(edit rng: random.Rng, plot: Area, well: Point) -> House {
  (width, height) = (4 + rng.below(4), 4 + rng.below(3))
  left = plot.left + rng.below(plot.width - width + 1)
  top = plot.top + rng.below(plot.height - height + 1)
  area = Area { left, top, width, height }
  House { area, front: side_facing(area.center(), well) }
}

fn side_facing(from: Point, to: Point) -> Side {
  (dx, dy) = (to.x - from.x, to.y - from.y)
  if dx.abs() > dy.abs() {
    return if dx > 0 { :east } else { :west }
  }

  if dy > 0 { :south } else { :north }
}

pub fn House.door(self) -> Point {
  center = @area.center()
  match @front {
    :north => Point { ..center, y: @area.top }
    :east => Point { ..center, x: @area.left + @area.width - 1 }
    :south => Point { ..center, y: @area.top + @area.height - 1 }
    :west => Point { ..center, x: @area.left }
  }
}

pub fn House.doorstep(self) -> Point { @door().beside(@front) }

// The house and one tile all round it. No other house stands there, so paths can always get by.
pub fn House.yard(self) -> Area {
  claim result.contains(@area)

  @area.grown(1)
}

pub spec fn is_dry(area: Area, ground: Grid<Terrain>) -> Bool {
  every point: Point {
    if area.covers(point) {
      ground.value_at(point) is some(terrain) and terrain is not :shallow_water | :deep_water
    }
  }
}

pub fn is_buildable(area: Area, ground: Grid<Terrain>) -> Bool {
  claim if result { is_dry(area, ground) }

  area.points().all(point => ground.at(point) is :grass | :forest)
}

// Keeps routes out of `houses`, which may lie partly outside `costs`.
pub fn close_off(edit costs: Grid<Cost?>, houses: [House]) {
  claim costs.area == old costs.area
  claim every house in houses {
    every point: Point {
      if house.area.covers(point) { costs.value_at(point) is not some(some(_)) }
    }
  }

  points = houses.flat_map(house => house.area.points())
  for at, point in points {
    invariant every done in points[..at] { costs.value_at(done) is not some(some(_)) }

    if costs.area.has(point) { costs.set(point, none) }
  }
}

test "a doorstep is just outside its door" {
  house = House { area: Area { left: -3, top: 2, width: 5, height: 4 }, front: each(Side.all) }
  expect house.area.has(house.door())
  expect house.yard().has(house.doorstep()) and not house.area.has(house.doorstep())
}
