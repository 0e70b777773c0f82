// Finds the cheapest way across the ground, for lanes and roads.
import ./geometry { Area, Point, Side }
import ./grid { Grid }

// Tiles in a row, each sharing a side with the one before it.
pub type Route = List<Point>

// Whether `route` goes all the way from `from` to `to`, with no gap.
pub spec fn leads(route: [Point], from: Point, to: Point) -> Bool {
  route.first() == from
    and route.last() == to
    and every i in 1..route.size { route[i - 1].is_beside(route[i]) }
}

// The price of stepping onto a tile.
pub type Cost = Int where it >= 1

// Returns the cheapest route from `from` to `to` that stays in `area`, or none if there's no way.
// `cost_at` returns none for a tile that can't be entered. Ties are broken by position.
pub fn find(area: Area, from: Point, to: Point, cost_at: fn(Point) -> Cost?) -> Route? {
  claim if result is some(route) { leads(route, from, to) }

  // It never leaves the area, or enters a tile that's closed.
  claim if result is some(route) {
    every point in route {
      point == from or area.covers(point) and cost_at(point) is not none
    }
  }

  var came_from = Grid<Side?>.filled(area, none), frontier = Heap<(Int, Point)>()

  // A step's price depends only on the tile that it enters, so the first way to a tile is cheapest.
  frontier.push((0, from), is_cheaper)
  while frontier.pop(is_cheaper) is some((spent, point)) {
    invariant every tile: Point {
      if is_reached(came_from, tile) { cost_at(tile) is not none }
    }

    if point == to { return retrace(came_from, from, to) }
    for side in Side.all {
      next = point.beside(side)
      if not area.has(next) or next == from or came_from.at(next) is not none { continue }
      cost = cost_at(next) else continue
      came_from.set(next, side.opposite())
      frontier.push((spent + cost, next), is_cheaper)
    }
  }

  none
}

fn is_cheaper(a: (Int, Point), b: (Int, Point)) -> Bool { a < b }

spec fn is_reached(came_from: Grid<Side?>, point: Point) -> Bool {
  came_from.value_at(point) is some(some(_))
}

fn retrace(came_from: Grid<Side?>, from: Point, to: Point) -> Route {
  claim leads(result, from, to)
  claim every point in result { point == from or is_reached(came_from, point) }

  var route: Route = [to], point = to
  while point != from {
    invariant leads(route, to, point)
    invariant every tile in route { tile == point or is_reached(came_from, tile) }

    point = point.beside(came_from.at(point) else panic("the search reached this tile"))
    route.push(point)
  }

  route.reversed()
}
