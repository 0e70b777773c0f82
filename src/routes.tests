const field = Area { left: -2, top: -2, width: 4, height: 4 }
const start = Point { x: -2, y: -2 }
const end = Point { x: 1, y: 1 }

// The cheapest price of reaching each tile, by trying every step until nothing can improve.
fn cheapest_prices(costs: Grid<Cost?>) -> Map<Point, Int> {
  var prices = Map.of_pairs([(start, 0)])
  for _ in field.points() {
    for point in field.points() {
      spent = prices.get(point) else continue
      for next in point.neighbors().filter(each => field.has(each)) {
        price = spent + (costs.at(next) else continue)
        prices[next] = min(price, prices.get(next) else price)
      }
    }
  }

  prices
}

test "a route is unbroken, and as cheap as any" (dice: [u8; 16]) {
  costs = Grid.filled_by(field, point => Cost.of(dice[4 * (point.y + 2) + point.x + 2] % 5))
  best = cheapest_prices(costs).get(end)
  route = find(field, start, end, point => costs.at(point)) else {
    expect best is none
    return
  }

  expect route.first() == start and route.last() == end
  for i in 1..route.size { expect route[i - 1].neighbors().has(route[i]) }
  expect route[1..].sum(point => costs.at(point) else panic("it enters a closed tile")) == best
}

expect find(field, start, start, _ => none) == [start]
expect find(field, start, end, point => if point.x == 0 { none } else { 1 }) is none
