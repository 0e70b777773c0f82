import ./geometry { Area }
import ./houses { House }

const home = Chunk { x: 0, y: 0 }

test "two villages are joined by one chunk, if they're at most two chunks apart" (x: i8, y: i8) {
  wells = [Point { x: -20, y: 7 }, Point { x, y }]
  (a, b) = (wells[0].chunk(), wells[1].chunk())
  is_near = (a.x - b.x).abs() <= 2 and (a.y - b.y).abs() <= 2 and wells[0] != wells[1]
  expect home.within(5).sum(chunk => links_of(chunk, wells).size) == Int(is_near)
}

test "villages in a row are joined through the middle one" {
  wells = [-20, 12, 50].map(x => Point { x, y: 0 })
  links = home.within(2).flat_map(chunk => links_of(chunk, wells))
  expect links == [(wells[0], wells[1]), (wells[1], wells[2])]
}

test "a road goes round a house, and bridges a river once" (seed: Seed) {
  ground = Grid<Terrain>.filled_by(home.surroundings(), point => if point.x == 30 {
    :deep_water
  } else {
    :grass
  })

  house = House { area: Area { left: -4, top: 7, width: 5, height: 7 }, front: :west }
  west = Village { well: Point { x: -10, y: 10 }, houses: [house] }
  east = Village { well: Point { x: 50, y: 10 } }
  [road] = plan(seed, home, ground, [west, east]) else panic("not one road")
  expect road.first() == west.well and road.last() == east.well
  expect not road.any(point => house.area.has(point))
  expect road.count(point => point.x == 30) == 1
}
