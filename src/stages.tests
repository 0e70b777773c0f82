// Tests of the whole world, on regions of several chunks.
import splitmix
import ./geometry { Area, Point, chunk_size, max_coordinate }
import ./reference { World }

const origin = Chunk { x: 0, y: 0 }

fn region(center: Chunk, radius: Size) -> Area { center.area().grown(radius * chunk_size) }

fn World.around(edit self, center: Chunk, stage: Stage, radius: Size) -> Inputs {
  Inputs.of(center.within(radius).map(chunk => @piece(Job { stage, chunk })))
}

// The chunks side by side, as a game would show them.
fn World.map(edit self, center: Chunk, radius: Size) -> Grid<Tile> {
  chunks = center.within(radius).map(chunk => @piece(Job.last(chunk)).finished_tiles())
  Grid.joined(region(center, radius), chunks)
}

// Floods and draws the region in one go, with no borders inside it, from all that's planned in it
// or up to three chunks beyond it.
fn expect_same_as_one_canvas(edit world: World, center: Chunk, radius: Size) {
  area = region(center, radius)
  soil = Grid.joined(area, world.around(center, :land, radius).land)
  ground = lakes.ground(soil, world.around(center, :lakes, radius + 3).lakes)
  all_villages = world.around(center, :villages, radius + 3).villages
  all_roads = world.around(center, :roads, radius + 3).roads
  expect world.map(center, radius) == tiles.draw(ground, all_villages, all_roads)
}

fn is_house(tile: Tile) -> Bool { tile is :wall | :door | :floor }

fn is_way(tile: Tile) -> Bool { tile is :path | :bridge | :well | :door }

// What a student would notice, judged from the tiles and the bare ground alone.
fn expect_no_flaws(edit world: World, center: Chunk, radius: Size) {
  map = world.map(center, radius)
  ground = Grid.joined(map.area, world.around(center, :ground, radius).ground)
  for point in map.area.points() {
    if not map.area.contains(point.area().grown(1)) { continue }
    tile = map.at(point)
    beside = point.neighbors().map(next => map.at(next))
    expect ground.at(point).is_water == (tile is :bridge | :bare(:shallow_water | :deep_water))
    match tile {
      :path | :bridge | :well => expect beside.count(is_way) >= 2
      :floor => expect beside.all(is_house)
      :wall => expect beside.count(next => next is :wall | :door) == 2
      :door => expect beside.has(:floor) and beside.has(:path)
      :bare(_) => {}
    }
  }

  // A house would hide a road that ran through it.
  for road in world.around(center, :roads, radius).roads {
    expect not road.any(point => map.get(point) is some(tile) and is_house(tile))
  }
}

fn expect_sound(seed: u64, center: Chunk, radius: Size) {
  var world = World.new(seed)
  expect_same_as_one_canvas(edit world, center, radius)
  expect_no_flaws(edit world, center, radius)
}

test "chunks are final, and have no broken path, cut house or house in water" {
  expect_sound(each(0, 1, 7, 2027, u64.max_value()), origin, 4)
}

test "the same holds at the furthest coordinates" {
  (x, y) = (each(-max_coordinate, max_coordinate), each(-max_coordinate, max_coordinate))
  expect_sound(7, Chunk { x, y }, 2)
}

// The rule in NOTES.md, for two of `wells`.
fn should_have_road(from: Point, to: Point, wells: [Point]) -> Bool {
  (a, b) = (from.chunk(), to.chunk())
  if (a.x - b.x).abs() > 2 or (a.y - b.y).abs() > 2 { return false }
  in_sight = region(Chunk { x: (a.x + b.x) >> 1, y: (a.y + b.y) >> 1 }, 2)
  not wells.any(third => in_sight.has(third) and is_nearer_to_both(third, from, to))
}

fn is_nearer_to_both(third: Point, from: Point, to: Point) -> Bool {
  [from, to].all(end => distance(end, third) < distance(from, to))
}

fn distance(a: Point, b: Point) -> F64 { F64((a.x - b.x).pow(2) + (a.y - b.y).pow(2)).sqrt() }

fn World.wells(edit self, center: Chunk, radius: Size) -> List<Point> {
  @around(center, :villages, radius).villages.map(village => village.well)
}

fn World.road_ends(edit self, center: Chunk, radius: Size) -> List<(Point, Point)> {
  @around(center, :roads, radius).roads.map(road => (road[0], road[road.size - 1]))
}

test "neighboring villages have one road, unless a third that's in sight is nearer to both" {
  var world = World.new(each(1, 7))
  (wells, all_wells) = (world.wells(origin, 6), world.wells(origin, 8))
  ends = world.road_ends(origin, 6)
  for i, from in wells {
    for to in wells[..i] {
      count = ends.count(pair => pair == (from, to) or pair == (to, from))
      expect count == Int(should_have_road(from, to, all_wells))
    }
  }
}

test "a third village that's out of sight doesn't stop a road" {
  var world = World.new(1)
  (from, to, third) = (Point { x: 44, y: 159 }, Point { x: 125, y: 190 }, Point { x: 76, y: 225 })
  expect world.wells(third.chunk(), 0) == [third] and is_nearer_to_both(third, from, to)
  expect world.road_ends(Chunk { x: 2, y: 4 }, 0).has((from, to))
}

test "the world has every kind of tile, and houses and paths that cross borders" {
  var world = World.new(7)
  map = world.map(origin, 10)
  expect Set.of(map.cells.map(tiles.symbol)) == Set.of(".T^*:~=+HO#D_".bytes)

  crossings = map.area.points()
    .filter(point => point.x.floor_mod(chunk_size) == 0 and point.x > map.area.left)
    .map(point => (map.at(point.beside(:west)), map.at(point)))
  expect crossings.has((:floor, :floor)) and crossings.has((:path, :path))
}

// Games may keep chunks. If this fails, every seed's world has changed under them.
test "a seed's world is what it always was" {
  var world = World.new(7), digest: u64 = 0
  for tile in world.map(origin, 3).cells { digest = splitmix.mix(digest +% tiles.symbol(tile)) }
  expect digest == 13736359642032354882
}
