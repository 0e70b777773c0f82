// The last stage: it draws a chunk's share of everything that was planned nearby.
import ./geometry { Point }
import ./grid { Grid }
import ./houses { House }
import ./land { Terrain }
import ./routes { Route }
import ./villages { Village }

pub type Tile = bare(Terrain) | path | bridge | well | wall | door | floor

pub table symbol(tile: Tile) -> u8 {
  :bare(:grass)         => '.'
  :bare(:forest)        => 'T'
  :bare(:rock)          => '^'
  :bare(:snow)          => '*'
  :bare(:sand)          => ':'
  :bare(:shallow_water) => '~'
  :bare(:deep_water)    => '='
  :path                 => '+'
  :bridge               => 'H'
  :well                 => 'O'
  :wall                 => '#'
  :door                 => 'D'
  :floor                => '_'
}

pub spec fn Tile.is_part_of(self, house: House, point: Point) -> Bool {
  house_tile(house, point) returns _ and self == house_tile(house, point)
}

pub spec fn is_paved(point: Point, villages: [Village], roads: [Route]) -> Bool {
  villages.any(village => village.paves(point)) or roads.any(road => road.has(point))
}

// Whether this is the tile for `point`. It doesn't depend on which chunk draws it.
pub spec fn Tile.shows(
  self,
  point: Point,
  terrain: Terrain,
  villages: [Village],
  roads: [Route],
) -> Bool {
  if villages.any(village => village.has_house_at(point)) {
    any village in villages {
      any house in village.houses { house.area.covers(point) and @is_part_of(house, point) }
    }
  } else if villages.any(village => village.well == point) {
    self is :well
  } else if is_paved(point, villages, roads) {
    if terrain is :shallow_water | :deep_water { self is :bridge } else { self is :path }
  } else {
    self == :bare(terrain)
  }
}

// Draws whatever part of `villages` and `roads` lies on `ground`.
pub fn draw(ground: Grid<Terrain>, villages: [Village], roads: [Route]) -> Grid<Tile> {
  claim result.area == ground.area
  claim every point: Point {
    if result.value_at(point) is some(tile) and ground.value_at(point) is some(terrain) {
      tile.shows(point, terrain, villages, roads)
    }
  }

  paved = Set.of(paved_points(villages, roads).filter(point => ground.area.has(point)))
  houses = villages.flat_map(village => village.houses)
  wells = villages.map(village => village.well)
  prove every point: Point {
    if ground.area.covers(point) { paved.has(point) == is_paved(point, villages, roads) }
  }

  prove every house: House {
    houses.has(house) == any village in villages { village.houses.has(house) }
  }

  prove every point: Point {
    wells.has(point) == villages.any(village => village.well == point)
  }

  Grid.filled_by(ground.area, point => tile_at(point, ground.at(point), houses, wells, paved))
}

fn paved_points(villages: [Village], roads: [Route]) -> List<Point> {
  claim every point: Point { result.has(point) == is_paved(point, villages, roads) }

  var points = roads.flatten()
  for village in villages { points.append(village.paved_points()) }

  points
}

fn tile_at(
  point: Point,
  terrain: Terrain,
  houses: [House],
  wells: [Point],
  paved: Set<Point>,
) -> Tile {
  if houses.first_where(each => each.area.has(point)) is some(house) {
    if terrain.is_water { panic("a house was planned on different ground") }
    return house_tile(house, point)
  }

  if wells.has(point) { return :well }
  if not paved.has(point) { return :bare(terrain) }
  if terrain.is_water { :bridge } else { :path }
}

fn house_tile(house: House, point: Point) -> Tile {
  claim result is :wall | :door | :floor

  if point == house.door() { return :door }
  if point.neighbors().all(next => house.area.has(next)) { :floor } else { :wall }
}
