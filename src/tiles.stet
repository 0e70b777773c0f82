// The last stage: it draws a chunk's share of everything that was planned nearby.
import ./geometry { Point }
import ./grid { Grid }
import ./houses { House }
import ./land { Terrain }
import ./routes { Route }
import ./villages { Village }

pub type Tile = bare(Terrain) | path | bridge | well | wall | door | floor

pub table symbol(tile: Tile) -> u8 {
  :bare(:grass)         => '.'
  :bare(:forest)        => 'T'
  :bare(:rock)          => '^'
  :bare(:snow)          => '*'
  :bare(:sand)          => ':'
  :bare(:shallow_water) => '~'
  :bare(:deep_water)    => '='
  :path                 => '+'
  :bridge               => 'H'
  :well                 => 'O'
  :wall                 => '#'
  :door                 => 'D'
  :floor                => '_'
}

// Draws whatever part of `villages` and `roads` lies on `ground`.
pub fn draw(ground: Grid<Terrain>, villages: [Village], roads: [Route]) -> Grid<Tile> {
  all_paved = villages.flat_map(Village.paved_points) + roads.flat_map(road => road)
  paved = Set.of(all_paved.filter(point => ground.area.has(point)))
  houses = villages.flat_map(village => village.houses)
  wells = villages.map(village => village.well)
  Grid.filled_by(ground.area, point => tile_at(point, ground.at(point), houses, wells, paved))
}

fn tile_at(
  point: Point,
  terrain: Terrain,
  houses: [House],
  wells: [Point],
  paved: Set<Point>,
) -> Tile {
  if houses.first_where(each => each.area.has(point)) is some(house) {
    if terrain.is_water { panic("a house was planned on different ground") }
    return house_tile(house, point)
  }

  if wells.has(point) { return :well }
  if not paved.has(point) { return :bare(terrain) }
  if terrain.is_water { :bridge } else { :path }
}

fn house_tile(house: House, point: Point) -> Tile {
  if point == house.door() { return :door }
  if point.neighbors().all(next => house.area.has(next)) { :floor } else { :wall }
}
