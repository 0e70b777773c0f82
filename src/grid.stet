// A value for each tile of an area, looked up by the tile's position in the world.
import ./geometry { Area, Point }

pub type Grid<T: Plain> {
  pub readonly area: Area,
  pub readonly cells: List<T>,  // row by row, from the north-west corner
}

pub fn Grid.filled_by<T: Plain>(area: Area, value_at: fn(Point) -> T) -> Grid<T> {
  var cells = List<T>()
  cells.reserve(area.width * area.height)
  for y in area.top..area.top + area.height {
    for x in area.left..area.left + area.width { cells.push(value_at(Point { x, y })) }
  }

  Grid { area, cells }
}

pub fn Grid.at(self, point: Point) -> T { @cells[@index_of(point)] }

fn Grid.index_of(self, point: Point) -> Int {
  require @area.has(point)

  (point.y - @area.top) * @area.width + (point.x - @area.left)
}

test "a grid is looked up by positions in the world" {
  grid = Grid.filled_by(Area { left: -2, top: 5, width: 3, height: 2 }, point => point.x * point.y)
  expect grid.cells == [-10, -5, 0, -12, -6, 0]
  expect grid.at(Point { x: -1, y: 6 }) == -6
}
