// A value for each tile of an area, looked up by the tile's position in the world.
import ./geometry { Area, Point }

pub type Grid<T: Plain> {
  pub readonly area: Area,
  pub readonly cells: List<T>,  // row by row, from the north-west corner
}
  claim @cells.size == @area.width * @area.height

// How many tiles of `area` come before `point`, row by row.
spec fn offset(area: Area, point: Point) -> Int {
  (point.y - area.top) * area.width + point.x - area.left
}

// To a proof, this is none if the call panics. So a claim that uses it also says that it didn't.
fn returned_by<T: Plain>(value_at: fn(Point) -> T, point: Point) -> T? { some(value_at(point)) }

pub fn Grid.filled_by<T: Plain>(area: Area, value_at: fn(Point) -> T) -> Grid<T> {
  claim result.area == area
  claim every point: Point {
    if area.covers(point) {
      identical(result.value_at(point), returned_by(value_at, point))
    }
  }

  var cells = List<T>()
  cells.reserve(area.width * area.height)
  for y in area.top..area.top + area.height {
    invariant cells.size == (y - area.top) * area.width

    for x in area.left..area.left + area.width {
      invariant every point: Point {
        if area.covers(point) and (point.y < y or point.y == y and point.x < x) {
          identical(cells.get(offset(area, point)), returned_by(value_at, point))
        }
      }

      cells.push(value_at(Point { x, y }))
    }
  }

  Grid { area, cells }
}

pub fn Grid.filled<T: Plain>(area: Area, value: T) -> Grid<T> {
  claim result.area == area
  claim every point: Point {
    if area.covers(point) { identical(result.value_at(point), some(value)) }
  }

  Grid { area, cells: List.filled(area.width * area.height, value) }
}

// Joins grids, in any order, that together cover `area`.
pub fn Grid.joined<T: Plain>(area: Area, parts: [Grid<T>]) -> Grid<T> {
  claim result.area == area
  claim every point: Point {
    if area.covers(point) {
      any part in parts { identical(result.value_at(point), part.value_at(point)) }
    }
  }

  Grid.filled_by(area, point => value_among(parts, point))
}

fn value_among<T: Plain>(parts: [Grid<T>], point: Point) -> T {
  claim any part in parts { identical(part.value_at(point), some(result)) }

  part = parts.first_where(each => each.area.has(point)) else panic("the parts leave a gap")
  part.at(point)
}

// Like `get`, for claims.
pub spec fn Grid.value_at(self, point: Point) -> T? {
  claim (result is not none) == @area.covers(point)

  if @area.covers(point) { @cells.get(offset(@area, point)) } else { none }
}

pub fn Grid.at(self, point: Point) -> T {
  claim identical(@value_at(point), some(result))

  @cells[@index_of(point)]
}

// Returns none outside the grid.
pub fn Grid.get(self, point: Point) -> T? {
  claim identical(result, @value_at(point))

  if @area.has(point) { @at(point) } else { none }
}

pub fn Grid.set(edit self, point: Point, value: T) {
  claim @area == old @area
  claim every other: Point {
    identical(
      @value_at(other),
      if other == point { some(value) } else { (old self).value_at(other) },
    )
  }

  @cells[@index_of(point)] = value
}

fn Grid.index_of(self, point: Point) -> Int {
  require @area.has(point)

  (point.y - @area.top) * @area.width + (point.x - @area.left)
}

test "a grid is looked up by positions in the world" {
  grid = Grid.filled_by(Area { left: -2, top: 5, width: 3, height: 2 }, point => point.x * point.y)
  expect grid.cells == [-10, -5, 0, -12, -6, 0]
  expect grid.at(Point { x: -1, y: 6 }) == -6
}

test "joined grids keep each value at its position" {
  west = Grid.filled(Area { left: -1, top: 0, width: 1, height: 2 }, 1)
  var east = Grid.filled(Area { left: 0, top: 0, width: 1, height: 2 }, 2)
  east.set(Point { x: 0, y: 1 }, 3)
  whole = Grid.joined(Area { left: -1, top: 0, width: 2, height: 2 }, [east, west])
  expect whole.cells == [1, 2, 1, 3]
  expect whole.get(Point { x: 1, y: 0 }) is none
}
