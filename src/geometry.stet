// Places in the world. x grows to the east and y to the south.

pub const chunk_size = 32

// The position of one tile.
pub data Point { x: Int, y: Int }

Point is Ordered

pub table Side | dx: Int | dy: Int {
  north        | 0       | -1
  east         | 1       | 0
  south        | 0       | 1
  west         | -1      | 0
}

pub fn Side.opposite(self) -> Side {
  match self {
    :north => :south
    :east => :west
    :south => :north
    :west => :east
  }
}

pub spec fn Point.is_beside(self, other: Point) -> Bool {
  (@x == other.x and -1 <= @y - other.y <= 1 or @y == other.y and -1 <= @x - other.x <= 1)
    and self != other
}

pub fn Point.beside(self, side: Side) -> Point { Point { x: @x + side.dx, y: @y + side.dy } }

// The four tiles that share a side with this one.
pub fn Point.neighbors(self) -> [Point; 4] {
  claim every other: Point { result.has(other) == @is_beside(other) }

  [@beside(:north), @beside(:east), @beside(:south), @beside(:west)]
}

// A rectangle of tiles.
pub data Area { left: Int, top: Int, width: Size, height: Size }

// Like `has`, for claims, where nothing overflows.
pub spec fn Area.covers(self, point: Point) -> Bool {
  0 <= point.x - @left < @width and 0 <= point.y - @top < @height
}

pub fn Area.has(self, point: Point) -> Bool {
  claim result == @covers(point)

  @left <= point.x < @left + @width and @top <= point.y < @top + @height
}

pub fn Point.area(self) -> Area { Area { left: @x, top: @y, width: 1, height: 1 } }

pub fn Area.center(self) -> Point { Point { x: @left + @width / 2, y: @top + @height / 2 } }

pub fn Area.contains(self, other: Area) -> Bool {
  claim every point: Point {
    if result and other.covers(point) { @covers(point) }
  }

  @left <= other.left
    and other.left + other.width <= @left + @width
    and @top <= other.top
    and other.top + other.height <= @top + @height
}

pub fn Area.overlaps(self, other: Area) -> Bool {
  claim every point: Point {
    if @covers(point) and other.covers(point) { result }
  }

  max(@left, other.left) < min(@left + @width, other.left + other.width)
    and max(@top, other.top) < min(@top + @height, other.top + other.height)
}

pub fn Area.grown(self, margin: Size) -> Area {
  Area {
    left: @left - margin,
    top: @top - margin,
    width: @width + 2 * margin,
    height: @height + 2 * margin,
  }
}

// Row by row, from the north-west corner.
pub fn Area.points(self) -> List<Point> {
  claim every point: Point { result.has(point) == @covers(point) }

  var points = List<Point>()
  for y in @top..@top + @height {
    for x in @left..@left + @width { points.push(Point { x, y }) }
  }

  points
}

// The world has no edge, but a chunk's position has to fit in an Int, with its surroundings.
pub const max_coordinate = 1_000_000_000_000_000

// A square of tiles. Chunk 0 0 has the tiles from 0 0 to 31 31.
pub data Chunk { x: Int, y: Int }

pub fn Point.chunk(self) -> Chunk {
  Chunk { x: @x.floor_div(chunk_size), y: @y.floor_div(chunk_size) }
}

pub spec fn Chunk.covers(self, point: Point) -> Bool {
  0 <= point.x - @x * chunk_size < chunk_size and 0 <= point.y - @y * chunk_size < chunk_size
}

// Whether `point` is in this chunk or one of its eight neighbors.
pub spec fn Chunk.is_near(self, point: Point) -> Bool {
  -chunk_size <= point.x - @x * chunk_size < 2 * chunk_size
    and -chunk_size <= point.y - @y * chunk_size < 2 * chunk_size
}

pub spec fn Area.is_that_of(self, chunk: Chunk) -> Bool {
  every point: Point { @covers(point) == chunk.covers(point) }
}

pub fn Chunk.area(self) -> Area {
  claim result.is_that_of(self)

  Area { left: @x * chunk_size, top: @y * chunk_size, width: chunk_size, height: chunk_size }
}

// The tiles of this chunk and its eight neighbors. Nothing that begins in a chunk goes further.
pub fn Chunk.surroundings(self) -> Area {
  claim every point: Point { result.covers(point) == @is_near(point) }

  @area().grown(chunk_size)
}

pub spec fn Chunk.is_within(self, radius: Int, other: Chunk) -> Bool {
  @x - radius <= other.x <= @x + radius and @y - radius <= other.y <= @y + radius
}

// Whether this comes before `other`, row by row from the north-west.
pub spec fn Chunk.precedes(self, other: Chunk) -> Bool {
  @y < other.y or @y == other.y and @x < other.x
}

// The chunks that are at most `radius` steps away, including diagonal steps and this chunk.
pub fn Chunk.within(self, radius: Size) -> List<Chunk> {
  claim every chunk: Chunk { result.has(chunk) == @is_within(radius, chunk) }
  claim every i in 0..result.size {
    every j in 0..i { result[j].precedes(result[i]) }
  }

  var chunks = List<Chunk>()
  for y in @y - radius..@y + radius + 1 {
    for x in @x - radius..@x + radius + 1 {
      invariant every chunk: Chunk {
        chunks.has(chunk)
          == (@is_within(radius, chunk) and (chunk.y < y or chunk.y == y and chunk.x < x))
      }

      chunks.push(Chunk { x, y })
    }
  }

  chunks
}

expect Chunk { x: 4, y: -2 }.within(0) == [Chunk { x: 4, y: -2 }]
expect Chunk { x: 4, y: -2 }.within(2).size == 25

test "chunks share no tile, on either side of zero" {
  west = Chunk { x: -1, y: 0 }.area()
  east = Chunk { x: 0, y: 0 }.area()
  expect west.has(Point { x: -1, y: 31 }) and not east.has(Point { x: -1, y: 31 })
  expect east.has(Point { x: 0, y: 0 }) and not west.has(Point { x: 0, y: 0 })
}
