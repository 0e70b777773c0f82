// Places in the world. x grows to the east and y to the south.

pub const chunk_size = 32

// The position of one tile.
pub data Point { x: Int, y: Int }

// A rectangle of tiles.
pub data Area { left: Int, top: Int, width: Size, height: Size }

pub fn Area.has(self, point: Point) -> Bool {
  @left <= point.x < @left + @width and @top <= point.y < @top + @height
}

// A square of tiles. Chunk 0 0 has the tiles from 0 0 to 31 31.
pub data Chunk { x: Int, y: Int }

pub fn Chunk.area(self) -> Area {
  Area { left: @x * chunk_size, top: @y * chunk_size, width: chunk_size, height: chunk_size }
}

test "chunks share no tile, on either side of zero" {
  west = Chunk { x: -1, y: 0 }.area()
  east = Chunk { x: 0, y: 0 }.area()
  expect west.has(Point { x: -1, y: 31 }) and not east.has(Point { x: -1, y: 31 })
  expect east.has(Point { x: 0, y: 0 }) and not west.has(Point { x: 0, y: 0 })
}
