import ./tiles { symbol }

const home = Chunk { x: 0, y: 0 }

fn land_of(height_at: fn(Point) -> Int) -> Grid<Soil> {
  Grid.filled_by(home.surroundings(), point => Soil {
    height: i16(height_at(point)),
    cover: :grass,
  })
}

// A pit with its bottom at `x` 10, inside a rim that's 6 tiles away. Beyond that, it's far lower.
fn crater(x: Int) -> Grid<Soil> {
  land_of(point => {
    distance = max((point.x - x).abs(), (point.y - 10).abs())
    if distance > 6 and point.x > 32 { -500 } else { 50 * min(distance, 6) }
  })
}

fn row(terrain: Grid<Terrain>, from: Int, to: Int) -> Text {
  List
    .filled_by(to - from, i => symbol(:bare(terrain.at(Point { x: from + i, y: 10 }))))
    .utf8_lossy()
}

test "a lake fills its hollow to the rim, across the chunk's border" {
  land = crater(30)
  lake = fill(home, land) else panic("no lake")
  expect row(ground(land, [lake]), 23, 38) == ".:~~=======~~:."
}

test "lakes that overlap give the same ground in either order" {
  land = crater(30)
  a = fill(home, land) else panic("no lake")
  b = fill(home, crater(28)) else panic("no lake")
  expect ground(land, [a, b]) == ground(land, [b, a])
  expect row(ground(land, [a, b]), 21, 38) == ".:~~=========~~:."
}

test "a slope or a plain holds no water" {
  expect fill(home, land_of(point => point.x + point.y)) is none
  expect fill(home, land_of(_ => 0)) is none
}

test "a lake in a long valley ends with a shore, inside the chunk's surroundings" {
  land = land_of(point => (point.x - 5).abs() + 10 * (point.y - 10).abs())
  lake = fill(home, land) else panic("no lake")
  expect row(ground(land, [lake]), -32, 44) == ":{"~".repeat(73)}:."
}
