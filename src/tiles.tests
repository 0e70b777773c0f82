import sim
import tasks
import ./geometry { Area }

fn hamlet() -> Village {
  Village {
    well: Point { x: 5, y: 2 },
    houses: [House { area: Area { left: -3, top: 0, width: 5, height: 4 }, front: :east }],
    lanes: [List.filled_by(4, i => Point { x: 2 + i, y: 2 })],
  }
}

// The hamlet, in the four rows from `left`. A stream runs down x = 3.
fn picture(left: Int, width: Size) -> List<Text> {
  ground = Grid<Terrain>.filled_by(
    Area { left, top: 0, width, height: 4 },
    point => if point.x == 3 { :shallow_water } else { :grass },
  )

  road = List.filled_by(7, i => Point { x: 5 + i, y: 2 })
  draw(ground, [hamlet()], [road]).cells.map(symbol).chunks(width).map(row => row.utf8_lossy())
}

test "a village and its road are drawn over the ground" {
  expect picture(-4, 12).join("\n") == """
    .#####.~....
    .#___#.~+++.
    .#___D+H+O++
    .#####.~+++.
    """
}

test "the halves on either side of a border make the whole" {
  width = each(1..12)
  (west, east) = (picture(-4, width), picture(width - 4, 12 - width))
  expect List.filled_by(4, y => west[y] + east[y]) == picture(-4, 12)
}

test "a chunk with a house in water isn't drawn" {
  sim.allow_panics(1)
  water = each(Terrain.shallow_water, :deep_water)
  puddle = Point { x: each(-3, -1, 1), y: 2 }  // under a wall, the floor and the door
  ground = Grid.filled_by(
    Area { left: -4, top: 0, width: 12, height: 4 },
    point => if point == puddle { water } else { Terrain.grass },
  )

  expect tasks.isolated(() => draw(ground, [hamlet()], [])) fails _
}
