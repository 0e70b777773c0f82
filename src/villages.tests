// The first chunk along the x axis that wins a site, and its well.
fn first_site(seed: Seed) -> (Chunk, Point) {
  var chunk = Chunk { x: 0, y: 0 }
  loop {
    if well_site(seed, chunk) is some(well) { return (chunk, well) }
    chunk.x += 1
  }
}

test "on a meadow, each house has its own yard and a clear lane to the well" (seed: Seed) {
  (chunk, well) = first_site(seed)
  village = found(seed, chunk, Grid.filled(chunk.surroundings(), Terrain.grass)) else return
  expect min_houses <= village.houses.size <= max_houses
  for i, house in village.houses {
    expect village.lanes[i].first() == house.doorstep() and village.lanes[i].last() == well
    expect village.houses.count(other => other.area.overlaps(house.yard())) == 1
    expect not village.paved_points().any(point => house.area.has(point))
  }
}

test "a village stays on its own side of a river" {
  seed = Seed(each(1, 2, 3, 4, 5))
  (chunk, well) = first_site(seed)
  ground = Grid<Terrain>.filled_by(chunk.surroundings(), point => if point.x == well.x + 6 {
    :shallow_water
  } else {
    :grass
  })

  village = found(seed, chunk, ground) else panic("no village")
  expect village.houses.all(house => house.area.left + house.area.width <= well.x + 6)
  expect village.paved_points().all(point => point.x < well.x + 6)
}

test "there's no village on an islet, however good the site is" (seed: Seed) {
  (chunk, well) = first_site(seed)
  ground = Grid<Terrain>.filled_by(
    chunk.surroundings(),
    point => if well.area().grown(3).has(point) { :grass } else { :deep_water },
  )

  expect found(seed, chunk, ground) is none
}

test "a village is only founded on grass or in forest" {
  (chunk, _) = first_site(Seed(1))
  terrain = each(Terrain.all)
  village = found(Seed(1), chunk, Grid.filled(chunk.surroundings(), terrain))
  expect (village is not none) == (terrain is :grass | :forest)
}
