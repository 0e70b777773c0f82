// The first stage: the shape of the land, and what grows on it.
import ./geometry { Chunk, Point }
import ./grid { Grid }
import ./noise { Seed }

const tree_line = 1050
const snow_line = 1600
const forest_moisture = 300

pub table Terrain | is_water: Bool {
  grass           | false
  forest          | false
  rock            | false
  snow            | false
  sand            | false
  shallow_water   | true
  deep_water      | true
}

pub data Soil { height: i16, cover: Terrain }

pub fn shape(seed: Seed, chunk: Chunk) -> Grid<Soil> {
  Grid.filled_by(chunk.area(), point => soil_at(seed, point))
}

fn soil_at(seed: Seed, point: Point) -> Soil {
  height = noise.fractal(seed, :height, point, span: 96, octaves: 4)
  moisture = noise.fractal(seed, :moisture, point, span: 48, octaves: 4)
  Soil { height: i16(height), cover: cover_at(height, moisture) }
}

fn cover_at(height: Int, moisture: Int) -> Terrain {
  if height >= snow_line { return :snow }
  if height >= tree_line { return :rock }
  if moisture >= forest_moisture { :forest } else { :grass }
}

expect cover_at(0, 0) == :grass and cover_at(0, forest_moisture) == :forest
expect cover_at(tree_line, forest_moisture) == :rock and cover_at(snow_line, 0) == :snow
