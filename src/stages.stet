// The stages that a chunk goes through, and what each needs from the chunks around it.
//
// No stage writes into another chunk. It makes a piece, which never changes, and the later stages
// of the neighbors read that. So a piece depends on the seed and its job, and on nothing else.
import ./geometry { Chunk, Point }
import ./grid { Grid }
import ./lakes { Lake }
import ./land { Soil, Terrain }
import ./noise { Seed }
import ./roads
import ./routes { Route }
import ./tiles { Tile }
import ./villages { Village }

pub type Stage = land | lakes | ground | villages | roads | tiles

// An earlier stage of every chunk within `radius`.
data Need { stage: Stage, radius: Size }

fn needs(stage: Stage) -> List<Need> {
  match stage {
    :land => []
    :lakes => [Need { stage: :land, radius: 1 }]
    :ground => [Need { stage: :lakes, radius: 1 }, Need { stage: :land, radius: 0 }]
    :villages => [Need { stage: :ground, radius: 1 }]
    // A road may pass through a neighbor, where a village from the next chunk out may have houses.
    :roads => [Need { stage: :villages, radius: 2 }, Need { stage: :ground, radius: 1 }]
    :tiles => [
      Need { stage: :roads, radius: 1 },
      Need { stage: :villages, radius: 1 },
      Need { stage: :ground, radius: 0 },
    ]
  }
}

// One stage of one chunk.
pub data Job { stage: Stage, chunk: Chunk }

// The job whose piece is sent to a game.
pub fn Job.last(chunk: Chunk) -> Job {
  claim result.stage is :tiles and result.chunk == chunk

  Job { stage: :tiles, chunk }
}

pub spec fn Job.is_input_of(self, job: Job) -> Bool {
  claim if result { Int(@stage) < Int(job.stage) }

  any need in needs(job.stage) {
    need.stage == @stage and job.chunk.is_within(need.radius, @chunk)
  }
}

// The jobs whose pieces this one is built from.
pub fn Job.inputs(self) -> List<Job> {
  claim every input: Job { result.has(input) == input.is_input_of(self) }

  var jobs = List<Job>()
  for need in needs(@stage) {
    for chunk in @chunk.within(need.radius) { jobs.push(Job { stage: need.stage, chunk }) }
  }

  jobs
}

// What a job makes.
pub type Piece =
  | land(Grid<Soil>)
  | lakes(Lake?)
  | ground(Grid<Terrain>)
  | villages(Village?)
  | roads(List<Route>)
  | tiles(Grid<Tile>)

// The tiles in the piece of a `Job.last`.
pub fn Piece.finished_tiles(self) -> Grid<Tile> {
  :tiles(drawn) = self else panic("only the last stage makes tiles")
  drawn
}

// Whether this is the kind of piece that `job` makes. Land, ground and tiles cover just its chunk,
// and a lake, a village or a road goes no further than that chunk's eight neighbors.
pub spec fn Piece.fits(self, job: Job) -> Bool {
  chunk = job.chunk
  match self {
    :land(soil) => job.stage == :land and soil.area.is_that_of(chunk)
    :lakes(lake) => job.stage == :lakes and every point: Point {
      if lake is some(made) and made.reaches(point) { chunk.is_near(point) }
    }
    :ground(terrain) => job.stage == :ground and terrain.area.is_that_of(chunk)
    :villages(village) => job.stage == :villages and every point: Point {
      if village is some(made) and made.reaches(point) { chunk.is_near(point) }
    }
    :roads(routes) => job.stage == :roads and every road in routes {
      every point in road { chunk.is_near(point) }
    }
    :tiles(drawn) => job.stage == :tiles and drawn.area.is_that_of(chunk)
  }
}

// `pieces` are those of `job.inputs()`.
pub fn build(seed: Seed, job: Job, pieces: [Frozen<Piece>]) -> Piece uses nothing {
  claim result.fits(job)

  chunk = job.chunk
  inputs = Inputs.of(pieces)
  match job.stage {
    :land => :land(land.shape(seed, chunk))
    :lakes => :lakes(lakes.fill(chunk, Grid.joined(chunk.surroundings(), inputs.land)))
    :ground => :ground(lakes.ground(Grid.joined(chunk.area(), inputs.land), inputs.lakes))
    :villages =>
      :villages(villages.found(seed, chunk, Grid.joined(chunk.surroundings(), inputs.ground)))
    :roads => :roads(
      roads.plan(seed, chunk, Grid.joined(chunk.surroundings(), inputs.ground), inputs.villages)
    )
    :tiles =>
      :tiles(tiles.draw(Grid.joined(chunk.area(), inputs.ground), inputs.villages, inputs.roads))
  }
}

// Pieces, sorted by their kind.
pub data Inputs {
  land: List<Grid<Soil>> = [],
  lakes: List<Lake> = [],
  ground: List<Grid<Terrain>> = [],
  villages: List<Village> = [],
  roads: List<Route> = [],
}

// Whether these have all that's in `pieces`, and nothing else.
pub spec fn Inputs.are_from(self, pieces: [Frozen<Piece>]) -> Bool {
  (every lake: Lake { @lakes.has(lake) == holds(pieces, :lakes(lake)) })
    and (every terrain: Grid<Terrain> { @ground.has(terrain) == holds(pieces, :ground(terrain)) })
    and (every village: Village { @villages.has(village) == holds(pieces, :villages(village)) })
    and every road: Route {
      @roads.has(road) == any piece in pieces { piece is :roads(routes) and routes.has(road) }
    }
}

pub spec fn holds(pieces: [Frozen<Piece>], wanted: Piece) -> Bool {
  any piece in pieces { piece.value == wanted }
}

pub fn Inputs.of(pieces: [Frozen<Piece>]) -> Inputs {
  claim result.are_from(pieces)

  var inputs = Inputs {}
  for piece in pieces {
    match piece {
      :land(soil) => inputs.land.push(soil)
      :lakes(some(lake)) => inputs.lakes.push(lake)
      :ground(terrain) => inputs.ground.push(terrain)
      :villages(some(village)) => inputs.villages.push(village)
      :roads(routes) => inputs.roads.extend(routes)
      :lakes(none) | :villages(none) => {}
      :tiles(_) => panic("no stage comes after the tiles")
    }
  }

  inputs
}

test "a stage needs only earlier stages" {
  stage = each(Stage.all)
  expect needs(stage).all(need => Int(need.stage) < Int(stage))
}
