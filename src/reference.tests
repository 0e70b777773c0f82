// The world as plain recursion builds it, with no scheduler. Other tests compare with this.
import ./geometry { Chunk }
import ./noise { Seed }
import ./stages { Job, Piece }
import ./tiles

pub type World { seed: Seed, pieces: Map<Job, Frozen<Piece>> = Map() }

pub fn World.new(seed: u64) -> World { World { seed: Seed(seed) } }

pub fn World.piece(edit self, job: Job) -> Frozen<Piece> {
  if @pieces.get(job) is some(piece) { return piece }
  inputs = job.inputs().map(input => @piece(input))
  piece = Frozen.of(stages.build(@seed, job, inputs))
  @pieces[job] = piece
  piece
}

// A letter for each tile, row by row.
pub fn World.symbols(edit self, chunk: Chunk) -> Text {
  @piece(Job.last(chunk)).finished_tiles().cells.map(tiles.symbol).utf8_lossy()
}
