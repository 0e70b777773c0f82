// How the work on a chunk ended, for the calls and views that were waiting for it.
import ./geometry { Chunk }
import ./noise { Seed }
import ./stages { Job, Piece }
import ./world { is_piece_of }

pub type BuildResult = built(Frozen<Piece>) | failed

// If it has tiles, they're those of its own chunk.
pub spec fn BuildResult.is_true_of(self, seed: Seed, chunk: Chunk) -> Bool {
  if self is :built(piece) { is_piece_of(seed, Job.last(chunk), piece) }
}
