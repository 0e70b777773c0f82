// What a seed's world is, with no scheduler and no order of work. This is only for claims.
import ./noise { Seed }
import ./stages { Job, Piece, holds }

// Whether `piece` is what `job` makes, when each of its inputs is in turn what that job makes.
pub spec fn is_piece_of(seed: Seed, job: Job, piece: Piece) -> Bool {
  claim if result { piece.fits(job) }
  decreases (Int(job.stage), 1)

  any pieces: List<Frozen<Piece>> {
    are_inputs_of(seed, job, pieces) and builds(seed, job, pieces, piece)
  }
}

pub spec fn builds(seed: Seed, job: Job, pieces: [Frozen<Piece>], piece: Piece) -> Bool {
  stages.build(seed, job, pieces) returns _ and stages.build(seed, job, pieces) == piece
}

pub spec fn are_inputs_of(seed: Seed, job: Job, pieces: [Frozen<Piece>]) -> Bool {
  decreases (Int(job.stage), 0)

  job.inputs() returns _
    and job.inputs().size == pieces.size
    and every i, input in job.inputs() { is_piece_of(seed, input, pieces[i]) }
}

// A seed and a job leave only one piece that's possible.
pub proof fn is_always_the_same(seed: Seed, job: Job, a: Piece, b: Piece) {
  require is_piece_of(seed, job, a) and is_piece_of(seed, job, b)
  claim a == b
  decreases Int(job.stage)

  prove every first: List<Frozen<Piece>> {
    every second: List<Frozen<Piece>> {
      if are_inputs_of(seed, job, first) and are_inputs_of(seed, job, second) { first == second }
    }
  } by {
    prove every i, input in job.inputs() { first[i] == second[i] } by {
      is_always_the_same(seed, input, first[i], second[i])
    }
  }
}

// A job's inputs have every piece that it needs, and no others.
pub proof fn inputs_are_complete(seed: Seed, job: Job, pieces: [Frozen<Piece>]) {
  require are_inputs_of(seed, job, pieces)

  claim every input: Job {
    every piece: Piece {
      if input.is_input_of(job) and is_piece_of(seed, input, piece) { holds(pieces, piece) }
    }
  } by {
    if job.inputs().find(input) is some(at) { is_always_the_same(seed, input, piece, pieces[at]) }
  }

  claim every piece: Piece {
    if holds(pieces, piece) {
      any input: Job { input.is_input_of(job) and is_piece_of(seed, input, piece) }
    }
  }
}
