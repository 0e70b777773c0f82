// The pieces that all calls share, and the search for what to build next.
//
// Supporting work is never put in a queue. It's found afresh from an open call each time a worker
// is free, so there's nothing to clean up when a call is canceled or changes its priority.
import shared_state { Queue, Table, Visitor }
import ./noise { Seed }
import ./stages { Job, Piece }
import ./world { are_inputs_of, is_piece_of }

pub type Workshop {
  pub readonly seed: Seed,
  pieces: Table<Job, Frozen<Piece>> = Table(),
  oldest_first: Queue<Job> = Queue(),  // the keys of `pieces`
  max_pieces: Int,
  in_progress: Set<Job> = Set(),  // at most one for each worker
}
  // Each piece is kept under the job that makes it.
  claim every job: Job {
    if @pieces.get(job) is some(piece) { is_piece_of(@seed, job, piece) }
  }
  claim every method { @seed == old @seed }

pub fn Workshop.new(seed: Seed, max_pieces: Int) -> Workshop { Workshop { seed, max_pieces } }

pub fn Workshop.visit_tables(edit self, edit visitor: Visitor) {
  @pieces.visit(edit visitor)
  @oldest_first.visit(edit visitor)
}

pub fn Workshop.piece(self, job: Job) -> Frozen<Piece>? { @pieces.get(job) }

pub fn Workshop.piece_count(self) -> Size { @pieces.size() }

pub fn Workshop.running_count(self) -> Size { @in_progress.size }

// Whether `goal` can't be had without doing `job`.
pub spec fn Workshop.lacks(self, goal: Job, job: Job) -> Bool {
  decreases Int(goal.stage)

  not @pieces.has(goal)
    and (goal == job or any input: Job { input.is_input_of(goal) and @lacks(input, job) })
}

pub spec fn Workshop.can_start(self, job: Job) -> Bool {
  not @pieces.has(job) and not @in_progress.has(job) and every input: Job {
    if input.is_input_of(job) { @pieces.has(input) }
  }
}

// Whether no worker could bring `goal` nearer: it's built or in progress, or all that it lacks can
// only wait for work in progress.
pub spec fn Workshop.has_no_work_for(self, goal: Job) -> Bool {
  decreases Int(goal.stage)

  @pieces.has(goal)
    or @in_progress.has(goal)
    or (not @can_start(goal) and every input: Job {
      if input.is_input_of(goal) { @has_no_work_for(input) }
    })
}

// Finds a job that `goal` is waiting for and that can start now, which may be `goal` itself.
// `blocked` collects the jobs that can only wait for work in progress, so that searches for several
// goals visit each of those once.
// allow(deep-input): each level is an earlier stage.
pub fn Workshop.find_job(self, goal: Job, edit blocked: Set<Job>) -> Job? {
  proved require every job in blocked { @has_no_work_for(job) }
  claim every job in blocked { @has_no_work_for(job) }
  claim terminates
  claim if result is none { @has_no_work_for(goal) }
  claim if result is some(job) { @lacks(goal, job) and @can_start(job) }

  // With no work in progress, there's always a next step towards a goal that isn't built.
  claim if @in_progress.is_empty() and (old blocked).is_empty() {
    result is not none or @pieces.has(goal)
  }

  decreases Int(goal.stage)

  if @pieces.has(goal) or @in_progress.has(goal) or blocked.has(goal) { return none }

  var is_ready = true
  inputs = goal.inputs()
  for at, input in inputs {
    invariant every earlier in inputs[..at] { @has_no_work_for(earlier) }
    invariant is_ready == every earlier in inputs[..at] { @pieces.has(earlier) }

    if @pieces.has(input) { continue }
    is_ready = false
    if @find_job(input, edit blocked) is some(job) { return job }
  }

  if is_ready { return goal }
  blocked.add(goal)
  none
}

// Starts a job that `find_job` returned, and returns the pieces to build it from.
pub fn Workshop.start(edit self, job: Job) -> List<Frozen<Piece>> {
  proved require @can_start(job)
  claim not @can_start(job)
  claim are_inputs_of(@seed, job, result)

  @in_progress.add(job)
  job.inputs().map(input => @pieces.at(input))
}

// Any piece may be dropped to make room. A job in progress holds its own inputs, and a search finds
// whatever has to be built again.
pub fn Workshop.finish(edit self, job: Job, take piece: Frozen<Piece>) {
  proved require is_piece_of(@seed, job, piece)

  @in_progress.swap_remove(job)
  @pieces.put(job, piece)
  @oldest_first.push_back(job)
  if @pieces.size() > @max_pieces {
    @pieces.remove(@oldest_first.pop_front() else panic("a job was just added"))
  }
}

// Lets a job that didn't finish be started again.
pub fn Workshop.abandon(edit self, job: Job) { @in_progress.swap_remove(job) }
