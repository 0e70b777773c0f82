// A scheduler that a test drives by hand, with stand-ins for its pieces.
import shared_state { Tx }
import ./game { Call, GameId }
import ./geometry { Chunk }
import ./noise { Seed }
import ./scheduler { Assignment, Scheduler, abandon }
import ./stages { Job }
import ./stand_ins { any_piece }
import ./view { Radius, Sight }

pub const origin = Chunk { x: 0, y: 0 }
pub const far_away = Chunk { x: 100, y: 0 }

pub type Workers = Int where 1 <= it <= 4

pub data Rig { scheduler: Scheduler }

pub fn Rig.new(max_pieces: Int = 10_000) -> Rig {
  Rig { scheduler: Scheduler.new(Seed(7), max_pieces) }
}

pub fn Rig.join(edit self) -> GameId { @scheduler.join() }

pub fn Rig.ask(edit self, id: GameId, chunk: Chunk, priority: Int = 0) {
  var tx = Tx.for_test()
  @scheduler.request(edit tx, id, Call { chunk, priority })
}

pub fn Rig.withdraw(edit self, id: GameId, chunk: Chunk) {
  var tx = Tx.for_test()
  @scheduler.cancel(edit tx, id, chunk)
}

pub fn Rig.stand_at(edit self, id: GameId, center: Chunk?, radius: Radius = 0) {
  var tx = Tx.for_test()
  _ = @scheduler.look(edit tx, id, center.map(chunk => Sight { center: chunk, radius }))
}

pub fn Rig.read_on(edit self, id: GameId) {
  var tx = Tx.for_test()
  @scheduler.catch_up(edit tx, id)
}

// No time passes in these tests.
pub fn Rig.ask_for_lead(edit self, id: GameId) -> Bool {
  @scheduler.take_lead(id, MonotonicTime.distant_past())
}

pub fn Rig.finish(edit self, assignment: Assignment) {
  var tx = Tx.for_test()
  @scheduler.finish_job(edit tx, assignment, any_piece())
}

pub fn Rig.fail_next_job(edit self) {
  var tx = Tx.for_test()
  @scheduler.fail_job(edit tx, @scheduler.start_job() else panic("no job"))
}

// Runs up to `limit` jobs, one at a time, and returns them.
pub fn Rig.run(edit self, limit: Int = Int.max_value()) -> List<Job> {
  var jobs = List<Job>()
  while jobs.size < limit and @scheduler.start_job() is some(assignment) {
    @finish(assignment)
    jobs.push(assignment.job)
  }

  jobs
}

// The chunks that a game has been sent since it last looked.
pub fn Rig.received(edit self, id: GameId) -> List<Chunk> {
  @scheduler.take_answers(id)
    .filter(answer => answer.outcome is :built(_))
    .map(answer => answer.chunk)
}

// The chunks that a game's view has ready to show.
pub fn Rig.shown(edit self, id: GameId) -> List<Chunk> {
  @scheduler.show(id, 4000).shown.map(shown => shown.chunk)
}

// A game with more calls than a turn could finish, none of which shares any work.
pub fn Rig.join_with_calls(edit self, y: Int) -> GameId {
  id = @join()
  for x in 0..3 { @ask(id, Chunk { x: 100 * x, y }) }
  id
}

// Whose each of the next jobs is. They're never finished, so no turn ends in a chunk.
pub fn Rig.next_served(edit self, count: Size) -> List<GameId> {
  List.filled_by(count, _ => {
    assignment = @scheduler.start_job() else panic("no job")
    abandon(edit @scheduler, assignment.job)
    assignment.game
  })
}

// Whose each of the next chunks is, with one worker.
pub fn Rig.next_built_for(edit self, count: Size) -> List<GameId> {
  var games = List<GameId>()
  while games.size < count {
    assignment = @scheduler.start_job() else panic("no job")
    @finish(assignment)
    if assignment.job.stage is :tiles { games.push(assignment.game) }
  }

  games
}

pub fn jobs_for(chunk: Chunk) -> List<Job> {
  var rig = Rig()
  rig.ask(rig.join(), chunk)
  rig.run()
}
