// The state that connections and workers share: who is waiting for what, and what to build next.
// A change runs on a draft, so if it panics, the state stays as it was.
import shared_state { SharedState, Table, Tx, Visitor }
import tasks
import ./build_result { BuildResult }
import ./game { Answer, Call, Game, GameId, are_true }
import ./geometry { Chunk }
import ./noise { Seed }
import ./stages { Job, Piece }
import ./turns { Turns }
import ./view { Sight, Update }
import ./workshop { Workshop }
import ./world { are_inputs_of, is_piece_of }

pub locked port Shared = SharedState<Scheduler>

pub const work_may_be_ready = tasks.Notify.new()
const answer_added = tasks.Notify.new()

pub fn answer_added_for(id: GameId) -> tasks.Notify { answer_added.derive(Int(id)) }

pub type Scheduler {
  workshop: Workshop,
  games: Table<GameId, Game> = Table(),
  turns: Turns = Turns.new(),
  behind: List<GameId> = [],  // the games whose work is paused until they've read their answers
  next_id: Int = 0,
  jobs_started: Int = 0,
}
  // A call is answered, and a view is shown, with the piece of its own chunk.
  claim every id: GameId {
    if @games.get(id) is some(game) { game.is_true_of(@workshop.seed) }
  }

  // No id is given to two games.
  claim every id: GameId {
    if @games.has(id) { Int(id) < @next_id }
  }

  // The lead ends with its connection.
  claim if @turns.lead.leader is some(leader) { @games.has(leader) }

  // A game with work to do is in line, unless it's behind. One that has none may be in line too,
  // since `look` leaves it its place.
  claim every id: GameId {
    if @games.get(id) is some(game) and not @behind.has(id) {
      every chunk: Chunk {
        if game.needs_work_on(chunk) { @turns.line.has(id) }
      }
    } else {
      not @turns.line.has(id)
    }
  }

  // It serves one world for as long as it runs.
  claim every method { @workshop.seed == old @workshop.seed }

fn Scheduler.visit_tables(edit self, edit visitor: Visitor) {
  @workshop.visit_tables(edit visitor)
  @games.visit(edit visitor)
  @turns.visit_tables(edit visitor)
}

// How many pieces to keep. With too few, a turn would push out its own work and never end in a
// chunk.
pub type MaxPieces = Int where it >= 10_000

pub fn new(seed: Seed, max_pieces: MaxPieces) -> SharedState<Scheduler> {
  shared_state.new(Scheduler.new(seed, max_pieces), Scheduler.visit_tables)
}

pub fn Scheduler.new(seed: Seed, max_pieces: Int) -> Scheduler {
  claim result.workshop.seed == seed

  Scheduler { workshop: Workshop.new(seed, max_pieces) }
}

// Whether every game but `id` is just as it was `before`.
spec fn Scheduler.has_same_games_but(self, id: GameId, before: Scheduler) -> Bool {
  every other: GameId {
    if other != id {
      identical(@games.get(other), before.games.get(other))
        and @behind.has(other) == before.behind.has(other)
        and (@turns.lead.leader == other) == (before.turns.lead.leader == other)
    }
  }
}

// Whether all is as it was `before`, but for who leads and when it was last heard from.
spec fn Scheduler.is_same_but_lead(self, before: Scheduler) -> Bool {
  identical(self, Scheduler { ..before, turns: @turns }) and @turns.is_same_but_lead(before.turns)
}

spec fn Scheduler.has_same_views(self, before: Scheduler) -> Bool {
  every id: GameId { identical(@games.get(id)?.view, before.games.get(id)?.view) }
}

pub fn Scheduler.join(edit self) -> GameId {
  claim not (old @games).has(result) and @has_same_games_but(result, old self)

  id = GameId(@next_id)
  @next_id += 1
  @games.put(id, Game.new())
  id
}

// Forgets a game, along with its calls, its view and its lead.
pub fn Scheduler.leave(edit self, id: GameId) {
  claim not @games.has(id) and @has_same_games_but(id, old self)

  @games.remove(id)
  @behind.retain(other => other != id)
  @turns.forget(id)
}

// Makes a game the leader, unless another is and isn't silent. Returns whether it leads.
pub fn Scheduler.take_lead(edit self, id: GameId, now: MonotonicTime) -> Bool {
  require @games.has(id)
  claim result
    == (((old @turns.lead.leader) else id) == id or now - old @turns.lead.heard_at >= 60s)
  claim if result {
    @turns.lead.leader == id and @turns.lead.heard_at == now
  } else {
    identical(self, old self)
  }

  claim @is_same_but_lead(old self)

  @turns.lead.ask(id, now)
}

// Call this as a game's command is carried out.
pub fn Scheduler.hear_from(edit self, id: GameId, now: MonotonicTime) {
  claim @turns.lead.heard_at
    == if @turns.lead.leader == id { now } else { old @turns.lead.heard_at }
  claim @turns.lead.leader == old @turns.lead.leader and @is_same_but_lead(old self)

  @turns.lead.hear_from(id, now)
}

pub fn Scheduler.give_up_lead(edit self, id: GameId) {
  claim @turns.lead.leader != id and @turns.lead.heard_at == old @turns.lead.heard_at
  claim @has_same_games_but(id, old self) and @is_same_but_lead(old self)

  @turns.lead.give_up(id)
}

pub fn Scheduler.request(edit self, edit tx: Tx, id: GameId, call: Call) {
  claim @has_same_games_but(id, old self) and @has_same_views(old self)

  edit game = @games.at_to_edit(id)
  game.request(call, @workshop.piece(Job.last(call.chunk)))
  if game.has_unbuilt_call(call.chunk) and not @behind.has(id) {
    @turns.add(id)
    tx.wake_all(work_may_be_ready)
  }
}

pub fn Scheduler.reprioritize(edit self, id: GameId, call: Call) {
  claim @has_same_games_but(id, old self) and @has_same_views(old self)
  claim if (old @games).get(id) is some(was) and was.has_open_call(call.chunk) {
    @games.get(id) is some(game) and game.calls.has(call)
  }

  @games.at_to_edit(id).reprioritize(call)
}

pub fn Scheduler.cancel(edit self, edit tx: Tx, id: GameId, chunk: Chunk) {
  claim @has_same_games_but(id, old self) and @has_same_views(old self)

  // It ends that call, and none of the game's others.
  claim if (old @games).get(id) is some(was) {
    @games.get(id) is some(game) and every other: Chunk {
      game.has_open_call(other) == (was.has_open_call(other) and other != chunk)
    }
  }

  // A game is copied when it's edited, so a cancel that crossed its answer doesn't edit it.
  if not (@games.get(id) is some(waiting) and waiting.has_open_call(chunk)) { return }
  edit game = @games.at_to_edit(id)
  game.cancel(chunk)
  tx.wake_all(answer_added_for(id))
  if not game.has_work() { @turns.remove(id) }
}

// Replaces a game's view, or with none, ends it. The update says whether it's complete already.
pub fn Scheduler.look(edit self, edit tx: Tx, id: GameId, sight: Sight?) -> Update {
  claim @has_same_games_but(id, old self)
  claim (old @games).get(id) is some(was)
    and @games.get(id) is some(game)
    and game.view.follows(was.view, sight)
    and game.view.is_completed_by(result)
    and result.shown.is_empty()
    and game.calls == was.calls
    and identical(game.answers, was.answers)

  // No game loses its place in line, and the turn's count goes on.
  claim @turns.line == old @turns.line or @turns.line == old @turns.line + [id]
  claim @turns.jobs_this_turn == old @turns.jobs_this_turn

  edit game = @games.at_to_edit(id)
  game.look(sight, @workshop)

  // A game that's left with no work stays in line, since its next view may have some.
  if game.has_work() and not @behind.has(id) {
    @turns.add(id)
    tx.wake_all(work_may_be_ready)
  }

  Update { completed: game.view.completed() }
}

// A game that's behind is shown nothing, since it may have sent a new view meanwhile.
pub fn Scheduler.can_show(self, id: GameId) -> Bool {
  not @behind.has(id) and @games.at(id).can_show()
}

pub fn Scheduler.show(edit self, id: GameId, limit: Size) -> Update {
  claim result.is_true_of(@workshop.seed) and @has_same_games_but(id, old self)
  claim if @behind.has(id) { result.shown.is_empty() }

  // Nothing is shown ahead of a more urgent call, or of an answer that's ready.
  claim if (old @games).get(id) is some(was) and not result.shown.is_empty() {
    was.answers.is_empty() and every call in was.calls { call.priority < 0 }
  }

  claim if (old @games).get(id) is some(was) {
    @games.get(id) is some(game)
      and game.view.has_shown(was.view, result)
      and if result.shown.is_empty() {
        result.completed is none
      } else {
        game.view.is_completed_by(result)
      }
  }

  if @can_show(id) { @games.at_to_edit(id).show(limit) } else { Update {} }
}

// Pauses the work on a game's calls and view, and leaves them open.
pub fn Scheduler.fall_behind(edit self, id: GameId) {
  claim @behind.has(id) and @has_same_games_but(id, old self)
  claim (old @games).get(id) is some(was)
    and @games.get(id) is some(game)
    and game.is_same_but_strictness(was)
  claim @turns.lead.leader == old @turns.lead.leader

  @games.at_to_edit(id).begin_strict_order()
  _ = @behind.push_unique(id)
  @turns.remove(id)
}

// Lets the work on a game's calls and view go on, from the back of the line.
pub fn Scheduler.catch_up(edit self, edit tx: Tx, id: GameId) {
  claim not @behind.has(id) and identical(@games, old @games) and @has_same_games_but(id, old self)
  claim @turns.lead.leader == old @turns.lead.leader

  @behind.retain(other => other != id)
  if @games.at(id).has_work() {
    @turns.add(id)
    tx.wake_all(work_may_be_ready)
  }
}

// Whether a game's connection has to wake.
pub fn Scheduler.has_news(self, id: GameId) -> Bool { @games.at(id).has_answers() or @can_show(id) }

pub fn Scheduler.take_answers(edit self, id: GameId) -> List<Answer> {
  // With `world.is_always_the_same`, a chunk's tiles don't depend on anything that came before.
  claim are_true(result, @workshop.seed)
  claim @has_same_games_but(id, old self)

  @games.at_to_edit(id).take_answers()
}

pub data Status {
  games: Int,
  awaited_chunks: Int,  // one for each unbuilt call, and for each chunk that's missing from a view
  jobs_running: Int,
  jobs_started: Int,
  pieces: Int,
}

pub fn Scheduler.status(self) -> Status {
  var awaited_chunks = 0
  @games.each((_, game) => {
    awaited_chunks += game.unbuilt_call_count() + game.view.missing.size
  })

  Status {
    games: @games.size(),
    awaited_chunks,
    jobs_running: @workshop.running_count(),
    jobs_started: @jobs_started,
    pieces: @workshop.piece_count(),
  }
}

// A job that a worker has been given. It was found because `game` is waiting for `chunk`, though
// other chunks and games may need it too.
pub type Assignment {
  pub readonly seed: Seed,
  pub readonly job: Job,
  pub readonly inputs: List<Frozen<Piece>>,
  pub readonly game: GameId,
  pub readonly chunk: Chunk,
}
  // A job is handed the pieces of its own inputs.
  claim are_inputs_of(@seed, @job, @inputs)

pub fn Assignment.build(self) -> Frozen<Piece> {
  claim is_piece_of(@seed, @job, result)

  Frozen.of(stages.build(@seed, @job, @inputs))
}

spec fn Scheduler.has_no_work_for(self, id: GameId) -> Bool {
  if @games.get(id) is some(game) {
    every chunk: Chunk {
      if game.needs_work_on(chunk) { @workshop.has_no_work_for(Job.last(chunk)) }
    }
  }
}

// Serves the most urgent chunk of the game whose turn it is. While that can only wait for work in
// progress, spare workers go to its other chunks, and then to the next games, the leader first.
// Returns none if every chunk is waiting for work that's in progress, or its game is behind.
pub fn Scheduler.start_job(edit self) -> Assignment? {
  // Work is only started for an open call or a view that can't do without it.
  claim if result is some(started) {
    (old @games).get(started.game) is some(game)
      and game.needs_work_on(started.chunk)
      and (old @workshop).lacks(Job.last(started.chunk), started.job)
  }

  // No job starts for a game that's behind, and no worker is left idle if another game can use it.
  claim if result is some(started) { not (old @behind).has(started.game) }
  claim every id: GameId {
    if result is none and not @behind.has(id) { @has_no_work_for(id) }
  }

  // None of that game's more urgent chunks could have used the worker.
  claim if result is some(started) and (old @games).get(started.game) is some(game) {
    every other: Chunk {
      if game.ranks_above(other, started.chunk) { (old @workshop).has_no_work_for(Job.last(other)) }
    }
  }

  // A worker that the leader could use only goes to the game whose turn it is, and only once the
  // extra turn is over.
  claim if result is some(started)
      and @turns.lead.leader is some(leader)
      and started.game != leader
      and not @behind.has(leader)
      and not (old self).has_no_work_for(leader) {
    (old @turns.line).first() == started.game and (old @turns).extra_jobs_left() == 0
  }

  // Only the leader takes a worker from the game whose turn it is, and that uses up its extra turn.
  claim if result is some(started)
      and (old @turns.line).first() is some(first)
      and started.game != first
      and not (old self).has_no_work_for(first) {
    @turns.lead.leader == started.game
      and (old @turns).extra_jobs_left() > 0
      and if (old @games).get(started.game)?.most_urgent() == started.chunk {
        @turns.extra_jobs_left() == (old @turns).extra_jobs_left() - 1
      }
  }

  while @turns.line.first() is some(first) and not @games.at(first).has_work() {
    invariant identical(@turns, old @turns)
      or ((old @turns.line).first() is some(idle) and (old self).has_no_work_for(idle))
    invariant identical(@turns, old @turns)
      or @turns.extra_jobs_left() > 0
      or (@turns.lead.leader is some(idle) and (old self).has_no_work_for(idle))

    @turns.remove(first)
  }

  var blocked = Set<Job>()
  order = @turns.serving_order()
  for place, id in order {
    invariant every earlier in order[..place] { @has_no_work_for(earlier) }

    game = @games.at(id)
    (chunk, job) = game.find_job(@workshop, edit blocked) else continue
    @jobs_started += 1
    @turns.count_job(id, is_most_urgent: game.most_urgent() == chunk)
    inputs = @workshop.start(job)
    return Assignment { seed: @workshop.seed, job, inputs, game: id, chunk }
  }

  none
}

pub fn Scheduler.finish_job(edit self, edit tx: Tx, done: Assignment, piece: Frozen<Piece>) {
  require done.seed == @workshop.seed
  proved require is_piece_of(done.seed, done.job, piece)

  // A chunk reaches every call and view that's waiting for it, even of a game that's behind.
  claim every id: GameId {
    if done.job.stage is :tiles and @games.get(id) is some(game) {
      not game.needs_work_on(done.job.chunk)
    }
  }

  job = done.job
  @workshop.finish(job, piece)
  tx.wake_all(work_may_be_ready)
  if job != Job.last(job.chunk) { return }

  ids = @turns.line + @behind
  for at, id in ids {
    invariant every other: GameId {
      if @games.get(other) is some(game) and game.needs_work_on(job.chunk) { ids[at..].has(other) }
    }

    @deliver(edit tx, id, job.chunk, :built(piece))
  }
}

// Fails the game's chunk that the job was started for. Any other that needs the job tries it again,
// so a job that always panics costs one try for each, and isn't retried for ever.
pub fn Scheduler.fail_job(edit self, edit tx: Tx, assignment: Assignment) {
  claim @has_same_games_but(assignment.game, old self)

  @workshop.abandon(assignment.job)
  tx.wake_all(work_may_be_ready)
  @deliver(edit tx, assignment.game, assignment.chunk, :failed)
}

// Gives a chunk to the game's call and view, if they're waiting for it to be built. Does nothing if
// the game has left.
fn Scheduler.deliver(edit self, edit tx: Tx, id: GameId, chunk: Chunk, build: BuildResult) {
  proved require build.is_true_of(@workshop.seed, chunk)
  claim if @games.get(id) is some(game) { not game.needs_work_on(chunk) }
  claim @has_same_games_but(id, old self)

  waiting = @games.get(id) else return
  (is_for_call, is_for_view) = (waiting.has_unbuilt_call(chunk), waiting.view.has_unbuilt(chunk))
  if not is_for_call and not is_for_view { return }
  spec before = waiting
  edit game = @games.at_to_edit(id)

  // A less urgent chunk may come from another game's work, so it doesn't use up a turn.
  is_most_urgent = build is :built(_) and game.most_urgent() == chunk
  if is_for_view { game.settle_view(chunk, build) }
  if is_for_call { game.settle_call(chunk, build) }
  prove every other: Chunk {
    if game.needs_work_on(other) { before.needs_work_on(other) }
  }

  tx.wake_all(answer_added_for(id))
  if not game.has_work() { @turns.remove(id) }
  if is_most_urgent { @turns.end_turn_at_chunk(id) }
}
