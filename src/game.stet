// One connected game: its view, its open calls, and the answers that it has yet to be sent.
import ./build_result { BuildResult }
import ./chunk_map { ChunkMap }
import ./geometry { Chunk }
import ./noise { Seed }
import ./stages { Job, Piece }
import ./view { Sight, Update, View }
import ./workshop { Workshop }
import ./world { is_piece_of }

pub const max_open_calls = 4096

pub type GameId = distinct Int

// A request for a chunk. A game has at most one open for each chunk. A higher priority is more
// urgent.
pub data Call { chunk: Chunk, priority: Int = 0 }

// How a call ended.
pub type Outcome = built(Frozen<Piece>) | canceled | failed | already_open | too_many_calls

// Whether this call ranks above the chunks of its game's view.
pub fn Call.is_urgent(self) -> Bool { @priority >= 0 }

// Every call gets exactly one.
pub data Answer { chunk: Chunk, outcome: Outcome }

// If it has tiles, they're those of its own chunk.
spec fn Outcome.is_true_of(self, seed: Seed, chunk: Chunk) -> Bool {
  if self is :built(piece) { is_piece_of(seed, Job.last(chunk), piece) }
}

pub spec fn are_true(answers: [Answer], seed: Seed) -> Bool {
  every answer in answers { answer.outcome.is_true_of(seed, answer.chunk) }
}

// A call whose chunk is built stays open, and is held back, while the game has a more urgent chunk
// to come. Otherwise such chunks could keep a slow game behind, and no job would start for that
// one.
pub type Game {
  pub readonly calls: List<Call> = [],  // the most urgent first, and then the oldest
  held_back: ChunkMap<Frozen<Piece>> = ChunkMap.new(),
  keeps_strict_order: Bool = false,  // even among calls of equal priority
  pub readonly answers: List<Answer> = [],
  pub readonly view: Frozen<View> = Frozen.of(View.off()),  // Commands for calls don't copy it.
}
  claim every i in 0..@calls.size {
    every j in 0..i {
      @calls[j].priority >= @calls[i].priority and @calls[j].chunk != @calls[i].chunk
    }
  }
  claim @calls.size <= max_open_calls
  claim every chunk: Chunk {
    if @held_back.has(chunk) { @has_open_call(chunk) }
  }
  claim every method { nobody_overtakes(old @calls, @calls) }

  // No open call is given its tiles ahead of a more urgent chunk.
  claim every method {
    every call in old @calls {
      if @has_been_given(call.chunk, old self) { not @wants_more_than(call.priority) }
    }
  }

// Whether each call that has kept its priority is only behind those of its equals that it was
// behind `before`.
spec fn nobody_overtakes(before: [Call], after: [Call]) -> Bool {
  every was_at, call in before {
    every now_at in 0..after.size {
      every ahead in 0..now_at {
        if after[now_at] == call and after[ahead].priority == call.priority {
          before[..was_at].has(after[ahead])
        }
      }
    }
  }
}

// How many calls for `chunk` are open, or have an answer that's yet to be sent.
spec fn Game.owed(self, chunk: Chunk) -> Int {
  @calls.count(call => call.chunk == chunk) + @answers.count(answer => answer.chunk == chunk)
}

// Each chunk that it has yet to be sent has its own tiles.
pub spec fn Game.is_true_of(self, seed: Seed) -> Bool {
  are_true(@answers, seed) and @view.is_true_of(seed) and every chunk: Chunk {
    if @held_back.get(chunk) is some(piece) { is_piece_of(seed, Job.last(chunk), piece) }
  }
}

// Whether its calls, answers and view are just as they were `before`.
pub spec fn Game.is_same_but_strictness(self, before: Game) -> Bool {
  identical(self, Game { ..before, keeps_strict_order: @keeps_strict_order })
}

pub fn Game.new() -> Game { Game {} }

pub fn Game.has_open_call(self, chunk: Chunk) -> Bool { @calls.any(call => call.chunk == chunk) }

// Whether it has a call open for `chunk` that isn't just held back.
pub fn Game.has_unbuilt_call(self, chunk: Chunk) -> Bool {
  @has_open_call(chunk) and not @held_back.has(chunk)
}

pub fn Game.unbuilt_call_count(self) -> Int { @calls.size - @held_back.size() }

// How many of the calls rank above the view.
fn Game.urgent_count(self) -> Size { @calls.partition_point(call => call.is_urgent()) }

// The chunk to work on first. It's none if the game has nothing left to build.
pub fn Game.most_urgent(self) -> Chunk? {
  claim if result is some(chunk) {
    @needs_work_on(chunk)
  } else {
    every chunk: Chunk { not @needs_work_on(chunk) }
  }

  urgent_count = @urgent_count()
  @first_unbuilt(@calls[..urgent_count])
    else @view.unbuilt.first()
    else @first_unbuilt(@calls[urgent_count..])
}

fn Game.first_unbuilt(self, calls: [Call]) -> Chunk? {
  calls.first_where(call => not @held_back.has(call.chunk))?.chunk
}

pub fn Game.has_work(self) -> Bool {
  claim result == any chunk: Chunk { @needs_work_on(chunk) }

  @most_urgent() is not none
}

// Whether a call or its view is waiting for `chunk` to be built.
pub spec fn Game.needs_work_on(self, chunk: Chunk) -> Bool {
  @has_unbuilt_call(chunk) or @view.has_unbuilt(chunk)
}

// Whether a call or the view wants `a` more urgently than any of them wants `b`.
pub spec fn Game.ranks_above(self, a: Chunk, b: Chunk) -> Bool {
  (any call in @calls {
    call.chunk == a
      and not @held_back.has(a)
      and (every other in @calls {
        if other.chunk == b { call.priority > other.priority }
      })
      and (call.priority >= 0 or not @view.has_unbuilt(b))
  })
    or (@view.has_unbuilt(a)
      and (every other in @calls {
        if other.chunk == b { other.priority < 0 }
      })
      and (@view.is_nearer(a, b) or not @view.has_unbuilt(b)))
}

// Whether it has yet to be given a chunk that's more urgent than a call of that priority.
spec fn Game.wants_more_than(self, priority: Int) -> Bool {
  (any call in @calls { call.priority > priority })
    or (priority < 0 and any chunk: Chunk { @view.is_missing(chunk) })
}

// Whether it has been given the tiles of `chunk` since it was `before`.
spec fn Game.has_been_given(self, chunk: Chunk, before: Game) -> Bool {
  any at in before.answers.size..@answers.size {
    @answers[at].chunk == chunk and @answers[at].outcome is :built(_)
  }
}

// Finds a job that can start for the most urgent chunk that has one, and returns both.
pub fn Game.find_job(self, workshop: Workshop, edit blocked: Set<Job>) -> (Chunk, Job)? {
  proved require every job in blocked { workshop.has_no_work_for(job) }
  claim every job in blocked { workshop.has_no_work_for(job) }
  claim if result is some((chunk, job)) {
    @needs_work_on(chunk) and workshop.lacks(Job.last(chunk), job) and workshop.can_start(job)
  }

  claim every other: Chunk {
    if result is none and @needs_work_on(other) { workshop.has_no_work_for(Job.last(other)) }
  }

  claim every other: Chunk {
    if result is some((chunk, _)) and @ranks_above(other, chunk) {
      workshop.has_no_work_for(Job.last(other))
    }
  }

  urgent_count = @urgent_count()
  @find_job_for(@calls[..urgent_count], workshop, edit blocked)
    else @view.find_job(workshop, edit blocked)
    else @find_job_for(@calls[urgent_count..], workshop, edit blocked)
}

fn Game.find_job_for(
  self,
  calls: [Call],
  workshop: Workshop,
  edit blocked: Set<Job>,
) -> (Chunk, Job)? {
  proved require every job in blocked { workshop.has_no_work_for(job) }

  for at, call in calls {
    invariant every earlier in calls[..at] {
      @held_back.has(earlier.chunk) or workshop.has_no_work_for(Job.last(earlier.chunk))
    }

    if @held_back.has(call.chunk) { continue }
    job = workshop.find_job(Job.last(call.chunk), edit blocked) else continue
    return (call.chunk, job)
  }

  none
}

// Opens a call, or else answers it at once. `built` is the chunk, if it's finished already.
pub fn Game.request(edit self, call: Call, built: Frozen<Piece>?) {
  claim every chunk: Chunk {
    @owed(chunk) == (old self).owed(chunk) + Int(chunk == call.chunk)
  }

  claim if @has_been_given(call.chunk, old self) { not @wants_more_than(call.priority) }

  if @calls.is_empty() { @keeps_strict_order = false }
  if @immediate_outcome(call, built) is some(outcome) {
    @answers.push(Answer { chunk: call.chunk, outcome })
  } else {
    insert(edit @calls, call)
    if built is some(piece) { @held_back.put(call.chunk, piece) }
  }
}

// Gives the open call for the same chunk, if there is one, the priority of `call`.
pub fn Game.reprioritize(edit self, call: Call) {
  claim every chunk: Chunk { @owed(chunk) == (old self).owed(chunk) }
  claim @calls.has(call) == (old self).has_open_call(call.chunk)

  if @calls.has(call) { return }  // It has that priority already, and keeps its place.
  at = @find_call(call.chunk) else return
  _ = @calls.remove(at)
  insert(edit @calls, call)
}

fn Game.immediate_outcome(self, call: Call, built: Frozen<Piece>?) -> Outcome? {
  if @has_open_call(call.chunk) { return :already_open }
  if built is some(piece) and not @is_outranked(call) { return :built(piece) }
  if @calls.size >= max_open_calls { :too_many_calls } else { none }
}

// Whether a call's chunk has to wait for a more urgent one. It may pass older calls of its own
// priority, until the game shows that it can't read them all.
fn Game.is_outranked(self, call: Call) -> Bool {
  if not call.is_urgent() and not @view.missing.is_empty() { return true }
  first = @calls.first() else return false
  first.priority > call.priority
    or (@keeps_strict_order and first.priority == call.priority and first != call)
}

// Call this when the game falls behind. It lasts until the game has no calls open.
pub fn Game.begin_strict_order(edit self) { @keeps_strict_order = true }

// Answers the open call for `chunk`, if there is one, or else holds its tiles back.
pub fn Game.settle_call(edit self, chunk: Chunk, take build: BuildResult) {
  claim every other: Chunk { @owed(other) == (old self).owed(other) }
  claim every other: Chunk {
    @has_unbuilt_call(other) == ((old self).has_unbuilt_call(other) and other != chunk)
  }

  at = @find_call(chunk) else return
  match take build {
    :built(piece) if @is_outranked(@calls[at]) => @held_back.put(chunk, piece)
    :built(piece) => @close(at, :built(piece))
    :failed => @close(at, :failed)
  }
}

// Ends the open call for `chunk`, if there is one, even if it's held back.
pub fn Game.cancel(edit self, chunk: Chunk) {
  claim every other: Chunk { @owed(other) == (old self).owed(other) }
  claim every other: Chunk {
    @has_unbuilt_call(other) == ((old self).has_unbuilt_call(other) and other != chunk)
  }

  if @find_call(chunk) is some(at) { @close(at, :canceled) }
}

// Replaces the call at that place with its answer.
fn Game.close(edit self, at: Size, take outcome: Outcome) {
  proved require at < @calls.size
  proved require if outcome is :built(_) { not @wants_more_than(@calls[at].priority) }
  claim every other: Chunk { @owed(other) == (old self).owed(other) }

  chunk = @calls.remove(at).chunk
  @held_back.remove(chunk)
  @answers.push(Answer { chunk, outcome })
}

// The answer to the most urgent call, if it was held back and no longer has to be.
fn Game.next_released(self) -> Answer? {
  call = try @calls.first()
  piece = try @held_back.get(call.chunk)
  if @is_outranked(call) { none } else { Answer { chunk: call.chunk, outcome: :built(piece) } }
}

pub fn Game.has_answers(self) -> Bool { not @answers.is_empty() or @next_released() is not none }

pub fn Game.take_answers(edit self) -> List<Answer> {
  claim every seed: Seed {
    if (old self).is_true_of(seed) { @is_true_of(seed) and are_true(result, seed) }
  }

  // Each call that it closes has its answer in the result, and none that's more urgent is left.
  claim every chunk: Chunk {
    @owed(chunk) + result.count(answer => answer.chunk == chunk) == (old self).owed(chunk)
  }

  claim every call in old @calls { @calls.has(call) or not @wants_more_than(call.priority) }

  // The most urgent call is only left held back for the view.
  claim if @calls.first() is some(call) and @held_back.has(call.chunk) {
    @wants_more_than(call.priority)
  }

  while @next_released() is some(answer) {
    invariant every seed: Seed {
      if (old self).is_true_of(seed) { @is_true_of(seed) }
    }

    invariant every chunk: Chunk { @needs_work_on(chunk) == (old self).needs_work_on(chunk) }
    invariant every chunk: Chunk { @owed(chunk) == (old self).owed(chunk) }
    invariant every call in old @calls { @calls.has(call) or not @wants_more_than(call.priority) }

    @close(0, answer.outcome)
  }

  replace(edit @answers, [])
}

// Replaces the view, or with none, ends it.
pub fn Game.look(edit self, sight: Sight?, workshop: Workshop) {
  if sight == @view.sight { return }  // Games repeat themselves, and it would come out the same.
  @view = Frozen.of(if sight is some(next) { @view.moved_to(next, workshop) } else { View.off() })
}

pub fn Game.settle_view(edit self, chunk: Chunk, build: BuildResult) {
  @view.edit_value(view => view.settle(chunk, build))
}

// Whether the view has a chunk ready, and nothing more urgent has yet to be sent.
pub fn Game.can_show(self) -> Bool {
  has_urgent_call = @calls.first() is some(call) and call.is_urgent()
  @answers.is_empty() and not has_urgent_call and @view.can_show()
}

pub fn Game.show(edit self, limit: Size) -> Update { @view.edit_value(view => view.show(limit)) }

fn Game.find_call(self, chunk: Chunk) -> Size? { @calls.find_where(call => call.chunk == chunk) }

// Puts a call behind all those that are at least as urgent.
fn insert(edit calls: List<Call>, call: Call) {
  calls.insert(calls.find_where(other => other.priority < call.priority) else calls.size, call)
}
