// Where a game's student is: the chunks that the game holds, and those that it has yet to be shown.
import ./game { Answer, Outcome }
import ./geometry { Chunk, max_coordinate }
import ./stages { Job }
import ./workshop { Workshop }

pub type Radius = Int where 0 <= it <= 31

// What `view X Y R` asks for.
pub data Sight { center: Chunk, radius: Radius }

fn Sight.covers(self, chunk: Chunk) -> Bool {
  @is_within(@radius, chunk) and max(chunk.x.abs(), chunk.y.abs()) <= max_coordinate
}

// A game keeps a margin of one chunk, so that pacing over a border costs nothing.
fn Sight.keeps(self, chunk: Chunk) -> Bool { @is_within(@radius + 1, chunk) }

fn Sight.is_within(self, steps: Int, chunk: Chunk) -> Bool {
  (chunk.x - @center.x).abs() <= steps and (chunk.y - @center.y).abs() <= steps
}

fn Sight.squared_distance(self, chunk: Chunk) -> Int {
  (dx, dy) = (chunk.x - @center.x, chunk.y - @center.y)
  dx * dx + dy * dy
}

// The chunks in sight that aren't `held`, nearest first.
fn Sight.missing_from(self, held: Set<Chunk>) -> List<Chunk> {
  var chunks = @center.within(@radius).filter(chunk => @covers(chunk) and not held.has(chunk))

  // They're row by row, and the sort is stable, so a tie goes to the smaller y, and then x.
  chunks.sort_by_int(chunk => @squared_distance(chunk))
  chunks
}

// A chunk's outcome is kept here until the nearer ones have been shown, since the workshop may drop
// its piece before then. It's none until the chunk is built or has failed.
pub data Missing { chunk: Chunk, outcome: Outcome? }

// What to send a game next: a `show` for each answer, and then `complete` if there's a sight.
pub data Update { shown: List<Answer> = [], completed: Sight? = none }

pub type View {
  pub readonly sight: Sight? = none,
  pub readonly held: Set<Chunk> = Set(),
  pub readonly missing: List<Missing> = [],  // the nearest first
}

pub fn View.off() -> View { View {} }

// The view that replaces this one.
pub fn View.moved_to(self, sight: Sight, workshop: Workshop) -> View {
  var held = copy @held, outcomes = Map<Chunk, Outcome>()
  held.retain(chunk => sight.keeps(chunk))
  for each in @missing {
    if each.outcome is some(outcome) { outcomes[each.chunk] = outcome }
  }

  missing = sight.missing_from(held).map(chunk => Missing {
    chunk,
    outcome: outcomes.get(chunk)
      else workshop.piece(Job.last(chunk)).map(piece => Outcome.built(piece)),
  })

  View { sight, held, missing }
}

// The view's sight, if nothing is missing from it.
pub fn View.completed(self) -> Sight? {
  if @missing.is_empty() { @sight } else { none }
}

pub fn View.is_waiting_for(self, chunk: Chunk) -> Bool {
  @missing.any(each => each.chunk == chunk and each.outcome is none)
}

pub fn View.nearest_unbuilt(self) -> Chunk? {
  @missing.first_where(each => each.outcome is none)?.chunk
}

// Finds a job that can start for the nearest chunk that has one, and returns both.
pub fn View.find_job(self, workshop: Workshop, edit blocked: Set<Job>) -> (Chunk, Job)? {
  for each in @missing {
    if each.outcome is not none { continue }
    job = workshop.find_job(Job.last(each.chunk), edit blocked) else continue
    return (each.chunk, job)
  }

  none
}

// Records a chunk's outcome, if the view is waiting for it.
pub fn View.settle(edit self, chunk: Chunk, take outcome: Outcome) {
  at = @missing.find_where(each => each.chunk == chunk and each.outcome is none) else return
  @missing[at].outcome = outcome
}

pub fn View.can_show(self) -> Bool {
  @missing.first() is some(nearest) and nearest.outcome is not none
}

// Takes the nearest missing chunks, as far as they're ready. The game holds them from now on.
pub fn View.show(edit self, limit: Size) -> Update {
  var shown = List<Answer>()
  for each in @missing.first_items(limit) {
    outcome = each.outcome else break
    shown.push(Answer { chunk: each.chunk, outcome })
    @held.add(each.chunk)
  }

  if shown.is_empty() { return Update {} }
  @missing.remove_range(0, shown.size)
  Update { shown, completed: @completed() }
}
