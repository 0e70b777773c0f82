// Where a game's student is: the chunks that the game holds, and those that it has yet to be shown.
import ./game { Answer, Outcome }
import ./geometry { Chunk, max_coordinate }
import ./outcomes { Outcomes }
import ./stages { Job }
import ./workshop { Workshop }

pub type Radius = Int where 0 <= it <= 31

// What `view X Y R` asks for.
pub data Sight { center: Chunk, radius: Radius }

fn Sight.covers(self, chunk: Chunk) -> Bool {
  @is_within(@radius, chunk) and max(chunk.x.abs(), chunk.y.abs()) <= max_coordinate
}

// A game keeps a margin of one chunk, so that pacing over a border costs nothing.
fn Sight.keeps(self, chunk: Chunk) -> Bool { @is_within(@radius + 1, chunk) }

fn Sight.is_within(self, steps: Int, chunk: Chunk) -> Bool {
  (chunk.x - @center.x).abs() <= steps and (chunk.y - @center.y).abs() <= steps
}

fn Sight.squared_distance(self, chunk: Chunk) -> Int {
  (dx, dy) = (chunk.x - @center.x, chunk.y - @center.y)
  dx * dx + dy * dy
}

// The chunks in sight that aren't `held`, nearest first.
fn Sight.missing_from(self, held: Set<Chunk>) -> List<Chunk> {
  var chunks = @center.within(@radius).filter(chunk => @covers(chunk) and not held.has(chunk))

  // They're row by row, and the sort is stable, so a tie goes to the smaller y, and then x.
  chunks.sort_by_int(chunk => @squared_distance(chunk))
  chunks
}

// What to send a game next: a `show` for each answer, and then `complete` if there's a sight.
pub data Update { shown: List<Answer> = [], completed: Sight? = none }

// Each missing chunk is either in `unbuilt` or in `ready`. Its outcome is kept until it's shown,
// since the workshop may drop its piece first. The Frozen fields aren't copied when a chunk is
// built.
pub type View {
  pub readonly sight: Sight? = none,
  held: Frozen<Set<Chunk>> = Frozen.of(Set()),
  pub readonly missing: Frozen<List<Chunk>> = Frozen.of([]),  // the nearest first
  pub readonly unbuilt: List<Chunk> = [],                     // in the same order
  ready: Outcomes = Outcomes.new(),
}

pub fn View.off() -> View { View {} }

// The view that replaces this one.
pub fn View.moved_to(self, sight: Sight, workshop: Workshop) -> View {
  var held = copy @held.value, unbuilt = List<Chunk>(), ready = Outcomes.new()
  held.retain(chunk => sight.keeps(chunk))
  missing = sight.missing_from(held)
  for chunk in missing {
    if @ready.get(chunk) is some(outcome) {
      ready.put(chunk, outcome)
    } else if workshop.piece(Job.last(chunk)) is some(piece) {
      ready.put(chunk, :built(piece))
    } else {
      unbuilt.push(chunk)
    }
  }

  View { sight, held: Frozen.of(held), missing: Frozen.of(missing), unbuilt, ready }
}

// The view's sight, if nothing is missing from it.
pub fn View.completed(self) -> Sight? {
  if @missing.is_empty() { @sight } else { none }
}

pub fn View.is_waiting_for(self, chunk: Chunk) -> Bool { @unbuilt.has(chunk) }

// Finds a job that can start for the nearest chunk that has one, and returns both.
pub fn View.find_job(self, workshop: Workshop, edit blocked: Set<Job>) -> (Chunk, Job)? {
  for chunk in @unbuilt {
    job = workshop.find_job(Job.last(chunk), edit blocked) else continue
    return (chunk, job)
  }

  none
}

// Records a chunk's outcome, if the view is waiting for it.
pub fn View.settle(edit self, chunk: Chunk, outcome: Outcome) {
  at = @unbuilt.find(chunk) else return
  _ = @unbuilt.remove(at)
  @ready.put(chunk, outcome)
}

pub fn View.can_show(self) -> Bool {
  @missing.first() is some(nearest) and @ready.get(nearest) is not none
}

// Takes the nearest missing chunks, as far as they're ready. The game holds them from now on.
pub fn View.show(edit self, limit: Size) -> Update {
  var shown = List<Answer>()
  for chunk in @missing.first_items(limit) {
    outcome = @ready.get(chunk) else break
    shown.push(Answer { chunk, outcome })
    @ready.remove(chunk)
    @held.edit_value(held => { _ = held.add(chunk) })
  }

  if shown.is_empty() { return Update {} }
  @missing = Frozen.of(copy @missing[shown.size..])
  Update { shown, completed: @completed() }
}
