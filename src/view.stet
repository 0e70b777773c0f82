// Where a game's student is: the chunks that the game holds, and those that it has yet to be shown.
import ./build_result { BuildResult }
import ./chunk_map { ChunkMap }
import ./geometry { Chunk, max_coordinate }
import ./noise { Seed }
import ./stages { Job }
import ./workshop { Workshop }

pub type Radius = Int where 0 <= it <= 31

// What `view X Y R` asks for.
pub data Sight { center: Chunk, radius: Radius }

pub spec fn Sight.has(self, chunk: Chunk) -> Bool {
  @center.is_within(@radius, chunk)
    and -1_000_000_000_000_000 <= chunk.x <= 1_000_000_000_000_000
    and -1_000_000_000_000_000 <= chunk.y <= 1_000_000_000_000_000
}

// The square of the straight line from the center.
spec fn Sight.remoteness(self, chunk: Chunk) -> Int {
  (chunk.x - @center.x) * (chunk.x - @center.x) + (chunk.y - @center.y) * (chunk.y - @center.y)
}

// Whether `a` has to be shown before `b`.
pub spec fn Sight.is_nearer(self, a: Chunk, b: Chunk) -> Bool {
  @remoteness(a) < @remoteness(b) or @remoteness(a) == @remoteness(b) and a.precedes(b)
}

spec fn Sight.is_in_order(self, chunks: [Chunk]) -> Bool {
  every i in 0..chunks.size {
    every j in 0..i { @is_nearer(chunks[j], chunks[i]) }
  }
}

fn Sight.covers(self, chunk: Chunk) -> Bool {
  @is_within(@radius, chunk) and max(chunk.x.abs(), chunk.y.abs()) <= max_coordinate
}

// A game keeps a margin of one chunk, so that pacing over a border costs nothing.
fn Sight.keeps(self, chunk: Chunk) -> Bool { @is_within(@radius + 1, chunk) }

fn Sight.is_within(self, steps: Int, chunk: Chunk) -> Bool {
  (chunk.x - @center.x).abs() <= steps and (chunk.y - @center.y).abs() <= steps
}

fn Sight.squared_distance(self, chunk: Chunk) -> Int {
  (dx, dy) = (chunk.x - @center.x, chunk.y - @center.y)
  dx * dx + dy * dy
}

// The chunks in sight that aren't `held`, nearest first.
fn Sight.missing_from(self, held: Set<Chunk>) -> List<Chunk> {
  claim every chunk: Chunk { result.has(chunk) == (@has(chunk) and not held.has(chunk)) }
  claim @is_in_order(result)

  var chunks = @center.within(@radius).filter(chunk => @covers(chunk) and not held.has(chunk))

  // They're row by row, and the sort is stable, so a tie goes to the smaller y, and then x.
  spec by_rows = chunks
  prove every i in 0..by_rows.size {
    every j in 0..i { by_rows[j].precedes(by_rows[i]) }
  }

  chunks.sort_by_int(chunk => @squared_distance(chunk))
  prove every i in 0..chunks.size {
    every j in 0..i { @is_nearer(chunks[j], chunks[i]) }
  } by {
    tied_items_kept_order(
      chunks,
      by_rows,
      j,
      i,
      (a, b) => @squared_distance(a) < @squared_distance(b),
    )
  }

  chunks
}

pub data ShownChunk { chunk: Chunk, build: BuildResult }

// What to send a game next: a `show` for each chunk, and then `complete` if there's a sight.
pub data Update { shown: List<ShownChunk> = [], completed: Sight? = none }

// Each chunk that it shows has its own tiles.
pub spec fn Update.is_true_of(self, seed: Seed) -> Bool {
  every each in @shown { each.build.is_true_of(seed, each.chunk) }
}

// Each missing chunk is either in `unbuilt` or in `ready`. Its result is kept until it's shown,
// since the workshop may drop its piece first. The Frozen fields aren't copied when a chunk is
// built.
pub type View {
  pub readonly sight: Sight? = none,
  held: Frozen<Set<Chunk>> = Frozen.of(Set()),
  pub readonly missing: Frozen<List<Chunk>> = Frozen.of([]),  // the nearest first
  pub readonly unbuilt: List<Chunk> = [],                     // in the same order
  ready: ChunkMap<BuildResult> = ChunkMap.new(),
}
  claim every chunk: Chunk { @missing.has(chunk) == @is_missing(chunk) }
  claim every chunk: Chunk {
    @unbuilt.has(chunk) == (@is_missing(chunk) and @ready.get(chunk) is none)
  }
  claim if @sight is some(sight) { sight.is_in_order(@missing) and sight.is_in_order(@unbuilt) }
  claim every chunk: Chunk {
    if @holds(chunk) {
      @sight is some(sight) and sight.center.is_within(sight.radius + 1, chunk)
    }
  }

pub spec fn View.holds(self, chunk: Chunk) -> Bool { @held.has(chunk) }

pub spec fn View.is_missing(self, chunk: Chunk) -> Bool {
  @sight is some(sight) and sight.has(chunk) and not @holds(chunk)
}

pub spec fn View.is_nearer(self, a: Chunk, b: Chunk) -> Bool {
  @sight is some(sight) and sight.is_nearer(a, b)
}

// Each chunk that's ready has its own tiles.
pub spec fn View.is_true_of(self, seed: Seed) -> Bool {
  every chunk: Chunk {
    if @ready.get(chunk) is some(build) { build.is_true_of(seed, chunk) }
  }
}

// Whether this is what `viewing` makes of the view `before`.
pub spec fn View.follows(self, before: View, sight: Sight?) -> Bool {
  @sight == sight and every chunk: Chunk {
    @holds(chunk)
      == (before.holds(chunk)
        and sight is some(next)
        and next.center.is_within(next.radius + 1, chunk))
  }
}

// Whether each chunk of `update` is the nearest that's missing as it's shown, and this view is
// `before` with just those chunks added.
pub spec fn View.has_shown(self, before: View, update: Update) -> Bool {
  @sight == before.sight
    and (every at, shown in update.shown {
      before.is_missing(shown.chunk) and every other: Chunk {
        if before.is_missing(other) {
          before.is_nearer(other, shown.chunk)
            == update.shown[..at].any(each => each.chunk == other)
        }
      }
    })
    and every chunk: Chunk {
      @holds(chunk) == (before.holds(chunk) or update.shown.any(each => each.chunk == chunk))
    }
}

// Whether `update` says `complete` just if nothing is missing.
pub spec fn View.is_completed_by(self, update: Update) -> Bool {
  if update.completed is some(sight) {
    @sight == sight and every chunk: Chunk { not @is_missing(chunk) }
  } else {
    @sight is none or any chunk: Chunk { @is_missing(chunk) }
  }
}

pub fn View.off() -> View { View {} }

// The view that replaces this one.
pub fn View.moved_to(self, sight: Sight, workshop: Workshop) -> View {
  claim result.follows(self, sight)
  claim if @is_true_of(workshop.seed) { result.is_true_of(workshop.seed) }

  // It never waits for a chunk that's in memory, since no job would bring that.
  claim every chunk in result.unbuilt { workshop.piece(Job.last(chunk)) is none }

  var held = copy @held.value, unbuilt = List<Chunk>(), ready = ChunkMap<BuildResult>.new()
  held.retain(chunk => sight.keeps(chunk))
  missing = sight.missing_from(held)
  for at, chunk in missing {
    invariant every other in unbuilt { missing[..at].has(other) and ready.get(other) is none }
    invariant every other in missing[..at] { unbuilt.has(other) or ready.get(other) is not none }
    invariant every later in missing[at..] { ready.get(later) is none }
    invariant sight.is_in_order(unbuilt)

    if @ready.get(chunk) is some(build) {
      ready.put(chunk, build)
    } else if workshop.piece(Job.last(chunk)) is some(piece) {
      ready.put(chunk, :built(piece))
    } else {
      unbuilt.push(chunk)
    }
  }

  View { sight, held: Frozen.of(held), missing: Frozen.of(missing), unbuilt, ready }
}

// The view's sight, if nothing is missing from it.
pub fn View.completed(self) -> Sight? {
  if @missing.is_empty() { @sight } else { none }
}

pub fn View.has_unbuilt(self, chunk: Chunk) -> Bool { @unbuilt.has(chunk) }

// Finds a job that can start for the nearest chunk that has one, and returns both.
pub fn View.find_job(self, workshop: Workshop, edit blocked: Set<Job>) -> (Chunk, Job)? {
  proved require every job in blocked { workshop.has_no_work_for(job) }
  claim every job in blocked { workshop.has_no_work_for(job) }
  claim if result is some((chunk, job)) {
    @has_unbuilt(chunk) and workshop.lacks(Job.last(chunk), job) and workshop.can_start(job)
  }

  claim every other in @unbuilt {
    if result is not some((chunk, _)) or @is_nearer(other, chunk) {
      workshop.has_no_work_for(Job.last(other))
    }
  }

  for at, chunk in @unbuilt {
    invariant every earlier in @unbuilt[..at] { workshop.has_no_work_for(Job.last(earlier)) }

    job = workshop.find_job(Job.last(chunk), edit blocked) else continue
    return (chunk, job)
  }

  none
}

// Records how a chunk's work ended, if the view is waiting for it.
pub fn View.settle(edit self, chunk: Chunk, build: BuildResult) {
  claim @sight == old @sight and identical(@held, old @held)
  claim every other: Chunk {
    @has_unbuilt(other) == ((old self).has_unbuilt(other) and other != chunk)
  }

  claim every seed: Seed {
    if (old self).is_true_of(seed) and build.is_true_of(seed, chunk) { @is_true_of(seed) }
  }

  at = @unbuilt.find(chunk) else return
  _ = @unbuilt.remove(at)
  @ready.put(chunk, build)
}

pub fn View.can_show(self) -> Bool {
  @missing.first() is some(nearest) and @ready.get(nearest) is not none
}

// Takes the nearest missing chunks, as far as they're ready. The game holds them from now on.
pub fn View.show(edit self, limit: Size) -> Update {
  claim @has_shown(old self, result) and @unbuilt == old @unbuilt
  claim if result.shown.is_empty() { result.completed is none } else { @is_completed_by(result) }
  claim if (old self).can_show() and limit > 0 { not result.shown.is_empty() }
  claim every seed: Seed {
    if (old self).is_true_of(seed) { @is_true_of(seed) and result.is_true_of(seed) }
  }

  var shown = List<ShownChunk>()
  for chunk in @missing.first_items(limit) {
    build = @ready.get(chunk) else break
    shown.push(ShownChunk { chunk, build })
    @ready.remove(chunk)
    @held.edit_value(held => { _ = held.add(chunk) })
  }

  if shown.is_empty() { return Update {} }
  @missing = Frozen.of(copy @missing[shown.size..])
  Update { shown, completed: @completed() }
}
