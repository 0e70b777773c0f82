// Which game the workers serve next, and for how long.
import shared_state { Visitor }
import ./game { GameId }
import ./shares { Shares, leeway }

// Games take turns at the workers. A turn ends with the game's most urgent chunk, or after this
// many jobs, so that a game can't keep it by canceling or moving just in time. It's enough to build
// a chunk from nothing: with short turns, many games could push each other's pieces out of memory
// before any got a chunk.
pub const max_jobs_per_turn = 1000

// Jobs beyond this are forgiven. Only spare workers or the lead can take a game so far, and making
// up for all of those could take for ever.
const max_jobs_ahead = leeway + max_jobs_per_turn

// The games that are in line for the workers. It's the first's turn. A game that has had far more
// jobs than another sits out its turns until that one has caught up.
//
// The leader has its place in line like any other, and an extra turn after each other game's. If it
// always went first, or if taking the lead moved it up the line, the others could wait for ever. It
// never sits out, so the others' turns grow instead when it's far ahead of them.
pub type Turns {
  pub readonly line: List<GameId> = [],
  pub readonly jobs_this_turn: Int = 0,
  shares: Shares = Shares.new(),
  pub leader: GameId? = none,
  pub readonly extra_jobs_left: Size = max_jobs_per_turn,  // in the extra turn, whoever leads
  jobs_to_match: Int = 0,  // for the leader. It's negative if the leader is ahead.
}

pub fn Turns.new() -> Turns { Turns {} }

pub fn Turns.visit_tables(edit self, edit visitor: Visitor) { @shares.visit_tables(edit visitor) }

pub spec fn Turns.is_same_but_leader(self, before: Turns) -> Bool {
  identical(self, Turns { ..before, leader: @leader })
}

// The line, in the order that a free worker tries it. The leader is first during its extra turn,
// and otherwise no later than second.
pub fn Turns.serving_order(self) -> List<GameId> {
  claim every id: GameId { result.has(id) == @line.has(id) }
  claim if @line.first() is some(first) {
    if @leader is some(leader) and leader != first and @line.has(leader) {
      result.size >= 2
        and (result[0], result[1])
          == if @extra_jobs_left > 0 { (leader, first) } else { (first, leader) }
    } else {
      result.first() == first
    }
  }

  var order = @line
  if @leader is some(leader) and order.find(leader) is some(at) and at > 0 {
    order.insert(if @extra_jobs_left > 0 { 0 } else { 1 }, order.remove(at))
  }

  order
}

// A game that's in line already keeps its place.
pub fn Turns.add(edit self, id: GameId) {
  _ = @line.push_unique(id)
  @shares.add(id)
}

pub fn Turns.remove(edit self, id: GameId) {
  claim every other: GameId { @line.has(other) == ((old @line).has(other) and other != id) }

  // The end of another game's turn brings a whole extra one.
  claim @extra_jobs_left
    == if (old @line).first() == id and @leader != id { 1000 } else { old @extra_jobs_left }

  had_turn = @line.first() == id
  @line.retain(other => other != id)
  if had_turn { @begin_turn(after: id) }
}

// Call this when a game has left for good.
pub fn Turns.forget(edit self, id: GameId) {
  @remove(id)
  @shares.remove(id)
}

// Sends a game to the back, if it's that game's turn.
fn Turns.end_turn(edit self, id: GameId) {
  claim every other: GameId { @line.has(other) == (old @line).has(other) }

  if @line.first() != id { return }
  @line.push(@line.remove(0))
  @begin_turn(after: id)
}

fn Turns.begin_turn(edit self, after: GameId) {
  claim every id: GameId { @line.has(id) == (old @line).has(id) }

  if @leader != after {
    @extra_jobs_left = max_jobs_per_turn
    @jobs_to_match = min(@jobs_to_match, 0) + @jobs_this_turn
  }

  @jobs_this_turn = 0
  least = @line.filter(id => @leader != id).map(id => @shares.jobs_of(id)).min()
    else @shares.jobs_of(after)
  @shares.raise_level(least)

  // Those who sit out go to the back. The least served go first, since they may get spare workers.
  next = @line.find_where(id => @leader == id or @shares.jobs_of(id) <= least + leeway) else return
  @line = @line[next..] + @line[..next].sorted_by(id => @shares.jobs_of(id))
}

// Only jobs for the most urgent chunk use up an extra turn. Otherwise spare workers could do so
// while that chunk waits for a slow job, and it would have to wait for a second game's turn.
pub fn Turns.count_job(edit self, id: GameId, is_most_urgent: Bool) {
  claim every other: GameId { @line.has(other) == (old @line).has(other) }
  claim if @leader == id and is_most_urgent and old @extra_jobs_left > 0 {
    @extra_jobs_left == old @extra_jobs_left - 1
  }

  // The lead never takes a game so far ahead that it has to make up for that afterwards.
  @shares.count_job(id, max_ahead: if @leader == id { leeway } else { max_jobs_ahead })
  if @leader == id {
    if @jobs_to_match > -max_jobs_ahead { @jobs_to_match -= 1 }
    if is_most_urgent and @extra_jobs_left > 0 { @extra_jobs_left -= 1 }
  }

  if @line.first() != id { return }
  @jobs_this_turn += 1
  if @jobs_this_turn == max_jobs_per_turn { @end_turn(id) }
}

// A turn ends with a chunk. But an extra turn first has to match the turn before it, and another
// game's has to catch up with the leader. Most chunks of a view take a few jobs, and each would
// otherwise wait for the hundreds of the other side's lone chunk.
pub fn Turns.count_most_urgent_chunk(edit self, id: GameId) {
  claim every other: GameId { @line.has(other) == (old @line).has(other) }

  if @leader == id and @jobs_to_match <= 0 { @extra_jobs_left = 0 }
  if @leader == id or @jobs_to_match + @jobs_this_turn >= -leeway { @end_turn(id) }
}
