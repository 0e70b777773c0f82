// Which game the workers serve next, and for how long.
import shared_state { Visitor }
import ./game { GameId }
import ./lead { Lead }
import ./shares { Shares, leeway }

// Games take turns at the workers. A turn ends with the game's most urgent chunk, or after this
// many jobs, so that a game can't keep it by canceling or moving just in time. It's enough to build
// a chunk from nothing: with short turns, many games could push each other's pieces out of memory
// before any got a chunk.
pub const max_jobs_per_turn = 1000

// Jobs beyond this are forgiven. Only spare workers or the lead can take a game so far, and making
// up for all of those could take for ever.
const max_jobs_ahead = leeway + max_jobs_per_turn

// The leader's share of the jobs, which carries over when the lead changes hands. The leader never
// sits out, so its extra turn grows when it's owed jobs, and the others' grow when it's far ahead.
type LeadersShare {
  extra_jobs_left: Size = max_jobs_per_turn,  // The extra turn is over when this is 0.
  jobs_owed: Size = 0,                        // to match the last turn that another game had
  jobs_ahead: Size = 0,                       // of the other games' turns together
}
  claim @jobs_owed == 0 or @jobs_ahead == 0

// Call this when another game's turn has ended. Jobs that the leader was still owed are forgotten.
fn LeadersShare.begin_extra_turn(edit self, jobs_in_other_turn: Size) {
  @extra_jobs_left = max_jobs_per_turn
  @jobs_owed = max(jobs_in_other_turn - @jobs_ahead, 0)
  @jobs_ahead = max(@jobs_ahead - jobs_in_other_turn, 0)
}

// Only jobs for the most urgent chunk use up an extra turn. Otherwise spare workers could do so
// while that chunk waits for a slow job, and it would have to wait for a second game's turn.
fn LeadersShare.count_job(edit self, is_most_urgent: Bool) {
  if is_most_urgent and @extra_jobs_left > 0 { @extra_jobs_left -= 1 }
  if @jobs_owed > 0 { @jobs_owed -= 1 } else if @jobs_ahead < max_jobs_ahead { @jobs_ahead += 1 }
}

fn LeadersShare.end_extra_turn_unless_owed(edit self) {
  if @jobs_owed == 0 { @extra_jobs_left = 0 }
}

fn LeadersShare.is_far_ahead_of(self, jobs_in_other_turn: Size) -> Bool {
  @jobs_ahead > jobs_in_other_turn + leeway
}

// The games that are in line for the workers. It's the first's turn. A game that has had far more
// jobs than another sits out its turns until that one has caught up.
//
// The leader has its place in line like any other, and an extra turn after each other game's. If it
// always went first, or if taking the lead moved it up the line, the others could wait for ever.
pub type Turns {
  pub readonly line: List<GameId> = [],
  pub readonly jobs_this_turn: Size = 0,
  pub lead: Lead = Lead.new(),
  shares: Shares = Shares.new(),
  leaders_share: LeadersShare = LeadersShare {},
}

pub fn Turns.new() -> Turns { Turns {} }

pub fn Turns.visit_tables(edit self, edit visitor: Visitor) { @shares.visit_tables(edit visitor) }

pub spec fn Turns.extra_jobs_left(self) -> Int { @leaders_share.extra_jobs_left }

pub spec fn Turns.is_same_but_lead(self, before: Turns) -> Bool {
  identical(self, Turns { ..before, lead: @lead })
}

// The line, in the order that a free worker tries it. The leader is first during its extra turn,
// and otherwise no later than second.
pub fn Turns.serving_order(self) -> List<GameId> {
  claim every id: GameId { result.has(id) == @line.has(id) }
  claim if @line.first() is some(first) {
    if @lead.leader is some(leader) and leader != first and @line.has(leader) {
      result.size >= 2
        and (result[0], result[1])
          == if @extra_jobs_left() > 0 { (leader, first) } else { (first, leader) }
    } else {
      result.first() == first
    }
  }

  var order = @line
  if @lead.leader is some(leader) and order.find(leader) is some(at) and at > 0 {
    order.insert(if @leaders_share.extra_jobs_left > 0 { 0 } else { 1 }, order.remove(at))
  }

  order
}

// A game that's in line already keeps its place.
pub fn Turns.add(edit self, id: GameId) {
  _ = @line.push_unique(id)
  @shares.add(id)
}

pub fn Turns.remove(edit self, id: GameId) {
  claim every other: GameId { @line.has(other) == ((old @line).has(other) and other != id) }

  // The end of another game's turn brings a whole extra one.
  claim @extra_jobs_left()
    == if (old @line).first() == id and @lead.leader != id {
      1000
    } else {
      (old self).extra_jobs_left()
    }

  had_turn = @line.first() == id
  @line.retain(other => other != id)
  if had_turn { @pass_turn_on(from: id) }
}

// Call this when a game has left for good.
pub fn Turns.forget(edit self, id: GameId) {
  @lead.give_up(id)
  @remove(id)
  @shares.remove(id)
}

pub fn Turns.count_job(edit self, id: GameId, is_most_urgent: Bool) {
  claim every other: GameId { @line.has(other) == (old @line).has(other) }
  claim if @lead.leader == id and is_most_urgent and (old self).extra_jobs_left() > 0 {
    @extra_jobs_left() == (old self).extra_jobs_left() - 1
  }

  if @lead.is_held_by(id) {
    @leaders_share.count_job(is_most_urgent)
    @shares.count_job(id, max_ahead: leeway)  // So it won't sit out for this job afterwards.
  } else {
    @shares.count_job(id, max_ahead: max_jobs_ahead)
  }

  if @line.first() != id { return }
  @jobs_this_turn += 1
  if @jobs_this_turn == max_jobs_per_turn { @end_turn(id) }
}

// Call this when a game's most urgent chunk has been built. That ends its turn, except that an
// extra turn first has to match the turn before it, and another game's has to catch up with the
// leader. Most chunks of a view take a few jobs, and each would otherwise wait for the hundreds of
// the other side's lone chunk.
pub fn Turns.end_turn_at_chunk(edit self, id: GameId) {
  claim every other: GameId { @line.has(other) == (old @line).has(other) }

  if @lead.is_held_by(id) {
    @leaders_share.end_extra_turn_unless_owed()
    @end_turn(id)
  } else if not @leaders_share.is_far_ahead_of(@jobs_this_turn) {
    @end_turn(id)
  }
}

// Sends a game to the back, if it's that game's turn.
fn Turns.end_turn(edit self, id: GameId) {
  claim every other: GameId { @line.has(other) == (old @line).has(other) }

  if @line.first() != id { return }
  @line.push(@line.remove(0))
  @pass_turn_on(from: id)
}

// `from` has just left the front of the line.
fn Turns.pass_turn_on(edit self, from: GameId) {
  claim every id: GameId { @line.has(id) == (old @line).has(id) }

  @close_account_of_turn(from)
  fewest = @fewest_jobs() else @shares.jobs_of(from)
  @shares.raise_level(fewest)
  @send_back_those_who_sit_out(max_jobs: fewest + leeway)
}

fn Turns.close_account_of_turn(edit self, id: GameId) {
  if not @lead.is_held_by(id) { @leaders_share.begin_extra_turn(@jobs_this_turn) }
  @jobs_this_turn = 0
}

// What the least served game in line has had. The leader is left out, since nobody sits out for it.
fn Turns.fewest_jobs(self) -> Int? {
  @line.filter(id => not @lead.is_held_by(id)).map(id => @shares.jobs_of(id)).min()
}

// The turn goes to the first game that leads, or has had no more than `max_jobs`. Of those that it
// passes, the least served go first, since they may get spare workers.
fn Turns.send_back_those_who_sit_out(edit self, max_jobs: Int) {
  claim every id: GameId { @line.has(id) == (old @line).has(id) }

  next = @line.find_where(id => @lead.is_held_by(id) or @shares.jobs_of(id) <= max_jobs) else return
  @line = @line[next..] + @line[..next].sorted_by(id => @shares.jobs_of(id))
}
