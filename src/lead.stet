// Which game leads. src/turns.stet decides what that gets it.
import ./game { GameId }

// The server can't tell a leader that has gone from one that's quiet. So once it has carried out
// none of the leader's commands for this long, another game may take the lead.
const max_silence = 1m

pub type Lead {
  pub readonly leader: GameId? = none,
  pub readonly heard_at: MonotonicTime = MonotonicTime.distant_past(),  // from the leader
}

pub fn Lead.new() -> Lead { Lead {} }

pub fn Lead.is_held_by(self, id: GameId) -> Bool { @leader == id }

// Makes a game the leader, unless another is and isn't silent. Returns whether it leads.
pub fn Lead.ask(edit self, id: GameId, now: MonotonicTime) -> Bool {
  if @leader is none or now - @heard_at >= max_silence { @leader = id }
  @hear_from(id, now)
  @is_held_by(id)
}

pub fn Lead.hear_from(edit self, id: GameId, now: MonotonicTime) {
  if @is_held_by(id) { @heard_at = now }
}

pub fn Lead.give_up(edit self, id: GameId) {
  if @is_held_by(id) { @leader = none }
}
