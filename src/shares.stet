// How many jobs each game has had, so that one whose chunks cost more can be given fewer turns.
import shared_state { Table, Visitor }
import ./game { GameId }

// How many jobs ahead of the others a game may get for free. It's more than a lone chunk takes, so
// games whose chunks cost about the same just take turns.
pub const leeway = 500

pub type Shares {
  jobs: Table<GameId, Int> = Table(),
  level: Int = 0,  // what the least served game in line has had. It never falls.
  most_of_a_leaver: Int = 0,
}

pub fn Shares.new() -> Shares { Shares {} }

pub fn Shares.visit_tables(edit self, edit visitor: Visitor) { @jobs.visit(edit visitor) }

// Call this when a game has work. A new one starts level with the rest, or with a game that has
// left if that was ahead, since it may be the same game again.
pub fn Shares.add(edit self, id: GameId) {
  if not @jobs.has(id) { @jobs.put(id, max(@level, @most_of_a_leaver)) }
}

pub fn Shares.remove(edit self, id: GameId) {
  @most_of_a_leaver = max(@most_of_a_leaver, @jobs.get(id) else return)
  @jobs.remove(id)
}

// A game that's idle or behind saves up a little, such as for a student's next step, and no more.
pub fn Shares.jobs_of(self, id: GameId) -> Int { max(@jobs.at(id), @level - leeway) }

// The job is forgiven if the game is `max_ahead` jobs above the level already.
pub fn Shares.count_job(edit self, id: GameId, max_ahead: Int) {
  jobs = @jobs_of(id)
  if jobs < @level + max_ahead { @jobs.put(id, jobs + 1) }
}

pub fn Shares.raise_level(edit self, level: Int) { @level = max(@level, level) }
