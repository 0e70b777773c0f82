// How long a game's most urgent chunk waits, through generated moves by a class of three.
import random
import ./game { Call, GameId }
import ./geometry { Chunk }
import ./rig { Rig, Workers }
import ./scheduler { Assignment, can_use_a_worker, game_of, is_behind }

type Student = ann | bob | cat

// A row of chunks that are too far apart to share any work.
const row_size = 12

type Place = Int where 0 <= it < row_size

fn chunk_at(place: Place) -> Chunk { Chunk { x: 100 * place, y: 0 } }

type Move =
  | ask_for_the_row(priority: i8)
  | ask(Place, priority: i8)
  | reprioritize(Place, priority: i8)
  | cancel(Place)
  | view(Place?, is_wide: Bool)
  | reconnect
  | fall_behind
  | catch_up

// How many jobs have started since `chunk` became a game's most urgent call, or it caught up.
// For a leader, `passed_by` has the game of each job that took a worker that its chunk could use.
data Wait { chunk: Chunk? = none, jobs: Int = 0, passed_by: List<GameId> = [] }

type Class {
  rig: Rig,
  ids: List<GameId> = [],
  waits: List<Wait> = [],
  running: List<Assignment> = [],
  rng: random.Rng,
  leader: Student? = none,
  turns_per_game: Int = 1,  // in one round
}

fn Class.new(order: u64) -> Class {
  var class = Class { rig: Rig(), rng: random.new(order) }
  for _ in Student.all {
    class.ids.push(class.rig.join())
    class.waits.push(Wait {})
  }

  class
}

fn Class.play(edit self, student: Student, move: Move) {
  id = @ids[Int(student)]
  match move {
    :ask_for_the_row(priority) => for place in 0..row_size {
      @rig.ask(id, chunk_at(place), priority)
    }
    :ask(place, priority) => @rig.ask(id, chunk_at(place), priority)
    :reprioritize(place, priority) =>
      @rig.scheduler.reprioritize(id, Call { chunk: chunk_at(place), priority })
    :cancel(place) => @rig.withdraw(id, chunk_at(place))
    :view(place, is_wide) => @rig.stand_at(id, place.map(chunk_at), if is_wide { 1 } else { 0 })
    :reconnect => {
      @rig.scheduler.leave(id)
      @ids[Int(student)] = @rig.join()
      if @leader == student { @leader = none }
    }
    :fall_behind => {
      @rig.scheduler.fall_behind(id)
      @waits[Int(student)] = Wait {}
    }
    :catch_up => @rig.read_on(id)
  }
}

fn Class.lead(edit self, student: Student, is_on: Bool) {
  id = @ids[Int(student)]
  if not is_on {
    @rig.scheduler.give_up_lead(id)
    if @leader == student { @leader = none }
  } else if @rig.ask_for_lead(id) and @leader != student {
    expect @leader is none
    @leader = student
    @waits[Int(student)].passed_by.clear()
  }
}

// Keeps the workers busy, and then has any one of them finish. Returns false if all are idle.
fn Class.work(edit self, workers: Size) -> Bool {
  while @running.size < workers and @start_job() {}
  if @running.is_empty() { return false }
  @rig.finish(@running.remove(@rng.below(@running.size)))
  true
}

fn Class.start_job(edit self) -> Bool {
  ready_leader = @ready_leader()
  assignment = @rig.scheduler.start_job() else return false
  @running.push(assignment)
  @count_waits()
  if ready_leader is some(leader) and assignment.game != @ids[Int(leader)] {
    edit passed_by = @waits[Int(leader)].passed_by
    passed_by.push(assignment.game)
    expect passed_by[0] == assignment.game and passed_by.size <= 1000
  }

  true
}

// The leader, if it isn't behind and its most urgent chunk could use a worker.
fn Class.ready_leader(self) -> Student? {
  leader = try @leader
  id = @ids[Int(leader)]
  if is_behind(@rig.scheduler, id) { return none }

  chunk = try game_of(@rig.scheduler, id).most_urgent()
  if can_use_a_worker(@rig.scheduler, chunk) { leader } else { none }
}

// NOTES.md gives a turn 1,000 jobs, and no wait may take more than one round of turns.
fn Class.count_waits(edit self) {
  for at, id in @ids {
    if is_behind(@rig.scheduler, id) { continue }
    chunk = game_of(@rig.scheduler, id).most_urgent()
    edit wait = @waits[at]
    if chunk is none or chunk != wait.chunk { wait = Wait { chunk } }
    wait.jobs += 1
    expect wait.jobs <= 1000 * @turns_per_game * @ids.size
  }
}

fn Class.ask_for_all(edit self, standing_at: [Place]) {
  for at, student in Student.all {
    @play(student, :ask(standing_at[at], 1))
    @play(student, :ask_for_the_row(0))
  }
}

fn Class.expect_all_done(edit self, workers: Size) {
  for student in Student.all { @play(student, :catch_up) }
  while @work(workers) {}
  for id in @ids {
    _ = @rig.received(id)
    _ = @rig.shown(id)
  }

  expect @rig.scheduler.status().awaited_chunks == 0
}

// Each move is followed by that many jobs.
type Moves = List<(Student, Move, u8)> where it.size <= 12

test "a game's most urgent chunk comes within one round of turns, whatever the others ask for" (
  standing_at: [Place; 3],
  moves: Moves,
  workers: Workers,
  order: u64,
) {
  var class = Class.new(order)
  class.ask_for_all(standing_at)
  for (student, move, jobs) in moves {
    class.play(student, move)
    for _ in 0..jobs { _ = class.work(workers) }
  }

  class.expect_all_done(workers)
}

type MoveWithLead = lead_on | lead_off | other(Move)

type MovesWithLead = List<(Student, MoveWithLead, u8)> where it.size <= 12

test "the leader's most urgent chunk waits for one other game's turn, and the rest get theirs" (
  standing_at: [Place; 3],
  first_leader: Student,
  moves: MovesWithLead,
  workers: Workers,
  order: u64,
) {
  var class = Class { ..Class.new(order), turns_per_game: 2 }
  class.ask_for_all(standing_at)
  class.lead(first_leader, is_on: true)
  for (student, move, jobs) in moves {
    match move {
      :lead_on => class.lead(student, is_on: true)
      :lead_off => class.lead(student, is_on: false)
      :other(other) => class.play(student, other)
    }

    for _ in 0..jobs { _ = class.work(workers) }
  }

  class.expect_all_done(workers)
}
