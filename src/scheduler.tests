// These tests are about which jobs run, so their pieces are stand-ins.
import random
import ./stand_ins { any_piece }
import ./turns { max_jobs_per_turn }
import ./view { Radius, ShownChunk }

const origin = Chunk { x: 0, y: 0 }
const far_away = Chunk { x: 100, y: 0 }

fn empty_scheduler() -> Scheduler { Scheduler.new(Seed(7), 10_000) }

fn Scheduler.ask(edit self, id: GameId, chunk: Chunk, priority: Int = 0) {
  var tx = Tx.for_test()
  @request(edit tx, id, Call { chunk, priority })
}

fn Scheduler.withdraw(edit self, id: GameId, chunk: Chunk) {
  var tx = Tx.for_test()
  @cancel(edit tx, id, chunk)
}

fn Scheduler.stand_at(edit self, id: GameId, center: Chunk?, radius: Radius = 0) {
  var tx = Tx.for_test()
  _ = @look(edit tx, id, center.map(chunk => Sight { center: chunk, radius }))
}

fn Scheduler.read_on(edit self, id: GameId) {
  var tx = Tx.for_test()
  @catch_up(edit tx, id)
}

// No time passes in these tests.
fn Scheduler.ask_for_lead(edit self, id: GameId) -> Bool {
  @take_lead(id, MonotonicTime.distant_past())
}

fn Scheduler.finish(edit self, assignment: Assignment) {
  var tx = Tx.for_test()
  @finish_job(edit tx, assignment, any_piece())
}

// Runs up to `limit` jobs, one at a time, and returns them.
fn Scheduler.run(edit self, limit: Int = Int.max_value()) -> List<Job> {
  var jobs = List<Job>()
  while jobs.size < limit and @start_job() is some(assignment) {
    @finish(assignment)
    jobs.push(assignment.job)
  }

  jobs
}

// The chunks that a game has been sent since it last looked.
fn Scheduler.received(edit self, id: GameId) -> List<Chunk> {
  @take_answers(id).filter(answer => answer.outcome is :built(_)).map(answer => answer.chunk)
}

fn jobs_for(chunk: Chunk) -> List<Job> {
  var scheduler = empty_scheduler()
  scheduler.ask(scheduler.join(), chunk)
  scheduler.run()
}

test "games that want the same chunk share all of its work" {
  var scheduler = empty_scheduler()
  (ann, bob, cat) = (scheduler.join(), scheduler.join(), scheduler.join())
  scheduler.ask(ann, origin)
  scheduler.ask(bob, origin)
  expect scheduler.run() == jobs_for(origin)

  scheduler.ask(cat, origin)
  expect scheduler.run() == []
  for id in [ann, bob, cat] { expect scheduler.received(id) == [origin] }
}

test "a game that leaves takes its work with it" {
  var scheduler = empty_scheduler()
  (ann, bob) = (scheduler.join(), scheduler.join())
  scheduler.ask(ann, far_away)
  scheduler.ask(bob, origin)
  _ = scheduler.run(5)
  scheduler.leave(ann)
  expect scheduler.run() == jobs_for(origin)
}

test "a job that fails ends one call, and is tried again for the others" {
  var scheduler = empty_scheduler(), tx = Tx.for_test()
  (ann, bob) = (scheduler.join(), scheduler.join())
  scheduler.ask(ann, origin)
  scheduler.ask(bob, origin)
  scheduler.fail_job(edit tx, scheduler.start_job() else panic("no job"))
  expect scheduler.run() == jobs_for(origin)
  expect scheduler.take_answers(ann) == [Answer { chunk: origin, outcome: :failed }]
  expect scheduler.received(bob) == [origin]
}

test "a new priority redirects the very next job, and loses no work" {
  var scheduler = empty_scheduler()
  ann = scheduler.join()
  scheduler.ask(ann, far_away, priority: 1)
  scheduler.ask(ann, origin, priority: 2)
  expect scheduler.run(5) == jobs_for(origin)[..5]

  scheduler.reprioritize(ann, Call { chunk: far_away, priority: 3 })
  expect scheduler.run() == jobs_for(far_away) + jobs_for(origin)[5..]
  expect scheduler.received(ann) == [far_away, origin]
}

test "shared work goes on until the last call that needs it is canceled" {
  var scheduler = empty_scheduler()
  (ann, bob) = (scheduler.join(), scheduler.join())
  scheduler.ask(ann, origin)
  scheduler.ask(bob, origin)
  _ = scheduler.run(5)
  scheduler.withdraw(ann, origin)
  expect scheduler.run(5) == jobs_for(origin)[5..10]

  scheduler.withdraw(bob, origin)
  expect scheduler.run() == []
  expect scheduler.take_answers(bob) == [Answer { chunk: origin, outcome: :canceled }]
}

test "a job that outlives its call is kept for the next one" {
  var scheduler = empty_scheduler()
  ann = scheduler.join()
  scheduler.ask(ann, origin)
  assignment = scheduler.start_job() else panic("no job")
  scheduler.withdraw(ann, origin)
  scheduler.finish(assignment)
  scheduler.ask(ann, origin)
  expect scheduler.run() == jobs_for(origin)[1..]
}

test "games take turns, whatever their priorities" {
  var scheduler = empty_scheduler()
  (ann, bob) = (scheduler.join(), scheduler.join())
  for x in 1..=3 { scheduler.ask(ann, Chunk { x: 100 * x, y: 0 }, priority: 99) }
  scheduler.ask(bob, origin, priority: -99)
  _ = scheduler.run(2 * jobs_for(origin).size)
  expect scheduler.received(ann) == [far_away]
  expect scheduler.received(bob) == [origin]
}

test "a chunk that's built in another game's turn doesn't cost a game its own" {
  var scheduler = empty_scheduler()
  (ann, bob) = (scheduler.join(), scheduler.join())
  for id in [ann, bob] {
    for x in 1..=3 { scheduler.ask(id, Chunk { x: 100 * x, y: 0 }) }
  }

  scheduler.ask(bob, origin, priority: 1)
  _ = scheduler.run(2 * jobs_for(origin).size)
  expect scheduler.received(bob) == [origin, far_away]
}

test "a game can't keep its turn by canceling each call before it's done" {
  var scheduler = empty_scheduler()
  (ann, bob) = (scheduler.join(), scheduler.join())
  scheduler.ask(ann, far_away)
  scheduler.ask(bob, origin)
  for y in 1..=max_jobs_per_turn + jobs_for(origin).size {
    scheduler.ask(ann, Chunk { x: 0, y: 100 * y }, priority: 1)
    _ = scheduler.run(1)
    scheduler.withdraw(ann, Chunk { x: 0, y: 100 * y })
  }

  expect scheduler.received(bob) == [origin]
}

// A game with more calls than a turn could finish, none of which shares any work.
fn Scheduler.join_with_calls(edit self, y: Int) -> GameId {
  id = @join()
  for x in 0..3 { @ask(id, Chunk { x: 100 * x, y }) }
  id
}

// Whose each of the next jobs is. They're never finished, so no turn ends in a chunk.
fn Scheduler.next_served(edit self, count: Size) -> List<GameId> {
  List.filled_by(count, _ => {
    assignment = @start_job() else panic("no job")
    @workshop.abandon(assignment.job)
    assignment.game
  })
}

type TurnEnd = runs_out | cancels_all | leaves | falls_behind

test "each turn has 1,000 jobs, however the one before it ended" {
  var scheduler = empty_scheduler()
  [ann, bob, cat] = [0, 100, 200].map(y => scheduler.join_with_calls(y)) else panic("three games")
  expect scheduler.next_served(700) == List.filled(700, ann)
  match each(TurnEnd.all) {
    :runs_out => expect scheduler.next_served(300) == List.filled(300, ann)
    :cancels_all => for x in 0..3 { scheduler.withdraw(ann, Chunk { x: 100 * x, y: 0 }) }
    :leaves => scheduler.leave(ann)
    :falls_behind => scheduler.fall_behind(ann)
  }

  expect scheduler.next_served(1001) == List.filled(1000, bob) + [cat]
}

test "a game that leaves doesn't lengthen another's turn" {
  var scheduler = empty_scheduler()
  [ann, bob, cat] = [0, 100, 200].map(y => scheduler.join_with_calls(y)) else panic("three games")
  _ = scheduler.next_served(700)
  scheduler.leave(cat)
  expect scheduler.next_served(301) == List.filled(300, ann) + [bob]
}

test "a game that catches up goes to the back of the line" {
  var scheduler = empty_scheduler()
  [ann, bob] = [0, 100].map(y => scheduler.join_with_calls(y)) else panic("two games")
  scheduler.fall_behind(ann)
  scheduler.read_on(ann)
  expect scheduler.next_served(1001) == List.filled(1000, bob) + [ann]
}

test "a turn is long enough for a chunk" { expect 2 * jobs_for(origin).size <= max_jobs_per_turn }

test "spare workers serve the next game" {
  var scheduler = empty_scheduler(), served = List<GameId>()
  (ann, bob) = (scheduler.join(), scheduler.join())
  scheduler.ask(ann, origin)
  scheduler.ask(bob, far_away)
  while scheduler.start_job() is some(assignment) { served.push(assignment.game) }

  land_count = jobs_for(origin).count(job => job.stage == :land)
  expect served == List.filled(land_count, ann) + List.filled(land_count, bob)
}

// The chunks that a game's view has ready to show.
fn Scheduler.shown(edit self, id: GameId) -> List<Chunk> {
  @show(id, 4000).shown.map(shown => shown.chunk)
}

test "a view ranks below calls of priority 0, and above negative ones" {
  var scheduler = empty_scheduler()
  (ann, urgent) = (scheduler.join(), Chunk { x: 200, y: 0 })
  scheduler.ask(ann, far_away, priority: -1)
  scheduler.stand_at(ann, origin)
  scheduler.ask(ann, urgent)
  expect scheduler.run() == jobs_for(urgent) + jobs_for(origin) + jobs_for(far_away)
}

test "a chunk that's wanted both ways is built once, and a cancel leaves the view" {
  var scheduler = empty_scheduler()
  ann = scheduler.join()
  scheduler.stand_at(ann, origin)
  scheduler.ask(ann, origin)
  scheduler.withdraw(ann, origin)
  scheduler.ask(ann, origin)
  expect scheduler.status().awaited_chunks == 2
  expect scheduler.run() == jobs_for(origin)
  expect scheduler.received(ann) == [origin] and scheduler.status().awaited_chunks == 1
  expect scheduler.shown(ann) == [origin] and scheduler.status().awaited_chunks == 0
}

test "a view doesn't count towards the limit on calls" {
  var scheduler = empty_scheduler()
  ann = scheduler.join()
  scheduler.stand_at(ann, origin, radius: 31)
  for x in 0..4096 { scheduler.ask(ann, Chunk { x, y: 0 }) }
  expect scheduler.take_answers(ann) == [] and scheduler.status().awaited_chunks == 3969 + 4096
}

test "a job that fails is shown, and the view goes on" {
  var scheduler = empty_scheduler(), tx = Tx.for_test()
  ann = scheduler.join()
  scheduler.stand_at(ann, origin, radius: 1)
  scheduler.fail_job(edit tx, scheduler.start_job() else panic("no job"))
  expect scheduler.show(ann, 9) == Update { shown: [ShownChunk { chunk: origin, build: :failed }] }
  expect not scheduler.run().has(Job.last(origin))
  expect scheduler.show(ann, 9).completed == Sight { center: origin, radius: 1 }
}

test "a view's turn ends with its nearest chunk" {
  var scheduler = empty_scheduler()
  (ann, bob) = (scheduler.join(), scheduler.join())
  scheduler.stand_at(ann, origin, radius: 4)
  scheduler.stand_at(bob, far_away, radius: 4)
  expect scheduler.run(860) == jobs_for(origin) + jobs_for(far_away)
}

// Sends a view, which may be none, and then one that has work to do.
fn Scheduler.pace(edit self, id: GameId, via: Chunk?) {
  @stand_at(id, via)
  @stand_at(id, origin)
}

test "sending a view neither lengthens a game's turn nor costs it its place" {
  var scheduler = empty_scheduler(), served = List<GameId>()
  (ann, built) = (scheduler.join(), Chunk { x: -100, y: 0 })
  scheduler.ask(ann, built)
  _ = scheduler.run()

  via: Chunk? = each(origin, far_away, built, none)
  bob = scheduler.join_with_calls(100)
  scheduler.stand_at(ann, origin)
  cat = scheduler.join_with_calls(200)
  for _ in 0..3000 {
    scheduler.pace(ann, via)
    served.extend(scheduler.next_served(1))
  }

  expect served == [bob, ann, cat].flat_map(id => List.filled(1000, id))
}

test "a game with nothing left to build gives up its turn when that comes" {
  var scheduler = empty_scheduler()
  ann = scheduler.join()
  scheduler.stand_at(ann, origin)
  [bob, cat] = [100, 200].map(y => scheduler.join_with_calls(y)) else panic("two games")
  scheduler.stand_at(ann, none)
  expect scheduler.next_served(1001) == List.filled(1000, bob) + [cat]
}

test "a game whose chunks take many jobs sits out until the others have caught up" {
  var scheduler = empty_scheduler()
  (ann, bob) = (scheduler.join_with_calls(100), scheduler.join())
  for x in 0..30 { scheduler.ask(bob, Chunk { x, y: 0 }) }

  // Ann is 386 jobs ahead after her second chunk and Bob's, and 816 after her third.
  scheduler.ask(ann, Chunk { x: 300, y: 100 })
  expect scheduler.next_built_for(14) == [ann, bob, ann, bob, ann] + List.filled(8, bob) + [ann]
}

test "a game that has been idle saves up a step's jobs, and not all that it missed" {
  var scheduler = empty_scheduler()
  (ann, bob) = (scheduler.join(), scheduler.join())
  scheduler.ask(bob, origin)
  for x in 0..20 { scheduler.ask(ann, Chunk { x: 100 * x, y: 100 }) }
  _ = scheduler.next_built_for(11)

  for x in 1..40 { scheduler.ask(bob, Chunk { x, y: 0 }) }
  expect scheduler.next_built_for(12) == [ann] + List.filled(10, bob) + [ann]
}

// Four games with calls that share no work. The last in line leads.
fn Scheduler.join_class_with_leader(edit self) -> [GameId; 4] {
  ids = [@join_with_calls(0), @join_with_calls(100), @join_with_calls(200), @join_with_calls(300)]
  expect @ask_for_lead(ids[3])
  ids
}

// Whose each of the next chunks is, with one worker.
fn Scheduler.next_built_for(edit self, count: Size) -> List<GameId> {
  var games = List<GameId>()
  while games.size < count {
    assignment = @start_job() else panic("no job")
    @finish(assignment)
    if assignment.job.stage is :tiles { games.push(assignment.game) }
  }

  games
}

test "the leader has a turn after each other game's, until it gives up the lead" {
  var scheduler = empty_scheduler()
  [ann, bob, cat, leader] = scheduler.join_class_with_leader()
  for x in 3..9 {
    scheduler.ask(leader, Chunk { x: 100 * x, y: 300 }, priority: -9)
  }

  expect scheduler.next_built_for(8) == [leader, ann, leader, bob, leader, cat, leader, ann]

  scheduler.give_up_lead(leader)
  expect scheduler.next_built_for(4) == [bob, cat, leader, ann]
}

test "a leader's view goes ahead too, and a turn that it interrupts carries on" {
  var scheduler = empty_scheduler()
  [ann, bob] = [100, 200].map(y => scheduler.join_with_calls(y)) else panic("two games")
  leader = scheduler.join()
  expect scheduler.ask_for_lead(leader)
  expect scheduler.next_served(700) == List.filled(700, ann)

  scheduler.stand_at(leader, origin, radius: 1)
  expect scheduler.run(430) == jobs_for(origin)
  expect scheduler.next_served(1301) == List.filled(300, ann) + List.filled(1000, leader) + [bob]
}

test "a leader whose chunks take few jobs gets as many as the other game's turn had" {
  var scheduler = empty_scheduler()
  [ann, bob] = [100, 200].map(y => scheduler.join_with_calls(y)) else panic("two games")
  leader = scheduler.join()
  expect scheduler.ask_for_lead(leader)
  for x in 0..20 { scheduler.ask(leader, Chunk { x, y: 0 }) }

  // Its first chunk has matched Ann's already. The rest take 44 jobs, so ten match Bob's 430.
  expect scheduler.next_built_for(14) == [leader, ann, leader, bob] + List.filled(9, leader) + [ann]
}

test "a leader whose chunks take many jobs waits for one turn, which has as many" {
  var scheduler = empty_scheduler()
  (ann, bob, leader) = (scheduler.join(), scheduler.join(), scheduler.join())
  expect scheduler.ask_for_lead(leader)
  for x in 0..30 {
    for y, id in [ann, bob] { scheduler.ask(id, Chunk { x, y: 100 * y }) }
    scheduler.ask(leader, Chunk { x: 100 * x, y: 200 })
  }

  expect scheduler.next_built_for(4) == [leader, ann, leader, bob]

  // The leader has used up its leeway after another two chunks.
  expect scheduler.next_built_for(2) == [leader, ann]
  for (id, count) in [(bob, 8), (ann, 9), (bob, 10)] {
    expect scheduler.next_built_for(1 + count) == [leader] + List.filled(count, id)
  }
}

test "a leader can't keep the workers by having spare ones build its chunks" {
  var scheduler = empty_scheduler(), running = List<Assignment>()
  (ann, leader) = (scheduler.join(), scheduler.join())
  expect scheduler.ask_for_lead(leader)
  for x in 1..=3 { scheduler.ask(ann, Chunk { x: 100 * x, y: 0 }) }
  scheduler.stand_at(leader, origin, radius: 31)

  // Each of Ann's chunks takes a turn of hers and one of the leader's, of about 500 jobs each.
  for _ in 0..4000 {
    while running.size < 15 and scheduler.start_job() is some(next) { running.push(next) }
    scheduler.finish(running.remove(0))
  }

  expect scheduler.received(ann).size == 3
}

test "spare workers serve the leader before the rest of the line" {
  var scheduler = empty_scheduler(), served = List<GameId>()
  [ann, bob, cat, leader] = scheduler.join_class_with_leader()
  expect scheduler.next_built_for(1) == [leader]
  while scheduler.start_job() is some(assignment) { served.push(assignment.game) }
  served.dedup()
  expect served == [ann, leader, bob, cat]
}

test "a leader doesn't lose its turn while its most urgent chunk waits for a slow job" {
  var scheduler = empty_scheduler()
  [_, _, _, leader] = scheduler.join_class_with_leader()
  for x in 3..9 { scheduler.ask(leader, Chunk { x: 100 * x, y: 300 }) }
  slow = scheduler.start_job() else panic("no job")
  _ = scheduler.run(2000)
  scheduler.finish(slow)
  expect scheduler.start_job()?.chunk == slow.chunk
}

test "a leader that's behind keeps the lead, and has no job started until it catches up" {
  var scheduler = empty_scheduler()
  [ann, bob, cat, leader] = scheduler.join_class_with_leader()
  scheduler.fall_behind(leader)
  expect not scheduler.ask_for_lead(ann)
  expect scheduler.next_built_for(2) == [ann, bob]

  scheduler.read_on(leader)
  expect scheduler.next_built_for(3) == [leader, cat, leader]
}

type Trick = cancels | hops | falls_behind | takes_the_lead_again | reconnects

test "a leader can't keep the workers, whatever it does between jobs" {
  var scheduler = empty_scheduler()
  var leader = scheduler.join()
  expect scheduler.ask_for_lead(leader)
  [ann, bob] = [100, 200].map(y => scheduler.join_with_calls(y)) else panic("two games")
  trick = each(Trick.all)

  // Bob's chunk follows two of the leader's turns, and one of Ann's that matches the first.
  for step in 1..=3 * 1000 + 430 {
    chunk = Chunk { x: -100 * step, y: 0 }
    match trick {
      :cancels => scheduler.withdraw(leader, Chunk { x: chunk.x + 100, y: 0 })
      :hops => scheduler.stand_at(leader, chunk)
      :falls_behind => scheduler.fall_behind(leader)
      :takes_the_lead_again => scheduler.give_up_lead(leader)
      :reconnects => {
        scheduler.leave(leader)
        leader = scheduler.join()
      }
    }

    scheduler.read_on(leader)
    expect scheduler.ask_for_lead(leader)
    scheduler.ask(leader, chunk, priority: -1)
    _ = scheduler.run(1)
  }

  for id in [ann, bob] { expect not scheduler.received(id).is_empty() }
}

test "games that pass the lead around hold up nobody, and keep their own places" {
  var scheduler = empty_scheduler()
  ids = List.filled_by(4, i => scheduler.join_with_calls(100 * i))
  for step in 0..ids.size * (430 + 1000) {
    passer = ids[2 * (step % 2)]
    expect scheduler.ask_for_lead(passer)
    _ = scheduler.run(1)
    scheduler.give_up_lead(passer)
  }

  for id in ids { expect not scheduler.received(id).is_empty() }
}

type Student = ann | bob | cat

// A row of chunks that are too far apart to share any work.
const row_size = 12

type Place = Int where 0 <= it < row_size

fn chunk_at(place: Place) -> Chunk { Chunk { x: 100 * place, y: 0 } }

type Move =
  | ask_for_the_row(priority: i8)
  | ask(Place, priority: i8)
  | reprioritize(Place, priority: i8)
  | cancel(Place)
  | view(Place?, is_wide: Bool)
  | reconnect
  | fall_behind
  | catch_up

// How many jobs have started since `chunk` became a game's most urgent call, or it caught up.
// For a leader, `passed_by` has the game of each job that took a worker that its chunk could use.
data Wait { chunk: Chunk? = none, jobs: Int = 0, passed_by: List<GameId> = [] }

type Class {
  scheduler: Scheduler,
  ids: List<GameId> = [],
  waits: List<Wait> = [],
  running: List<Assignment> = [],
  rng: random.Rng,
  leader: Student? = none,
  turns_per_game: Int = 1,  // in one round
}

fn Class.new(order: u64) -> Class {
  var class = Class { scheduler: empty_scheduler(), rng: random.new(order) }
  for _ in Student.all {
    class.ids.push(class.scheduler.join())
    class.waits.push(Wait {})
  }

  class
}

fn Class.play(edit self, student: Student, move: Move) {
  id = @ids[Int(student)]
  match move {
    :ask_for_the_row(priority) => for place in 0..row_size {
      @scheduler.ask(id, chunk_at(place), priority)
    }
    :ask(place, priority) => @scheduler.ask(id, chunk_at(place), priority)
    :reprioritize(place, priority) =>
      @scheduler.reprioritize(id, Call { chunk: chunk_at(place), priority })
    :cancel(place) => @scheduler.withdraw(id, chunk_at(place))
    :view(place, is_wide) =>
      @scheduler.stand_at(id, place.map(chunk_at), if is_wide { 1 } else { 0 })
    :reconnect => {
      @scheduler.leave(id)
      @ids[Int(student)] = @scheduler.join()
      if @leader == student { @leader = none }
    }
    :fall_behind => {
      @scheduler.fall_behind(id)
      @waits[Int(student)] = Wait {}
    }
    :catch_up => @scheduler.read_on(id)
  }
}

fn Class.lead(edit self, student: Student, is_on: Bool) {
  id = @ids[Int(student)]
  if not is_on {
    @scheduler.give_up_lead(id)
    if @leader == student { @leader = none }
  } else if @scheduler.ask_for_lead(id) and @leader != student {
    expect @leader is none
    @leader = student
    @waits[Int(student)].passed_by.clear()
  }
}

// Keeps the workers busy, and then has any one of them finish. Returns false if all are idle.
fn Class.work(edit self, workers: Size) -> Bool {
  while @running.size < workers and @start_job() {}
  if @running.is_empty() { return false }
  @scheduler.finish(@running.remove(@rng.below(@running.size)))
  true
}

fn Class.start_job(edit self) -> Bool {
  ready_leader = @ready_leader()
  assignment = @scheduler.start_job() else return false
  @running.push(assignment)
  @count_waits()
  if ready_leader is some(leader) and assignment.game != @ids[Int(leader)] {
    edit passed_by = @waits[Int(leader)].passed_by
    passed_by.push(assignment.game)
    expect passed_by[0] == assignment.game and passed_by.size <= 1000
  }

  true
}

// The leader, if it isn't behind and its most urgent chunk could use a worker.
fn Class.ready_leader(self) -> Student? {
  leader = try @leader
  id = @ids[Int(leader)]
  if @scheduler.behind.has(id) { return none }

  var blocked = Set<Job>()
  chunk = try @scheduler.games.at(id).most_urgent()
  @scheduler.workshop.find_job(Job.last(chunk), edit blocked).map(_ => leader)
}

// NOTES.md gives a turn 1,000 jobs, and no wait may take more than one round of turns.
fn Class.count_waits(edit self) {
  for at, id in @ids {
    if @scheduler.behind.has(id) { continue }
    chunk = @scheduler.games.at(id).most_urgent()
    edit wait = @waits[at]
    if chunk is none or chunk != wait.chunk { wait = Wait { chunk } }
    wait.jobs += 1
    expect wait.jobs <= 1000 * @turns_per_game * @ids.size
  }
}

fn Class.ask_for_all(edit self, standing_at: [Place]) {
  for at, student in Student.all {
    @play(student, :ask(standing_at[at], 1))
    @play(student, :ask_for_the_row(0))
  }
}

fn Class.expect_all_done(edit self, workers: Size) {
  for student in Student.all { @play(student, :catch_up) }
  while @work(workers) {}
  for id in @ids {
    _ = @scheduler.received(id)
    _ = @scheduler.shown(id)
  }

  expect @scheduler.status().awaited_chunks == 0
}

// Each move is followed by that many jobs.
type Moves = List<(Student, Move, u8)> where it.size <= 12

type Workers = Int where 1 <= it <= 4

test "a game's most urgent chunk comes within one round of turns, whatever the others ask for" (
  standing_at: [Place; 3],
  moves: Moves,
  workers: Workers,
  order: u64,
) {
  var class = Class.new(order)
  class.ask_for_all(standing_at)
  for (student, move, jobs) in moves {
    class.play(student, move)
    for _ in 0..jobs { _ = class.work(workers) }
  }

  class.expect_all_done(workers)
}

type MoveWithLead = lead_on | lead_off | other(Move)

type MovesWithLead = List<(Student, MoveWithLead, u8)> where it.size <= 12

test "the leader's most urgent chunk waits for one other game's turn, and the rest get theirs" (
  standing_at: [Place; 3],
  first_leader: Student,
  moves: MovesWithLead,
  workers: Workers,
  order: u64,
) {
  var class = Class { ..Class.new(order), turns_per_game: 2 }
  class.ask_for_all(standing_at)
  class.lead(first_leader, is_on: true)
  for (student, move, jobs) in moves {
    match move {
      :lead_on => class.lead(student, is_on: true)
      :lead_off => class.lead(student, is_on: false)
      :other(other) => class.play(student, other)
    }

    for _ in 0..jobs { _ = class.work(workers) }
  }

  class.expect_all_done(workers)
}

// The ways that a game keeps the workers busy. Its chunks cost 430 jobs, 44 or about 8.
type Habit =
  | lone_chunks
  | row
  | view
  | two_of_a_row_at_a_time  // It can't use many workers.
  | one_lone_chunk_at_a_time
  | one_lone_chunk_for_each_connection
  | lone_chunks_and_falling_behind

type Player { habit: Habit, id: GameId, y: Int, asked: Int = 0, jobs: Int = 0 }

fn Player.keep_busy(edit self, edit scheduler: Scheduler) {
  (open_calls, spacing) = match @habit {
    :lone_chunks | :lone_chunks_and_falling_behind => (4, 100)
    :row => (20, 1)
    :view => return scheduler.stand_at(@id, Chunk { x: 0, y: @y }, radius: 20)
    :two_of_a_row_at_a_time => (2, 1)
    :one_lone_chunk_at_a_time | :one_lone_chunk_for_each_connection => (1, 100)
  }

  if not scheduler.take_answers(@id).is_empty() {
    if @habit is :one_lone_chunk_for_each_connection {
      scheduler.leave(@id)
      @id = scheduler.join()
    } else if @habit is :lone_chunks_and_falling_behind {
      scheduler.fall_behind(@id)
      scheduler.read_on(@id)
    }
  }

  while scheduler.games.at(@id).calls.size < open_calls {
    scheduler.ask(@id, Chunk { x: spacing * @asked, y: @y })
    @asked += 1
  }
}

// How many of `total` jobs each game gets. The first leads, if `has_leader`.
fn shares_of(
  total: Int,
  habits: [Habit],
  has_leader: Bool,
  workers: Size,
  order: u64,
) -> List<Int> {
  var scheduler = Scheduler.new(Seed(7), total), rng = random.new(order)
  var players =
    List.filled_by(habits.size, i => Player { habit: habits[i], id: scheduler.join(), y: 100 * i })
  var running = List<Assignment>(), has_news = true
  for _ in 0..total {
    if has_news {
      for edit player in players { player.keep_busy(edit scheduler) }
      if has_leader { expect scheduler.ask_for_lead(players[0].id) }
    }

    while running.size < workers and scheduler.start_job() is some(next) { running.push(next) }
    done = running.remove(rng.below(running.size))
    scheduler.finish(done)
    players[(done.chunk.y + 50) / 100].jobs += 1
    has_news = done.job.stage is :tiles
  }

  players.map(player => player.jobs)
}

// A share is only rough, since a turn isn't cut short.
const max_shortfall = 1500

test "a game that has work and keeps up gets its share of the jobs, whatever the others ask for" (
  habits: [Habit; 3],
  has_leader: Bool,
  workers: Workers,
  order: u64,
) {
  total = 12_000
  for at, jobs in shares_of(total, habits, has_leader, workers, order) {
    has_plenty_of_work = habits[at] is :lone_chunks | :row | :view
      or (habits[at] is :two_of_a_row_at_a_time and workers == 1)
    if not has_plenty_of_work { continue }
    share = if not has_leader { total / 3 } else if at == 0 { total / 2 } else { total / 4 }
    expect jobs >= share - max_shortfall
  }
}
