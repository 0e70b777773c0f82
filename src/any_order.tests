// Runs the scheduler through generated orders of requests, cancels, views and finishing workers,
// beside a plain model of what it may do.
import graph
import random
import shared_state { Tx }
import ./build_result { BuildResult }
import ./game { Answer, Call, GameId, Outcome }
import ./geometry { Chunk, Point }
import ./noise { Seed }
import ./reference { World }
import ./scheduler { Assignment, Scheduler }
import ./stages { Job, Piece }
import ./view { ShownChunk, Sight, Update }

// Less than the places below need together, so that pieces get dropped.
const max_pieces = 600
const max_workers = 4

table Place | chunk: Chunk {
  home      | Chunk { x: 0, y: 0 }
  next_door | Chunk { x: -1, y: 0 }
  nearby    | Chunk { x: 3, y: 2 }
  far       | Chunk { x: -40, y: 9 }
}

type Student = ann | bob

type SmallRadius = Int where 0 <= it <= 1

type Step =
  | get(Student, Place, priority: i8)
  | reprioritize(Student, Place, priority: i8)
  | cancel(Student, Place)
  | view(Student, Place?, SmallRadius)
  | show(Student, limit: u8)
  | lead_on(Student)
  | lead_off(Student)
  | wait_half_a_minute
  | reconnect(Student)
  | fall_behind(Student)
  | catch_up(Student)
  | work(jobs: u8, order: u8)
  | crash_job

// A view, in the words of README.md.
type ModelView {
  sight: Sight? = none,
  held: List<Chunk> = [],
  builds: Map<Chunk, BuildResult> = Map(),  // of the missing chunks that are built or have failed
}

fn steps_between(a: Chunk, b: Chunk) -> Int { max((a.x - b.x).abs(), (a.y - b.y).abs()) }

// The nearest first.
fn ModelView.missing(self) -> List<Chunk> {
  Sight { center, radius } = @sight else return []
  center.within(radius)
    .filter(chunk => not @held.has(chunk))
    .sorted_by(
      chunk => ((chunk.x - center.x).pow(2) + (chunk.y - center.y).pow(2), chunk.y, chunk.x)
    )
}

fn ModelView.unbuilt(self) -> List<Chunk> { @missing().filter(chunk => not @builds.has(chunk)) }

fn ModelView.completed(self) -> Sight? {
  if @missing().is_empty() { @sight } else { none }
}

fn ModelView.look(edit self, sight: Sight?, built: Set<Job>) {
  @sight = sight
  @held.retain(chunk => sight is some(new) and steps_between(new.center, chunk) <= new.radius + 1)
  missing = @missing()
  @builds.retain((chunk, _) => missing.has(chunk))
  for chunk in missing {
    if built.has(Job.last(chunk)) { @settle(chunk, :built(label(Job.last(chunk)))) }
  }
}

fn ModelView.settle(edit self, chunk: Chunk, build: BuildResult) {
  if @unbuilt().has(chunk) { @builds[chunk] = build }
}

fn ModelView.show(edit self, limit: Size) -> Update {
  var update = Update {}
  while update.shown.size < limit
      and @missing().first() is some(chunk)
      and @builds.swap_remove(chunk) is some(build) {
    @held.push(chunk)
    update.shown.push(ShownChunk { chunk, build })
    update.completed = @completed()
  }

  update
}

type Trial {
  scheduler: Scheduler,
  ids: List<GameId> = [],
  running: List<Assignment> = [],
  now: MonotonicTime = MonotonicTime.distant_past(),

  // The model.
  calls: Map<(Student, Chunk), Int> = Map(),  // in the order that they got their priorities
  held_back: Set<(Student, Chunk)> = Set(),
  slow: Set<Student> = Set(),
  views: List<ModelView> = [ModelView {}, ModelView {}],
  behind: Set<Student> = Set(),
  leader: Student? = none,
  leader_silence: Duration = 0s,
  answers: List<(Student, Answer)> = [],
  built: Set<Job> = Set(),
  build_order: Deque<Job> = Deque(),
}

fn Trial.new() -> Trial {
  var trial = Trial { scheduler: Scheduler.new(Seed(7), max_pieces) }
  for _ in Student.all { trial.ids.push(trial.scheduler.join()) }
  trial
}

// A cheap piece that says which job made it.
fn label(job: Job) -> Frozen<Piece> {
  Frozen.of(Piece.roads([
    [Point { x: job.chunk.x, y: job.chunk.y }, Point { x: Int(job.stage), y: 0 }],
  ]))
}

fn Trial.take_step(edit self, step: Step) {
  var tx = Tx.for_test()
  match step {
    :get(student, place, priority) => {
      chunk = place.chunk
      @scheduler.request(edit tx, @ids[Int(student)], Call { chunk, priority })
      if @calls_of(student).is_empty() { @slow.swap_remove(student) }
      if @calls.has((student, chunk)) {
        @answers.push((student, Answer { chunk, outcome: :already_open }))
      } else {
        @calls[(student, chunk)] = priority
        if @built.has(Job.last(chunk)) { @give(student, chunk) }
      }
    }
    :reprioritize(student, place, priority) => {
      @scheduler.reprioritize(@ids[Int(student)], Call { chunk: place.chunk, priority })
      call = (student, place.chunk)
      if @calls.get(call) is some(was) and was != priority {
        @calls.retain((other, _) => other != call)
        @calls[call] = priority
      }
    }
    :cancel(student, place) => {
      @scheduler.cancel(edit tx, @ids[Int(student)], place.chunk)
      @close(student, place.chunk, :canceled)
    }
    :view(student, place, radius) => {
      sight = place.map(each => Sight { center: each.chunk, radius })
      edit model = @views[Int(student)]
      model.look(sight, @built)
      update = @scheduler.look(edit tx, @ids[Int(student)], sight)
      expect update == Update { completed: model.completed() }
    }
    :show(student, limit) => {
      has_urgent_call = @calls_of(student).any(call => call.priority >= 0)
      expected = if @behind.has(student) or has_urgent_call {
        Update {}
      } else {
        @views[Int(student)].show(limit)
      }

      expect @scheduler.show(@ids[Int(student)], limit) == expected
    }
    :lead_on(student) => {
      is_taken = @leader is some(leader) and leader != student and @leader_silence < 1m
      expect @scheduler.take_lead(@ids[Int(student)], @now) == not is_taken
      if not is_taken {
        @leader = student
        @leader_silence = 0s
      }
    }
    :wait_half_a_minute => {
      @now += 30s
      @leader_silence += 30s
    }
    :lead_off(student) => {
      @scheduler.give_up_lead(@ids[Int(student)])
      if @leader == student { @leader = none }
    }
    :reconnect(student) => {
      if @leader == student { @leader = none }
      @views[Int(student)] = ModelView {}
      @scheduler.leave(@ids[Int(student)])
      @ids[Int(student)] = @scheduler.join()
      @calls.retain(((owner, _), _) => owner != student)
      @held_back.retain(((owner, _)) => owner != student)
      @behind.swap_remove(student)
    }
    :fall_behind(student) => {
      @scheduler.fall_behind(@ids[Int(student)])
      @behind.add(student)
      @slow.add(student)
    }
    :catch_up(student) => {
      @scheduler.catch_up(edit tx, @ids[Int(student)])
      @behind.swap_remove(student)
    }
    :work(jobs, order) => {
      var rng = random.new(order)
      for _ in 0..jobs { @work(rng.below(max_workers)) }
    }
    :crash_job => {
      assignment = @running.pop() else return
      @scheduler.fail_job(edit tx, assignment)
      if @ids.find(assignment.game) is some(at) {
        call = (Student.all[at], assignment.chunk)
        if not @held_back.has(call) { @close(call.0, call.1, :failed) }
        @views[at].settle(assignment.chunk, :failed)
      }
    }
  }

  @expect_same_answers()
}

fn Trial.close(edit self, student: Student, chunk: Chunk, outcome: Outcome) {
  if not @calls.has((student, chunk)) { return }
  @calls.retain((call, _) => call != (student, chunk))
  @held_back.swap_remove((student, chunk))
  @answers.push((student, Answer { chunk, outcome }))
}

// The most urgent first.
fn Trial.calls_of(self, student: Student) -> List<Call> {
  @calls
    .filter_map(((owner, chunk), priority) => if owner == student {
      Call { chunk, priority }
    } else {
      none
    })
    .sorted_by(call => -call.priority)
}

// Sends a built chunk to its call, or holds it back if something more urgent is still to come.
fn Trial.give(edit self, student: Student, chunk: Chunk) {
  calls = @calls_of(student)
  at = calls.find_where(call => call.chunk == chunk) else return
  priority = calls[at].priority
  if calls[..at].any(earlier => earlier.priority > priority or @slow.has(student))
      or (priority < 0 and not @views[Int(student)].missing().is_empty()) {
    @held_back.add((student, chunk))
  } else {
    @close(student, chunk, :built(label(Job.last(chunk))))
  }
}

fn Trial.expect_same_answers(edit self) {
  for student in Student.all {
    for call in @calls_of(student) {
      if not @held_back.has((student, call.chunk)) { break }
      @give(student, call.chunk)
    }

    expected = @answers.filter(each => each.0 == student).map(each => each.1)
    expect @scheduler.take_answers(@ids[Int(student)]) == expected
  }

  @answers.clear()
  status = @scheduler.status()
  missing = @views.sum(model => model.missing().size)
  expect (status.awaited_chunks, status.pieces)
    == (@calls.size - @held_back.size + missing, @built.size)
}

// Keeps the workers busy, and then has one of them finish.
fn Trial.work(edit self, worker: Size) {
  while @running.size < max_workers and @start_job() {}
  if @running.is_empty() { return }

  var tx = Tx.for_test()
  done = @running.remove(worker % @running.size)
  job = done.job
  @scheduler.finish_job(edit tx, done, label(job))
  @built.add(job)
  @build_order.push_back(job)
  if @built.size > max_pieces {
    @built.swap_remove(@build_order.pop_front() else panic("empty"))
  }

  if job.stage != :tiles { return }
  for student in Student.all {
    if not @held_back.has((student, job.chunk)) { @give(student, job.chunk) }
  }

  for edit model in @views { model.settle(job.chunk, :built(label(job))) }
}

// Each chunk that a student is waiting for, with its rank. A higher one is more urgent.
fn Trial.wants(self, student: Student) -> List<(Chunk, (Int, Int))> {
  var wants = List<(Chunk, (Int, Int))>()
  for (owner, chunk), priority in @calls {
    if owner == student and not @held_back.has((owner, chunk)) {
      wants.push((chunk, (priority, 0)))
    }
  }

  for at, chunk in @views[Int(student)].unbuilt() { wants.push((chunk, (0, -1 - at))) }
  wants
}

fn Trial.start_job(edit self) -> Bool {
  assignment = @scheduler.start_job() else {
    for student in Student.all {
      for (chunk, _) in @wants(student) {
        expect @behind.has(student) or @startable_for(chunk).is_empty()
      }
    }

    return false
  }

  student = Student.all[@ids.find(assignment.game) else panic("its game has left")]
  wants = @wants(student)
  ranks = wants.filter(want => want.0 == assignment.chunk).map(want => want.1)
  rank = ranks.sorted().last() else panic("its game isn't waiting for that chunk")
  expect not @behind.has(student)
  expect @startable_for(assignment.chunk).has(assignment.job)
  expect assignment.inputs == assignment.job.inputs().map(label)
  for (chunk, other) in wants {
    if other > rank { expect @startable_for(chunk).is_empty() }
  }

  @running.push(assignment)
  true
}

// The jobs that a chunk lacks, that nobody is doing, and that lack nothing themselves.
fn Trial.startable_for(self, chunk: Chunk) -> List<Job> {
  lacking = graph.reachable([Job.last(chunk)], job => @missing_inputs(job))
  lacking.keys().filter(job => not @is_running(job) and @missing_inputs(job).is_empty())
}

fn Trial.missing_inputs(self, job: Job) -> List<Job> {
  if @is_running(job) { [] } else { job.inputs().filter(input => not @built.has(input)) }
}

fn Trial.is_running(self, job: Job) -> Bool { @running.any(assignment => assignment.job == job) }

fn expect_every_answer(steps: [Step]) {
  var trial = Trial.new()
  for step in steps { trial.take_step(step) }
  for student in Student.all { trial.take_step(:catch_up(student)) }

  // With so few pieces, a view's chunks share little work, so each is allowed about one turn.
  unbuilt = trial.views.sum(model => model.unbuilt().size)
  for _ in 0..10 + 4 * unbuilt { trial.take_step(:work(255, 0)) }
  for student in Student.all { trial.take_step(:show(student, 255)) }
  expect trial.scheduler.status().awaited_chunks == 0 and trial.calls.is_empty()
}

type Steps = List<Step> where it.size <= 12

test "only needed work starts, the most urgent first, and each call gets one answer" (
  steps: Steps,
) {
  expect_every_answer(steps)
}

test "views get complete even if they push each other's pieces out of memory" {
  expect_every_answer([:get(:ann, :far, 0), :view(:ann, :home, 1), :view(:bob, :nearby, 1)])
}

test "real tiles are the same in any order, even when pieces are dropped and rebuilt" {
  var rng = random.new(each(0..4)), world = World.new(7), tx = Tx.for_test()
  var scheduler = Scheduler.new(Seed(7), max_pieces), running = List<Assignment>(), received = 0
  id = scheduler.join()
  while received < 10 {
    call = Call {
      chunk: Chunk { x: rng.between(-3, 3), y: rng.between(-3, 3) },
      priority: rng.below(3),
    }

    match rng.below(40) {
      0 => scheduler.request(edit tx, id, call)
      1..=5 => scheduler.reprioritize(id, call)
      6..=10 => scheduler.cancel(edit tx, id, call.chunk)
      else => {}
    }

    while running.size < max_workers and scheduler.start_job() is some(next) { running.push(next) }
    if running.is_empty() { continue }
    done = running.remove(rng.below(running.size))
    scheduler.finish_job(edit tx, done, done.build())
    for answer in scheduler.take_answers(id) {
      :built(piece) = answer.outcome else continue
      expect piece == world.piece(Job.last(answer.chunk))
      received += 1
    }
  }

  expect scheduler.status().jobs_started > max_pieces + max_workers
}
