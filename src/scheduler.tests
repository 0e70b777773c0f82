// Which jobs run for calls and views.
import ./rig { Rig, far_away, jobs_for, origin }
import ./view { ShownChunk }

// These let other files of tests reach the scheduler's private parts.
pub fn is_behind(scheduler: Scheduler, id: GameId) -> Bool { scheduler.behind.has(id) }

pub fn game_of(scheduler: Scheduler, id: GameId) -> read Game { scheduler.games.at(id) }

pub fn can_use_a_worker(scheduler: Scheduler, chunk: Chunk) -> Bool {
  var blocked = Set<Job>()
  scheduler.workshop.find_job(Job.last(chunk), edit blocked) is not none
}

pub fn abandon(edit scheduler: Scheduler, job: Job) { scheduler.workshop.abandon(job) }

test "games that want the same chunk share all of its work" {
  var rig = Rig()
  (ann, bob, cat) = (rig.join(), rig.join(), rig.join())
  rig.ask(ann, origin)
  rig.ask(bob, origin)
  expect rig.run() == jobs_for(origin)

  rig.ask(cat, origin)
  expect rig.run() == []
  for id in [ann, bob, cat] { expect rig.received(id) == [origin] }
}

test "a game that leaves takes its work with it" {
  var rig = Rig()
  (ann, bob) = (rig.join(), rig.join())
  rig.ask(ann, far_away)
  rig.ask(bob, origin)
  _ = rig.run(5)
  rig.scheduler.leave(ann)
  expect rig.run() == jobs_for(origin)
}

test "a job that fails ends one call, and is tried again for the others" {
  var rig = Rig()
  (ann, bob) = (rig.join(), rig.join())
  rig.ask(ann, origin)
  rig.ask(bob, origin)
  rig.fail_next_job()
  expect rig.run() == jobs_for(origin)
  expect rig.scheduler.take_answers(ann) == [Answer { chunk: origin, outcome: :failed }]
  expect rig.received(bob) == [origin]
}

test "a new priority redirects the very next job, and loses no work" {
  var rig = Rig()
  ann = rig.join()
  rig.ask(ann, far_away, priority: 1)
  rig.ask(ann, origin, priority: 2)
  expect rig.run(5) == jobs_for(origin)[..5]

  rig.scheduler.reprioritize(ann, Call { chunk: far_away, priority: 3 })
  expect rig.run() == jobs_for(far_away) + jobs_for(origin)[5..]
  expect rig.received(ann) == [far_away, origin]
}

test "shared work goes on until the last call that needs it is canceled" {
  var rig = Rig()
  (ann, bob) = (rig.join(), rig.join())
  rig.ask(ann, origin)
  rig.ask(bob, origin)
  _ = rig.run(5)
  rig.withdraw(ann, origin)
  expect rig.run(5) == jobs_for(origin)[5..10]

  rig.withdraw(bob, origin)
  expect rig.run() == []
  expect rig.scheduler.take_answers(bob) == [Answer { chunk: origin, outcome: :canceled }]
}

test "a job that outlives its call is kept for the next one" {
  var rig = Rig()
  ann = rig.join()
  rig.ask(ann, origin)
  assignment = rig.scheduler.start_job() else panic("no job")
  rig.withdraw(ann, origin)
  rig.finish(assignment)
  rig.ask(ann, origin)
  expect rig.run() == jobs_for(origin)[1..]
}

test "a view ranks below calls of priority 0, and above negative ones" {
  var rig = Rig()
  (ann, urgent) = (rig.join(), Chunk { x: 200, y: 0 })
  rig.ask(ann, far_away, priority: -1)
  rig.stand_at(ann, origin)
  rig.ask(ann, urgent)
  expect rig.run() == jobs_for(urgent) + jobs_for(origin) + jobs_for(far_away)
}

test "a chunk that's wanted both ways is built once, and a cancel leaves the view" {
  var rig = Rig()
  ann = rig.join()
  rig.stand_at(ann, origin)
  rig.ask(ann, origin)
  rig.withdraw(ann, origin)
  rig.ask(ann, origin)
  expect rig.scheduler.status().awaited_chunks == 2
  expect rig.run() == jobs_for(origin)
  expect rig.received(ann) == [origin] and rig.scheduler.status().awaited_chunks == 1
  expect rig.shown(ann) == [origin] and rig.scheduler.status().awaited_chunks == 0
}

test "a view doesn't count towards the limit on calls" {
  var rig = Rig()
  ann = rig.join()
  rig.stand_at(ann, origin, radius: 31)
  for x in 0..4096 { rig.ask(ann, Chunk { x, y: 0 }) }
  expect rig.scheduler.take_answers(ann) == []
    and rig.scheduler.status().awaited_chunks == 3969 + 4096
}

test "a job that fails is shown, and the view goes on" {
  var rig = Rig()
  ann = rig.join()
  rig.stand_at(ann, origin, radius: 1)
  rig.fail_next_job()
  expect rig.scheduler.show(ann, 9)
    == Update { shown: [ShownChunk { chunk: origin, build: :failed }] }
  expect not rig.run().has(Job.last(origin))
  expect rig.scheduler.show(ann, 9).completed == Sight { center: origin, radius: 1 }
}
