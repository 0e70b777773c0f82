// These tests are about which jobs run, so their pieces are stand-ins.

const origin = Chunk { x: 0, y: 0 }
const far_away = Chunk { x: 100, y: 0 }

fn empty_scheduler() -> Scheduler { Scheduler { workshop: Workshop.new() } }

fn Scheduler.ask(edit self, id: GameId, chunk: Chunk) {
  var tx = Tx.for_test()
  @request(edit tx, id, Call { chunk })
}

fn Scheduler.finish(edit self, job: Job) {
  var tx = Tx.for_test()
  @finish_job(edit tx, job, Frozen.of(Piece.lakes(none)))
}

// Runs up to `limit` jobs, one at a time, and returns them.
fn Scheduler.run(edit self, limit: Int = Int.max_value()) -> List<Job> {
  var jobs = List<Job>()
  while jobs.size < limit and @start_job() is some(assignment) {
    @finish(assignment.job)
    jobs.push(assignment.job)
  }

  jobs
}

// The chunks that a game has been sent since it last looked.
fn Scheduler.received(edit self, id: GameId) -> List<Chunk> {
  @take_answers(id).filter(answer => answer.outcome is :built(_)).map(answer => answer.chunk)
}

fn jobs_for(chunk: Chunk) -> List<Job> {
  var scheduler = empty_scheduler()
  scheduler.ask(scheduler.join(), chunk)
  scheduler.run()
}

test "games that want the same chunk share all of its work" {
  var scheduler = empty_scheduler()
  (ann, bob, cat) = (scheduler.join(), scheduler.join(), scheduler.join())
  scheduler.ask(ann, origin)
  scheduler.ask(bob, origin)
  expect scheduler.run() == jobs_for(origin)

  scheduler.ask(cat, origin)
  expect scheduler.run() == []
  for id in [ann, bob, cat] { expect scheduler.received(id) == [origin] }
}

test "a game that leaves takes its work with it" {
  var scheduler = empty_scheduler()
  (ann, bob) = (scheduler.join(), scheduler.join())
  scheduler.ask(ann, far_away)
  scheduler.ask(bob, origin)
  _ = scheduler.run(5)
  scheduler.leave(ann)
  expect scheduler.run() == jobs_for(origin)
}

test "a job that fails ends one call, and is tried again for the others" {
  var scheduler = empty_scheduler(), tx = Tx.for_test()
  (ann, bob) = (scheduler.join(), scheduler.join())
  scheduler.ask(ann, origin)
  scheduler.ask(bob, origin)
  scheduler.fail_job(edit tx, scheduler.start_job() else panic("no job"))
  expect scheduler.run() == jobs_for(origin)
  expect scheduler.take_answers(ann) == [Answer { chunk: origin, outcome: :failed }]
  expect scheduler.received(bob) == [origin]
}
