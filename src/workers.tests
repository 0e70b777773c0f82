import sim
import ./game { Call }
import ./geometry { Chunk }
import ./noise { Seed }
import ./scheduler { Scheduler, Status }

test "a job that panics fails its call, and the worker carries on"
    with Shared = scheduler.new(Seed(7), 10_000) {
  sim.allow_panics(1)
  overflowing = Chunk { x: 1 << 62, y: 0 }  // The protocol doesn't let this in.
  id = shared_state.change(Shared, (state, _) => state.join())
  for chunk in [overflowing, Chunk { x: 0, y: 0 }] {
    shared_state.change(Shared, (state, tx) => state.request(edit tx, id, Call { chunk }))
  }

  _ = tasks.within(1s, run_one)
  answers = shared_state.change(Shared, (state, _) => state.take_answers(id))
  expect answers.map(answer => answer.outcome) is [:failed, :built(_)]
}

// Has two games ask for one chunk, and takes all the jobs that can start, so that a worker is idle.
fn take_all_work() -> List<Assignment> {
  for _ in 0..2 {
    shared_state.change(Shared, (state, tx) => {
      state.request(edit tx, state.join(), Call { chunk: Chunk { x: 0, y: 0 } })
    })
  }

  var taken = List<Assignment>()
  while start_job() is some(assignment) { taken.push(assignment) }
  taken
}

// Runs `action` once a worker has gone to sleep, and returns the status a while later.
fn status_after(action: fn()) -> Status {
  tasks.cancel_when(() => {
    _ = tasks.sleep(1s)
    action()
    _ = tasks.sleep(1s)
    shared_state.read(Shared, Scheduler.status)
  }, run_one)
}

test "an idle worker wakes when another finishes what it was waiting for"
    with Shared = scheduler.new(Seed(7), 10_000) {
  taken = take_all_work()
  status = status_after(() => for assignment in taken { work(assignment) })
  expect (status.awaited_chunks, status.jobs_running) == (0, 0)
}

test "an idle worker wakes to try a failed job again for another game"
    with Shared = scheduler.new(Seed(7), 10_000) {
  taken = take_all_work()
  status = status_after(
    () => shared_state.change(Shared, (state, tx) => state.fail_job(edit tx, taken[0]))
  )

  expect (status.awaited_chunks, status.pieces) == (1, 1)
}
