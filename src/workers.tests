import sim
import ./game { Call }
import ./geometry { Chunk }

test "a job that panics fails its call, and the worker carries on"
    with Shared = scheduler.new(10_000) {
  sim.allow_panics(1)
  overflowing = Chunk { x: 1 << 62, y: 0 }  // The protocol doesn't let this in.
  id = shared_state.change(Shared, (state, _) => state.join())
  for chunk in [overflowing, Chunk { x: 0, y: 0 }] {
    shared_state.change(Shared, (state, tx) => state.request(edit tx, id, Call { chunk }))
  }

  _ = tasks.within(1s, () => run_one(Seed(7)))
  answers = shared_state.change(Shared, (state, _) => state.take_answers(id))
  expect answers.map(answer => answer.outcome) is [:failed, :built(_)]
}
