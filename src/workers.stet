// Runs the scheduler's jobs on helper threads, so that connections are served in the meantime.
import cores
import shared_state
import tasks
import ./noise { Seed }
import ./scheduler { Assignment, Shared }
import ./stages { Piece }

// Returns when the server shuts down.
pub fn run(seed: Seed) {
  tasks.workers(
    max_tasks: cores.count(),
    () => scheduler.work_may_be_ready.wait_for_item(
      () => shared_state.change(Shared, (state, _) => state.start_job())
    ),
    assignment => work(seed, assignment),
  )
}

fn work(seed: Seed, assignment: Assignment) {
  job = assignment.job
  tasks.isolated(() => {
    piece = cores.compute(() => Frozen.of(stages.build(seed, job, assignment.inputs)))
      else return  // The server is shutting down.
    shared_state.change(Shared, (state, tx) => state.finish_job(edit tx, job, piece))
  }) catch stop {
    Log.line("couldn't build the {job.stage} of chunk {job.chunk.x} {job.chunk.y}: {stop}")
    shared_state.change(Shared, (state, tx) => state.fail_job(edit tx, assignment))
  }
}
