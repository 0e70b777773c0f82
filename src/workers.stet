// Runs the scheduler's jobs, each worker on a thread of its own. Most jobs take well under a
// millisecond, which is too short for `cores.compute` to move them off the connections' thread.
import cores
import shared_state
import tasks
import ./scheduler { Assignment, Shared }

// They all share one lock, so more than this would gain little.
const max_threads = 16

// Runs until it's canceled. Core 0 is the caller's, and is left free for the connections.
pub fn run() {
  cores.each(min(cores.count() + 1, max_threads), core => if core > 0 { run_one() })
}

fn run_one() {
  while scheduler.work_may_be_ready.wait_for_item(start_job) is :ok(assignment) { work(assignment) }
}

fn start_job() -> Assignment? { shared_state.change(Shared, (state, _) => state.start_job()) }

fn work(assignment: Assignment) {
  job = assignment.job
  tasks.isolated(() => {
    piece = assignment.build()
    shared_state.change(Shared, (state, tx) => state.finish_job(edit tx, assignment, piece))
  }) catch stop {
    Log.line("couldn't build the {job.stage} of chunk {job.chunk.x} {job.chunk.y}: {stop}")
    shared_state.change(Shared, (state, tx) => state.fail_job(edit tx, assignment))
  }
}
