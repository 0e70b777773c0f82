// Runs the built server with games whose chunks cost very different numbers of jobs.
import net
import tasks
import ./crowd { beside_lone_calls, start_class, while_reading }
import ./laptop {
  Laptop, count_jobs, expect_line, expect_shown, nearest_first, read_to_complete, see_all,
}
import ./server { with_server }

// Fewer than `limit` jobs may start during `action`.
fn expect_jobs_under<E>(port: net.Port, limit: Int, action: fn() fails E) {
  var observer = Laptop(port)
  jobs = count_jobs(edit observer, commands: "", _ => action())
  if jobs >= limit { panic("it took {jobs} jobs") }
}

fn a_view_gets_its_share(port: net.Port) {
  var ann = Laptop(port)
  beside_lone_calls(port, leads: false, () => {
    expect_jobs_under(port, 40_000, () => see_all(edit ann, 1000, 0, 16))
  })
}

fn a_class_gets_half_beside_a_leader(port: net.Port) {
  beside_lone_calls(port, leads: true, () => {
    expect_jobs_under(port, 200_000, () => {
      _ = tasks.map_index(30, i => {
        var game = Laptop(port)
        see_all(edit game, 1000 * (i + 1), 0, 4)
      })
    })
  })
}

fn take_six_steps(edit ann: Laptop) {
  for x in -999..=-994 {
    ann.send("view {x} 0 4\n")
    expect_line(edit ann, "viewing {x} 0 4")
    new_edge = nearest_first(x, 0, 4).filter(place => place.0 == x + 4)
    expect_shown(read_to_complete(edit ann, "{x} 0 4"), new_edge)
  }
}

fn a_walk_stays_quick(port: net.Port) {
  var ann = Laptop(port)
  see_all(edit ann, -1000, 0, 4)
  while_reading(start_class(port, 1 + 25, x => "view {x} 0 16\n"), () => {
    expect_jobs_under(port, 40_000, () => take_six_steps(edit ann))
  })
}

fn main() {
  flags: List<Text> = ["--max-pieces", "300000"]
  with_server(a_view_gets_its_share, flags)
  with_server(a_class_gets_half_beside_a_leader, flags)
  with_server(a_walk_stays_quick, flags)
}
