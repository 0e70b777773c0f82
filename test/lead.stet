// Runs the built server with a leader, and a whole class that's loading beside it.
import net
import tasks
import ./crowd { beside_lone_calls, lone_calls, start_class, while_reading }
import ./laptop {
  Laptop, count_in, count_jobs, expect_all_done, expect_chunk, expect_lead_to_be_taken, expect_line,
  expect_shown, lead, nearest_first, read_to_complete, see_all,
}
import ./server { with_server }

fn the_lead_ends_with_its_connection(port: net.Port) {
  var ann = Laptop(port), bob = Laptop(port)
  lead(edit ann)
  expect_lead_to_be_taken(edit bob)
  ann.close()
  for _ in 0..1000 {
    if count_in(bob.status(), "games") == 1 { break }
    _ = tasks.sleep(10ms)
  }

  var cy = Laptop(port)
  lead(edit cy)
}

fn a_leader_that_stops_sending_has_left(port: net.Port) {
  var ann = Laptop(port), bob = Laptop(port), chunks = 0
  lead(edit ann)
  ann.send(lone_calls(1000, 1000))
  Net.shutdown(ann.socket)
  while ann.next_line() is some(line) {
    if not line.starts_with("chunk 1000 ") { panic("{line.first_bytes(40)} isn't a chunk") }
    chunks += 1
  }

  if chunks >= 1000 { panic("all of her calls were answered") }
  _ = tasks.sleep(1s)
  status = bob.status()
  if not status.starts_with("status games=1 calls=0 running=0 ") { panic("{status}") }
  lead(edit bob)
}

fn a_view_goes_ahead(port: net.Port, radius: Size, max_jobs: Int) {
  var ann = Laptop(port)
  while_reading(start_class(port, 1 + 25, x => "view {x} 0 16\n"), () => {
    sight = "-1000 0 {radius}"
    var shown = List<Text>()
    jobs = count_jobs(edit ann, "lead on\nview {sight}\n", game => {
      expect_line(edit game, "leading on")
      expect_line(edit game, "viewing {sight}")
      shown = read_to_complete(edit game, sight)
    })

    if jobs >= max_jobs { panic("the leader's view took {jobs} jobs") }
    expect_shown(shown, nearest_first(-1000, 0, radius))
  })
}

fn a_call_goes_ahead_until_lead_off(port: net.Port) {
  var ann = Laptop(port)
  while_reading(start_class(port, 1, x => lone_calls(x, 100)), () => {
    as_leader = count_jobs(edit ann, "get -500 -500 -7\nlead on\n", game => {
      expect_line(edit game, "leading on")
      expect_chunk(edit game, "-500 -500")
    })

    if as_leader >= 4000 { panic("the leader's call took {as_leader} jobs") }

    in_line = count_jobs(edit ann, "lead off\nget -900 -900\n", game => {
      expect_line(edit game, "leading off")
      expect_chunk(edit game, "-900 -900")
    })

    if in_line <= 8000 { panic("a call took only {in_line} jobs after `lead off`") }
  })
}

fn a_leader_that_is_behind_keeps_the_lead(port: net.Port) {
  var ann = Laptop(port), bob = Laptop(port)
  ann.send("lead on\nview 0 0 31\n")
  status = bob.status_at_rest()
  if count_in(status, "calls") <= 2000 { panic("too few chunks are missing: {status}") }
  expect_lead_to_be_taken(edit bob)

  expect_line(edit ann, "leading on")
  expect_line(edit ann, "viewing 0 0 31")
  expect_shown(read_to_complete(edit ann, "0 0 31"), nearest_first(0, 0, 31))
  expect_all_done(edit ann, 28_950)
}

fn a_greedy_leader_holds_up_nobody(port: net.Port) {
  var bob = Laptop(port)
  beside_lone_calls(port, leads: true, () => {
    see_all(edit bob, 0, 0, 4)
    bob.send("get 500 500 -1\n")
    expect_chunk(edit bob, "500 500")
    status = bob.status()
    if count_in(status, "calls") < 3000 { panic("the leader's calls all went first: {status}") }
  })
}

fn main() {
  flags: List<Text> = ["--max-pieces", "300000"]
  with_server(the_lead_ends_with_its_connection, flags)
  with_server(a_leader_that_stops_sending_has_left, flags)
  with_server(port => a_view_goes_ahead(port, radius: 4, max_jobs: 8000), flags)

  // The largest view takes 28,950 jobs itself, and the class has about 270,000 left.
  with_server(port => a_view_goes_ahead(port, radius: 31, max_jobs: 100_000), flags)
  with_server(a_call_goes_ahead_until_lead_off, flags)
  with_server(a_leader_that_is_behind_keeps_the_lead, flags)
  with_server(a_greedy_leader_holds_up_nobody, flags)
}
