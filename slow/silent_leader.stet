// Runs the built server with a leader that hangs or goes quiet. It takes two minutes.
import net
import tasks
import /test/laptop {
  Laptop, expect_lead_to_be_taken, expect_line, expect_shown, lead, nearest_first, read_to_complete,
}
import /test/server { with_server }

fn a_hung_leader_loses_the_lead(port: net.Port) {
  var ann = Laptop(port), bob = Laptop(port)
  ann.send("lead on\nview 0 0 31\n")
  _ = tasks.sleep(50s)
  expect_lead_to_be_taken(edit bob)
  _ = tasks.sleep(15s)
  lead(edit bob)

  expect_line(edit ann, "leading on")
  expect_line(edit ann, "viewing 0 0 31")
  expect_shown(read_to_complete(edit ann, "0 0 31"), nearest_first(0, 0, 31))
  expect_lead_to_be_taken(edit ann)
  ann.send("lead off\n")
  expect_line(edit ann, "leading off")
  expect_lead_to_be_taken(edit ann)
}

fn a_command_restarts_the_minute(port: net.Port) {
  var ann = Laptop(port), bob = Laptop(port)
  lead(edit ann)
  _ = tasks.sleep(40s)
  _ = ann.status()
  _ = tasks.sleep(40s)
  expect_lead_to_be_taken(edit bob)
  _ = tasks.sleep(30s)
  _ = ann.status()
  expect_lead_to_be_taken(edit bob)
}

fn main() {
  _ = tasks.all(
    () => with_server(a_hung_leader_loses_the_lead),
    () => with_server(a_command_restarts_the_minute),
  )
}
