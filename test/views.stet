// Runs the built server with the largest views, slow laptops and a whole class.
import net
import tasks
import ./laptop {
  Laptop, Place, count_in, expect_all_done, expect_line, expect_shown, is_show, nearest_first,
  place_in, read_to_complete, see_all,
}
import ./server { with_server }

fn calls_rank_around_the_view(port: net.Port) {
  var ann = Laptop(port), shown = List<Text>(), shown_before = Map<Place, Int>()
  ann.send("view 0 0 31\nget 500 500\nget 900 900 -1\nget 31 31\ncancel 0 0\n")
  expect_line(edit ann, "viewing 0 0 31")
  for _ in 0..3969 + 1 + 3 {
    line = ann.read_line()
    if line.starts_with("chunk ") {
      shown_before[place_in(line)] = shown.size
    } else {
      shown.push(line)
    }
  }

  if shown.pop() != "complete 0 0 31" { panic("the view isn't complete") }
  expect_shown(shown, nearest_first(0, 0, 31))
  if shown_before[(500, 500)] >= 1000
      or shown_before[(900, 900)] < 2000
      or not shown_before.has((31, 31)) {
    panic("the calls came at the wrong times: {shown_before}")
  }

  expect_all_done(edit ann, 29_810)
}

fn endless_commands_dont_stop_the_view(port: net.Port) {
  var ann = Laptop(port)
  ann.send("view 0 0 10\n")
  expect_line(edit ann, "viewing 0 0 10")
  socket = ann.socket.id()
  commands = "cancel 0 0\n".repeat(1000)
  tasks.cancel_when(
    () => expect_shown(read_to_complete(edit ann, "0 0 10"), nearest_first(0, 0, 10)),
    () => while Net.write(socket, commands) is :sent {},
  )
}

fn only_the_last_view_is_built(port: net.Port) {
  var ann = Laptop(port), bob = Laptop(port)
  ann.send("view 0 0 31\n")
  status = bob.status_at_rest()
  if count_in(status, "calls") <= 2000 { panic("too few chunks are missing: {status}") }

  ann.send(List.filled_by(50, i => "view {1000 * (i + 1)} 0 4\n").join(""))
  expect_line(edit ann, "viewing 0 0 31")
  var line = ann.read_line()
  while is_show(line) { line = ann.read_line() }
  if line != "viewing 1000 0 4" { panic("{line}") }
  for i in 2..=50 { expect_line(edit ann, "viewing {1000 * i} 0 4") }
  expect_shown(read_to_complete(edit ann, "50000 0 4"), nearest_first(50_000, 0, 4))
  expect_all_done(edit bob, count_in(status, "started") + 1518)
}

fn dropped_pieces_are_still_held(port: net.Port) {
  var ann = Laptop(port), bob = Laptop(port)
  see_all(edit ann, 500, 500, 1)
  see_all(edit bob, 0, 0, 31)
  jobs = count_in(bob.status(), "started")
  ann.send("view 500 500 1\n")
  expect_line(edit ann, "viewing 500 500 1")
  expect_line(edit ann, "complete 500 500 1")
  expect_all_done(edit ann, jobs)
}

fn repeat_until_complete(port: net.Port, x: Int) {
  var game = Laptop(port), sent = 0, lines = List<Text>()
  (socket, sight) = (game.socket.id(), "{x} 0 4")
  tasks.cancel_when_with(
    edit sent,
    () => { lines = read_to_complete(edit game, sight) },
    count => {
      while Net.write(socket, "view {sight}\n") is :sent {
        count += 1
        if tasks.sleep(20ms) is not :woke { return }
      }
    },
  )

  expect_shown(lines.filter(line => line != "viewing {sight}"), nearest_first(x, 0, 4))

  // The lines that crossed the first `complete` have nothing left to show.
  for _ in lines.count(line => line == "viewing {sight}")..sent {
    expect_line(edit game, "viewing {sight}")
    expect_line(edit game, "complete {sight}")
  }

  if not game.status().starts_with("status ") { panic("a line too many") }
}

fn a_class_repeats_its_views(port: net.Port) {
  _ = tasks.map_index(30, i => repeat_until_complete(port, 1000 * (i + 1)))
  var teacher = Laptop(port)
  expect_all_done(edit teacher, 45_540)
}

fn main() {
  with_server(calls_rank_around_the_view)
  with_server(only_the_last_view_is_built)
  with_server(dropped_pieces_are_still_held, ["--max-pieces", "10000"])
  with_server(a_class_repeats_its_views)
  with_server(endless_commands_dont_stop_the_view)
}
