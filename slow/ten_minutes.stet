// Runs the built server with games that read slowly or not at all. It takes eleven minutes, since
// only real sockets show in what steps TCP reports a game's reading.
import net
import tasks
import /test/laptop { Laptop, count_in, place_in, square }
import /test/server { with_server }

// Reads a chunk after each `pause` for five minutes, and then the rest at full speed.
fn a_slow_reader_stays(port: net.Port, side: Int, pause: Duration) {
  var ann = Laptop(port), bob = Laptop(port), lines = List<Text>()
  places = square(0, side)
  ann.ask(places)
  began = Clock.monotonic()
  while Clock.monotonic() - began < 5m {
    _ = tasks.sleep(pause)
    lines.push(ann.read_line())
  }

  if count_in(bob.status(), "games") != 2 { panic("a game that was reading was dropped") }
  while lines.size < places.size { lines.push(ann.read_line()) }
  chunks = lines.filter(line => line.starts_with("chunk ")).map(line => place_in(line))
  if chunks.sorted() != places.sorted() { panic("a chunk is missing") }
}

fn a_hung_game_is_dropped(port: net.Port) {
  ann = Laptop(port)
  var bob = Laptop(port)
  ann.ask(square(0, 32))
  _ = tasks.sleep(9m)
  if count_in(bob.status(), "games") != 2 { panic("it was dropped too soon") }
  _ = tasks.sleep(2m)
  if not bob.status().starts_with("status games=1 calls=0 ") { panic("it wasn't dropped") }
  ann.close()
}

fn half_a_line_is_dropped(port: net.Port) {
  ann = Laptop(port)
  var bob = Laptop(port)
  ann.send("get 1")
  _ = tasks.sleep(65s)
  if count_in(bob.status(), "games") != 1 { panic("it wasn't dropped") }
  ann.close()
}

fn main() {
  _ = tasks.all(
    () => with_server(port => a_slow_reader_stays(port, 32, 1s)),
    () => with_server(port => a_slow_reader_stays(port, 64, 500ms)),
    () => with_server(a_hung_game_is_dropped),
    () => with_server(half_a_line_is_dropped),
  )
}
