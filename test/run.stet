// Runs the built server on real sockets and threads, with a whole class and the largest request.
import net
import settings
import tasks
import ./laptop { Laptop, Place, square }
import ./server { Server }

const max_open_calls = 4096

// This server is given no seed.
fn join(port: net.Port) -> Laptop { Laptop(port, seed: 1) }

fn is_chunk(line: Str) -> Bool { line.starts_with("chunk ") }

// Asks for all the places at once, shuffled but roughly from north to south, and returns their
// lines.
fn fetch(port: net.Port, places: [Place]) -> Map<Place, Text> {
  var game = join(port)
  game.send(places.map(((x, y)) => "get {x} {y} {Random.below(4) - y}\n").join(""))
  answers = game.read_answers(places.size)
  for place in places {
    ["chunk", _, _, tiles] = answers[place].words().list() else panic("not a chunk")
    if tiles.size != 1024 { panic("a chunk isn't whole") }
  }

  answers
}

fn ask_for_a_minute_of_work(edit game: Laptop) {
  game.ask(List.filled_by(max_open_calls, i => (100 * i, 5000)))
  if not is_chunk(game.read_line()) { panic("not a chunk") }
}

fn walk_away(port: net.Port) {
  var game = join(port)
  ask_for_a_minute_of_work(edit game)
}

// Asks for far more than can be built meanwhile, and hangs up at the first refusal.
fn ask_for_too_much(port: net.Port) {
  var game = join(port)
  game.ask(List.filled_by(max_open_calls + 1000, i => (i, 100 * i)))
  for received in 0..1000 {
    line = game.read_line()
    if is_chunk(line) { continue }
    ["refused", x, _, "too-many-calls"] = line.words().list() else panic("not a refusal")
    if x != "{max_open_calls + received}" { panic("the wrong call was refused") }
    return
  }

  panic("no call was refused")
}

// Returns the status, once it has stopped changing.
fn wait_for_work_to_stop(port: net.Port) -> Text {
  var game = join(port), last = game.status()
  for _ in 0..20 {
    _ = tasks.sleep(250ms)
    now = game.status()
    if now == last and now.starts_with("status games=1 calls=0 running=0 ") { return now }
    last = now
  }

  panic("the work didn't stop")
}

fn a_shutdown_doesnt_wait_for_open_calls(server: Server) {
  var game = join(server.port)
  ask_for_a_minute_of_work(edit game)
  game.send("status\n")  // Its answer shows that all the calls have been read.
  while is_chunk(game.read_line()) {}
  server.stop()

  var last = game.read_line()
  while is_chunk(last) { last = game.read_line() }
  if last != "bye shutting-down" { panic("the server didn't say goodbye") }
}

fn main() {
  port = settings.port("PORT") else panic("PORT isn't set")

  // It keeps so few pieces that the class's chunks have to be built again, in another order.
  server = Server.start(["--listen", "127.0.0.1:{port}", "--max-pieces", "10000"])
  world = fetch(port, square(0, max_open_calls.isqrt()))
  walk_away(port)
  ask_for_too_much(port)
  if not wait_for_work_to_stop(port).ends_with(" pieces=10000") {
    panic("--max-pieces was ignored")
  }

  for view in tasks.map_index(30, student => fetch(port, square(student, 12))) {
    if not view.all((place, line) => world.get(place) == line) { panic("the tiles differ") }
  }

  a_shutdown_doesnt_wait_for_open_calls(server)
}
