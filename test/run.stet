// Runs the built server on real sockets and threads, with a whole class and the largest request.
import exec
import net
import settings
import tasks
import server/listener

const max_open_calls = 4096

type Place = (Int, Int)

fn square(left: Int, side: Int) -> List<Place> {
  List.filled_by(side * side, i => (left + i % side, i / side))
}

fn read_words(edit game: listener.Connection) -> List<Text> {
  game.read_line(2000).utf8_lossy().words().map(word => copy word)
}

fn join(socket: net.Conn) -> listener.Connection {
  var game = listener.wrap_outgoing(socket.id(), 120s)
  if read_words(edit game) != ["world", "seed=1", "size=32"] { panic("no greeting") }
  game
}

// Asks for all the places at once, shuffled but roughly from north to south, and returns their
// tiles.
fn fetch(port: net.Port, places: [Place]) -> Map<Place, Text> {
  socket = net.connect("127.0.0.1", port)
  var game = join(socket), chunks = Map<Place, Text>()
  game.send(places.map(((x, y)) => "get {x} {y} {Random.below(4) - y}\n").join(""))
  for _ in places {
    ["chunk", x, y, tiles] = read_words(edit game) else panic("not a chunk")
    chunks[(x.to_int() else panic("bad x"), y.to_int() else panic("bad y"))] = tiles
  }

  if not places.all(place => chunks.get(place)?.size == 1024) { panic("a chunk is missing") }
  chunks
}

fn status(edit game: listener.Connection) -> List<Text> {
  game.send("status\n")
  read_words(edit game)
}

fn ask_for_a_minute_of_work(edit game: listener.Connection) {
  game.send(List.filled_by(max_open_calls, i => "get {100 * i} 5000\n").join(""))
  if read_words(edit game).first() != "chunk" { panic("not a chunk") }
}

fn walk_away(port: net.Port) {
  socket = net.connect("127.0.0.1", port)
  var game = join(socket)
  ask_for_a_minute_of_work(edit game)
}

// Asks for far more than can be built meanwhile, and hangs up at the first refusal.
fn ask_for_too_much(port: net.Port) {
  socket = net.connect("127.0.0.1", port)
  var game = join(socket)
  game.send(List.filled_by(max_open_calls + 1000, i => "get {i} {100 * i}\n").join(""))
  for received in 0..1000 {
    words = read_words(edit game)
    if words.first() == "chunk" { continue }
    ["refused", x, _, "too-many-calls"] = words else panic("not a refusal")
    if x != "{max_open_calls + received}" { panic("the wrong call was refused") }
    return
  }

  panic("no call was refused")
}

// Returns the status, once it has stopped changing.
fn wait_for_work_to_stop(port: net.Port) -> List<Text> {
  socket = net.connect("127.0.0.1", port)
  var game = join(socket), last = status(edit game)
  for _ in 0..20 {
    _ = tasks.sleep(250ms)
    now = status(edit game)
    if now == last and now[1..4] == ["games=1", "calls=0", "running=0"] { return now }
    last = now
  }

  panic("the work didn't stop")
}

fn main() {
  program = Env.get("PROGRAM") else panic("PROGRAM isn't set")
  port = settings.port("PORT") else panic("PORT isn't set")

  // It keeps so few pieces that the class's chunks have to be built again, in another order.
  command = exec.any_program(program, ["--listen", "127.0.0.1:{port}", "--max-pieces", "10000"])
  :started(server) = exec.start(command, exec.Start { output: :pipe, error: :inherit })
    else panic("the server didn't start")
  if Exec.stream(server, :output)?.next() is none { panic("the server didn't start") }

  world = fetch(port, square(0, max_open_calls.isqrt()))
  walk_away(port)
  ask_for_too_much(port)
  if wait_for_work_to_stop(port).last() != "pieces=10000" { panic("--max-pieces was ignored") }

  for view in tasks.map_index(30, student => fetch(port, square(student, 12))) {
    if not view.all((place, tiles) => world.get(place) == tiles) { panic("the tiles differ") }
  }

  // A shutdown doesn't wait for open calls.
  socket = net.connect("127.0.0.1", port)
  var game = join(socket)
  ask_for_a_minute_of_work(edit game)
  game.send("status\n")  // Its answer shows that all the calls have been read.
  while read_words(edit game).first() == "chunk" {}
  if exec.stop(server, :term, 10s) is not :exited(0) { panic("the server didn't stop cleanly") }

  var last = read_words(edit game)
  while last.first() == "chunk" { last = read_words(edit game) }
  if last != ["bye", "shutting-down"] { panic("the server didn't say goodbye") }
}
