// Runs the built server with a game that's behind with its reading. Only real sockets show how much
// TCP holds before the server has to wait.
import net
import tasks
import ./laptop { Laptop, Place, count_in, square }
import ./server { with_server }

const near: List<Place> = square(0, 32)
const far: List<Place> = List.filled_by(300, i => (1000 * (i + 1), 5000))

fn ask_for_all(port: net.Port) -> Laptop {
  ann = Laptop(port)
  ann.ask(near, priority: 1)
  ann.ask(far)
  ann
}

fn canceled_calls_are_not_built(port: net.Port) {
  var ann = ask_for_all(port)
  _ = tasks.sleep(2s)
  ann.send(far.map(((x, y)) => "cancel {x} {y}\n").join(""))
  _ = tasks.sleep(2s)

  answers = ann.read_answers(near.size + far.size)
  if not near.all(place => answers[place].starts_with("chunk ")) { panic("a chunk is missing") }
  canceled = far.count(((x, y)) => answers[(x, y)] == "canceled {x} {y}")
  if canceled < 280 { panic("only {canceled} calls were canceled") }

  status = ann.status()
  if count_in(status, "calls") != 0 or count_in(status, "started") >= 20_000 { panic("{status}") }
}

// Returns the status, which has to show open calls and no work.
fn expect_pause(edit bob: Laptop) -> Text {
  status = bob.status_at_rest()
  if count_in(status, "calls") < 280 { panic("too few calls are open: {status}") }
  status
}

// `expected` is what a game gets if it keeps up.
fn expect_all_chunks(edit ann: Laptop, expected: Map<Place, Text>) {
  if ann.read_answers(expected.size) != expected { panic("the chunks differ") }
  if count_in(ann.status(), "calls") != 0 { panic("a call is still open") }
}

fn work_pauses_and_goes_on(port: net.Port, expected: Map<Place, Text>) {
  var ann = ask_for_all(port), bob = Laptop(port)
  _ = expect_pause(edit bob)
  expect_all_chunks(edit ann, expected)
}

fn another_games_chunk_answers_a_call(port: net.Port, expected: Map<Place, Text>) {
  var ann = ask_for_all(port), bob = Laptop(port)
  before = expect_pause(edit bob)
  bob.send("get 300000 5000\n")
  if bob.read_line() != expected[(300_000, 5000)] { panic("the chunks differ") }

  after = bob.status()
  changes = ["started", "calls"].map(name => count_in(after, name) - count_in(before, name))
  if changes != [430, -1] { panic("{before} became {after}") }
  expect_all_chunks(edit ann, expected)
}

fn leaving_ends_the_calls(port: net.Port) {
  var bob = Laptop(port)
  ann = ask_for_all(port)
  before = expect_pause(edit bob)
  ann.close()
  _ = tasks.sleep(2s)

  jobs = count_in(before, "started")
  after = bob.status()
  if after != "status games=1 calls=0 running=0 started={jobs} pieces={jobs}" { panic("{after}") }
}

fn endless_commands_dont_stop_the_work(port: net.Port) {
  var ann = Laptop(port)
  ann.ask(near)
  _ = tasks.sleep(2s)
  socket = ann.socket.id()
  commands = "priority 31 31 1\npriority 31 31 2\n".repeat(1000)
  tasks.cancel_when(
    () => { _ = ann.read_answers(near.size) },
    () => while Net.write(socket, commands) is :sent {},
  )
}

// The cases mostly wait, so they run side by side, each on a server of its own.
fn main() {
  var chunks = Map<Place, Text>()
  with_server(port => {
    var ann = ask_for_all(port)
    chunks = ann.read_answers(near.size + far.size)
  })

  expected = chunks
  if not expected.all((_, line) => line.starts_with("chunk ")) { panic("a chunk is missing") }
  _ = tasks.all(
    () => {
      with_server(canceled_calls_are_not_built)
      with_server(leaving_ends_the_calls)
    },
    () => {
      with_server(port => work_pauses_and_goes_on(port, expected))
      with_server(port => another_games_chunk_answers_a_call(port, expected))
    },
    () => with_server(endless_commands_dont_stop_the_work),
  )
}
