// Runs the built server with a slow laptop that wants one thing urgently, while it's busy reading
// thousands of less urgent chunks.
import error
import net
import tasks
import ./crowd { lone_calls, while_reading }
import ./laptop {
  Laptop, Place, count_in, expect_line, expect_shown, is_show, lead, nearest_first, place_in,
  see_all, square,
}
import ./server { with_server }

// The chunks of `view 0 0 31`, row by row.
const the_square: List<Place> = square(0, 63).map(((x, y)) => (x - 31, y - 31))

fn with_square_in_memory(play: fn(net.Port) fails error.Error) {
  with_server(port => {
    var bob = Laptop(port)
    see_all(edit bob, 0, 0, 31)
    play(port)
  })
}

// The less urgent chunks. A game keeps `open` of the calls open, until it has asked for them all.
type Backlog = calls(List<Place>, priority: Int, open: Size) | view(is_repeated: Bool)

// A game that reads about 60 lines a second.
type SlowGame { laptop: Laptop, backlog: Backlog, received: List<Place> = [] }

// Asks for the backlog, and reads none of its chunks yet.
fn SlowGame.new(take laptop: Laptop, take backlog: Backlog) -> SlowGame {
  var game = SlowGame { laptop, backlog }
  match game.backlog {
    :calls(places, priority, open) => game.laptop.ask(places[..open], priority)
    :view(_) => {
      game.laptop.send("view 0 0 31\n")
      expect_line(edit game.laptop, "viewing 0 0 31")
    }
  }

  game
}

// Reads a line, and returns it unless it's a chunk of the backlog. It skips the replies to a
// repeated view.
fn SlowGame.read(edit self) -> Text? {
  line = @laptop.read_line()
  match @backlog {
    :calls(places, priority, open) => {
      if not (line.starts_with("chunk ") and places.has(place_in(line))) { return line }
      if places.get(open + @received.size) is some(next) { @laptop.ask([next], priority) }
    }
    :view(is_repeated) => {
      if is_repeated and line == "viewing 0 0 31" { return @read() }
      if not is_show(line) { return line }
    }
  }

  @received.push(place_in(line))
  none
}

fn SlowGame.read_slowly(edit self) -> Text? {
  _ = tasks.sleep(16ms)
  @read()
}

// Reads the backlog for three seconds, and then sends `commands`. Returns the next `count` lines
// that aren't the backlog's. Fewer than `limit` of its chunks may come before the last of them.
fn SlowGame.ask_urgently(
  edit self,
  commands: Str,
  count: Size = 1,
  limit: Size = 1000,
) -> List<Text> {
  for _ in 0..3 * 60 { expect_no_other(@read_slowly()) }
  @laptop.send(commands)
  before = @received.size
  var lines = List<Text>()
  while lines.size < count {
    if @read_slowly() is some(line) { lines.push(line) }
    if @received.size - before >= limit { panic("it waited behind {limit} chunks") }
  }

  lines
}

fn expect_no_other(line: Text?) {
  if line is some(other) { panic("{other.first_bytes(40)} came in place of a chunk") }
}

fn SlowGame.expect_urgent_chunk(edit self, priority: Int) {
  lines = @ask_urgently("get -500 -500 {priority}\n")
  if not lines[0].starts_with("chunk -500 -500 ") { panic("it wasn't answered") }
}

// Reads the rest of a backlog that covers the square, at full speed.
fn SlowGame.expect_the_rest(edit self) {
  while @received.size < the_square.size { expect_no_other(@read()) }
  match @backlog {
    :calls(..) => {
      if @received.sorted() != the_square.sorted() { panic("a call was answered twice") }
      if count_in(@laptop.status(), "calls") != 0 { panic("a call is still open") }
    }
    :view(_) => {
      if @received != nearest_first(0, 0, 31) { panic("the wrong chunks were shown") }
      expect_line(edit @laptop, "complete 0 0 31")
    }
  }
}

fn a_call_goes_before_earlier_calls(port: net.Port) {
  var ann = SlowGame(Laptop(port), :calls(square(0, 64), priority: 0, open: 4096))
  ann.expect_urgent_chunk(priority: 99)
}

fn a_call_goes_before_later_calls(port: net.Port, leads: Bool, priority: Int) {
  var laptop = Laptop(port)
  if leads { lead(edit laptop) }
  var ann = SlowGame(laptop, :calls(the_square, priority: 0, open: 500))
  ann.expect_urgent_chunk(priority)
  ann.expect_the_rest()
}

fn a_view_goes_before_later_calls(port: net.Port, center: Int) {
  var ann = SlowGame(Laptop(port), :calls(the_square, priority: -1, open: 500))
  sight = "{center} {center} 4"
  lines = ann.ask_urgently("view {sight}\n", count: 1 + 81 + 1)
  if lines[0] != "viewing {sight}" or lines[82] != "complete {sight}" { panic("no whole view") }
  expect_shown(lines[1..82], nearest_first(center, center, 4))
  ann.expect_the_rest()
}

fn a_canceled_call_holds_nothing_back(port: net.Port) {
  var ann = SlowGame(Laptop(port), :calls(the_square, priority: 0, open: 500))
  lines = ann.ask_urgently("get -500 -500 99\ncancel -500 -500\n")
  if place_in(lines[0]) != (-500, -500) { panic("it wasn't answered") }
  ann.expect_the_rest()
}

fn a_new_view_goes_before_the_old(port: net.Port) {
  var ann = SlowGame(Laptop(port), :view(is_repeated: false))
  if ann.ask_urgently("view 100 0 4\n") != ["viewing 100 0 4"] { panic("the view wasn't replaced") }
  expect_shown([ann.laptop.read_line()], [(100, 0)])
}

// If the view's chunks kept the game behind, no job would start for its calls.
fn calls_go_before_a_view(port: net.Port) {
  var ann = SlowGame(Laptop(port), :view(is_repeated: false))
  lines = ann.ask_urgently(lone_calls(1000, 5), count: 5, limit: 1000 - 5)
  if not lines.all(line => line.starts_with("chunk ")) { panic("they weren't answered") }
}

fn a_call_goes_before_a_repeated_view(port: net.Port) {
  var class = List<Laptop>()
  for _ in 0..45 { class.push(Laptop(port)) }
  for at, game in class { game.send(lone_calls(1000 * (at + 1), 1000)) }
  var ann = SlowGame(Laptop(port), :view(is_repeated: true))
  socket = ann.laptop.socket.id()
  while_reading(
    class,
    () => tasks.cancel_when(
      () => {
        ann.expect_urgent_chunk(priority: 99)
        ann.expect_the_rest()
      },
      () => while tasks.sleep(20ms) is :woke and Net.write(socket, "view 0 0 31\n") is :sent {},
    ),
  )
}

// The cases mostly wait, so they run side by side, on fresh servers.
fn main() {
  _ = tasks.all(
    () => {
      with_square_in_memory(
        port => a_call_goes_before_later_calls(port, leads: false, priority: 99)
      )
      with_square_in_memory(port => a_call_goes_before_later_calls(port, leads: true, priority: 99))
    },
    () => {
      with_square_in_memory(port => a_view_goes_before_later_calls(port, center: -500))
      with_square_in_memory(port => a_view_goes_before_later_calls(port, center: 0))
    },
    () => {
      with_square_in_memory(port => a_call_goes_before_later_calls(port, leads: false, priority: 0))
      with_square_in_memory(a_canceled_call_holds_nothing_back)
    },
    () => {
      with_server(a_call_goes_before_earlier_calls)
      with_square_in_memory(port => {
        _ = tasks.all(
          () => a_new_view_goes_before_the_old(port),
          () => calls_go_before_a_view(port),
        )
      })
    },
    () => with_square_in_memory(a_call_goes_before_a_repeated_view),
  )
}
