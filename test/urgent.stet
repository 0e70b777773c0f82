// Runs the built server with a slow laptop that wants one thing urgently, and goes on asking for
// less urgent chunks that are in memory.
import error
import net
import tasks
import ./crowd { lone_calls, while_reading }
import ./laptop {
  Laptop, Place, count_in, expect_line, expect_shown, is_show, lead, nearest_first, place_in,
  see_all, square,
}
import ./server { with_server }

const the_square: List<Place> = square(0, 63).map(((x, y)) => (x - 31, y - 31))

fn with_square_in_memory(play: fn(net.Port) fails error.Error) {
  with_server(port => {
    var bob = Laptop(port)
    see_all(edit bob, 0, 0, 31)
    play(port)
  })
}

// A game that asks for the square, and keeps 500 calls open.
type Asker { game: Laptop, priority: Int, asked: Size = 0, answered: List<Place> = [] }

// Returns once it has read slowly for three seconds.
fn Asker.new(take game: Laptop, priority: Int) -> Asker {
  var asker = Asker { game, priority }
  asker.ask_for_more(500)
  for _ in 0..3 * 60 { asker.count_answer(asker.game.read_slowly()) }
  asker
}

fn Asker.ask_for_more(edit self, count: Size) {
  places = the_square[@asked..].first_items(count)
  @game.ask(places, @priority)
  @asked += places.size
}

fn Asker.count_answer(edit self, line: Str) {
  if not line.starts_with("chunk ") { panic("{line.first_bytes(40)} came in place of a chunk") }
  @answered.push(place_in(line))
  @ask_for_more(1)
}

// Reads that many lines that aren't the square's. Fewer than 1,000 of its chunks may come first.
fn Asker.read_others(edit self, count: Size) -> List<Text> {
  var others = List<Text>()
  limit = @answered.size + 1000
  while others.size < count {
    line = @game.read_slowly()
    if line.starts_with("chunk ") and the_square.has(place_in(line)) {
      @count_answer(line)
      if @answered.size == limit { panic("it waited behind 1,000 chunks") }
    } else {
      others.push(line)
    }
  }

  others
}

fn Asker.expect_the_rest(edit self) {
  while @answered.size < the_square.size { @count_answer(@game.read_line()) }
  if @answered.sorted() != the_square.sorted() { panic("a call was answered twice") }
  if count_in(@game.status(), "calls") != 0 { panic("a call is still open") }
}

fn a_call_goes_before_later_calls(port: net.Port, leads: Bool, priority: Int) {
  var game = Laptop(port)
  if leads { lead(edit game) }
  var ann = Asker(game, priority: 0)
  ann.game.send("get -500 -500 {priority}\n")
  if not ann.read_others(1)[0].starts_with("chunk -500 -500 ") { panic("it wasn't answered") }
  ann.expect_the_rest()
}

fn a_view_goes_before_later_calls(port: net.Port, center: Int) {
  var ann = Asker(Laptop(port), priority: -1)
  sight = "{center} {center} 4"
  ann.game.send("view {sight}\n")
  lines = ann.read_others(1 + 81 + 1)
  if lines[0] != "viewing {sight}" or lines[82] != "complete {sight}" { panic("no whole view") }
  expect_shown(lines[1..82], nearest_first(center, center, 4))
  ann.expect_the_rest()
}

fn a_canceled_call_holds_nothing_back(port: net.Port) {
  var ann = Asker(Laptop(port), priority: 0)
  ann.game.send("get -500 -500 99\ncancel -500 -500\n")
  if place_in(ann.read_others(1)[0]) != (-500, -500) { panic("it wasn't answered") }
  ann.expect_the_rest()
}

// Reads the next line that isn't `viewing`. Only chunks take time to read.
fn read_past_repeats(edit game: Laptop) -> Text {
  loop {
    line = game.read_line()
    if line != "viewing 0 0 31" { return line }
  }
}

fn read_view_and_urgent_chunk(edit ann: Laptop) {
  var shown = List<Text>()
  while tasks.sleep(16ms) is :woke {
    if shown.size == 3 * 60 { ann.send("get -500 -500 99\n") }
    if shown.size == 3 * 60 + 1000 { panic("it waited behind 1,000 chunks of the view") }
    line = read_past_repeats(edit ann)
    if line.starts_with("chunk -500 -500 ") { break }
    shown.push(line)
  }

  while shown.size < the_square.size { shown.push(read_past_repeats(edit ann)) }
  expect_shown(shown, nearest_first(0, 0, 31))
  expect_line(edit ann, "complete 0 0 31")
}

fn a_call_goes_before_a_repeated_view(port: net.Port) {
  var ann = Laptop(port), class = List<Laptop>()
  for _ in 0..45 { class.push(Laptop(port)) }
  for at, game in class { game.send(lone_calls(1000 * (at + 1), 1000)) }
  socket = ann.socket.id()
  while_reading(
    class,
    () => tasks.cancel_when(
      () => read_view_and_urgent_chunk(edit ann),
      () => while Net.write(socket, "view 0 0 31\n") is :sent and tasks.sleep(20ms) is :woke {},
    ),
  )
}

// The cases mostly wait, so they run side by side, each on a server of its own.
fn main() {
  _ = tasks.all(
    () => {
      with_square_in_memory(
        port => a_call_goes_before_later_calls(port, leads: false, priority: 99)
      )
      with_square_in_memory(port => a_call_goes_before_later_calls(port, leads: true, priority: 99))
    },
    () => {
      with_square_in_memory(port => a_view_goes_before_later_calls(port, center: -500))
      with_square_in_memory(port => a_view_goes_before_later_calls(port, center: 0))
    },
    () => {
      with_square_in_memory(port => a_call_goes_before_later_calls(port, leads: false, priority: 0))
      with_square_in_memory(a_canceled_call_holds_nothing_back)
    },
    () => with_square_in_memory(a_call_goes_before_a_repeated_view),
  )
}
