// One game that talks to the built server over TCP, for the scripts in test/ and slow/.
import net
import tasks

pub type Place = (Int, Int)

pub fn square(left: Int, side: Int) -> List<Place> {
  List.filled_by(side * side, i => (left + i % side, i / side))
}

// It reads a line at a time, and never ahead, so the server sees how slowly it reads.
pub type Laptop { pub readonly socket: net.Conn, input: List<u8> = [] }

pub fn Laptop.new(port: net.Port, seed: u64 = 7) -> Laptop {
  var laptop = Laptop { socket: net.connect("127.0.0.1", port) }
  if laptop.read_line() != "world seed={seed} size=32" { panic("no greeting") }
  laptop
}

pub fn Laptop.send(self, text: Str) { @socket.add(text) }

pub fn Laptop.close(self) { Net.close(@socket) }

pub fn Laptop.ask(self, places: [Place], priority: Int = 0) {
  @send(places.map(((x, y)) => "get {x} {y} {priority}\n").join(""))
}

pub fn Laptop.read_line(edit self) -> Text { @next_line() else panic("the connection closed") }

// It's none if the server has closed the connection, after a whole line.
pub fn Laptop.next_line(edit self) -> Text? {
  loop {
    if @input.find('\n') is some(end) {
      line = @input[..end].utf8_lossy()
      @input.remove_range(0, end + 1)
      return line
    }

    match tasks.limit_waits(120s, () => Net.read(@socket, edit @input, 1024)) {
      :ok(_) => {}
      :closed if @input.is_empty() => return none
      else => panic("no line came")
    }
  }
}

// Reads that many answers, each for a different place, and returns their lines.
pub fn Laptop.read_answers(edit self, count: Size) -> Map<Place, Text> {
  answers = Map.of(List.filled_by(count, _ => @read_line()), line => (place_in(line), line))
  if answers.size != count { panic("a call was answered twice") }
  answers
}

pub fn place_in(answer: Str) -> Place {
  [_, x, y, ..] = answer.words().list() else panic("not an answer")
  (x.to_int() else panic("bad x"), y.to_int() else panic("bad y"))
}

pub fn Laptop.status(edit self) -> Text {
  @send("status\n")
  @read_line()
}

// Returns the status, once no job is running and it has been the same for a second. That takes
// three seconds, unless the machine is so busy that a game's buffers are still filling.
pub fn Laptop.status_at_rest(edit self) -> Text {
  _ = tasks.sleep(3s)
  for _ in 0..30 {
    status = @status()
    _ = tasks.sleep(1s)
    if @status() == status and count_in(status, "running") == 0 { return status }
  }

  panic("work went on")
}

pub fn count_in(status: Str, name: Str) -> Int {
  count = status.words().filter_map(word => word.strip_prefix("{name}=")).first()
  count?.to_int() else panic("not a status")
}

pub fn nearest_first(x: Int, y: Int, radius: Size) -> List<Place> {
  side = 2 * radius + 1
  List
    .filled_by(side * side, i => (i % side - radius, i / side - radius))
    .sorted_by(((dx, dy)) => (dx * dx + dy * dy, dy, dx))
    .map(((dx, dy)) => (x + dx, y + dy))
}

pub fn expect_line(edit game: Laptop, expected: Str) {
  line = game.read_line()
  if line != expected { panic("{line.first_bytes(40)} came in place of {expected}") }
}

// Returns the lines before the next `complete`, which has to be for `sight`.
pub fn read_to_complete(edit game: Laptop, sight: Str) -> List<Text> {
  var lines = List<Text>()
  loop {
    line = game.read_line()
    if line == "complete {sight}" { return lines }
    if line.starts_with("complete ") { panic("{line}") }
    lines.push(line)
  }
}

pub fn is_show(line: Str) -> Bool {
  line.words().list() is ["show", _, _, tiles] and tiles.size == 1024
}

pub fn expect_shown(lines: [Text], places: [Place]) {
  if not lines.all(line => is_show(line)) { panic("a line isn't a chunk of the view") }
  if lines.map(line => place_in(line)) != places { panic("the wrong chunks were shown") }
}

pub fn see_all(edit game: Laptop, x: Int, y: Int, radius: Size) {
  game.send("view {x} {y} {radius}\n")
  expect_line(edit game, "viewing {x} {y} {radius}")
  expect_shown(read_to_complete(edit game, "{x} {y} {radius}"), nearest_first(x, y, radius))
}

pub fn expect_all_done(edit game: Laptop, jobs: Int) {
  status = game.status()
  if count_in(status, "calls") != 0 or count_in(status, "started") != jobs { panic("{status}") }
}

pub fn lead(edit game: Laptop) {
  game.send("lead on\n")
  expect_line(edit game, "leading on")
}

pub fn expect_lead_to_be_taken(edit game: Laptop) {
  game.send("lead on\n")
  expect_line(edit game, "leading taken")
}

// How many jobs the whole server starts from when it reads `commands` until `action` has ended.
pub fn count_jobs<E>(edit game: Laptop, commands: Str, action: fn(edit Laptop) fails E) -> Int {
  game.send("status\n{commands}")
  before = count_in(game.read_line(), "started")
  action(edit game)
  count_in(game.status(), "started") - before
}

pub fn expect_chunk(edit game: Laptop, place: Str) {
  if not game.read_line().starts_with("chunk {place} ") { panic("chunk {place} didn't come") }
}
