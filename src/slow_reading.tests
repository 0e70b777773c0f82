// Runs real connections on a simulated network, with games that read when they like. The jobs are
// stand-ins that take time, so that commands can arrive while there's work to do.
import net
import shared_state
import tasks
import server/scenarios
import ./game { GameId }
import ./geometry { Chunk }
import ./grid { Grid }
import ./noise { Seed }
import ./scheduler { Assignment, Shared }
import ./stages { Job, Piece }
import ./stand_ins { any_piece, serve_without_workers }
import ./tiles { Tile }
import ./view { Radius, Sight }

with Shared = scheduler.new(Seed(7), 10_000)

const job_time = 1ms

// Does jobs until it's canceled, and adds each to `done`.
fn work(edit done: List<Assignment>) {
  loop {
    :ok(assignment) = scheduler.work_may_be_ready.wait_for_item(
      () => shared_state.change(Shared, (state, _) => state.start_job())
    ) else return

    piece = stand_in(assignment.job)
    shared_state.change(Shared, (state, tx) => state.finish_job(edit tx, assignment, piece))
    done.push(assignment)
    _ = tasks.sleep(job_time)
  }
}

fn stand_in(job: Job) -> Frozen<Piece> {
  if job.stage != :tiles { return any_piece() }
  Frozen.of(Piece.tiles(Grid.filled(job.chunk.area(), Tile.path)))
}

// Runs `action` with a worker beside it, and returns the jobs that were done.
fn jobs_during(action: fn()) -> List<Assignment> {
  var done = List<Assignment>()
  tasks.cancel_when_with(edit done, action, work)
  done
}

// They're too far apart to share any work.
const place_count = 3

type Place = Int where 0 <= it < place_count

fn chunk_at(place: Place) -> Chunk { Chunk { x: 100 * place, y: 0 } }

// Each test begins by building it, so it's sent at once.
const home = chunk_at(0)

// What a game knows of its view, from the lines that it has read.
type Screen {
  unconfirmed: List<Sight?> = [],  // the views that it has sent, and read no `viewing` for
  views_begun: Int = 0,
  sight: Sight? = none,
  held: List<Chunk> = [],
  is_complete: Bool = true,
}

fn Screen.views_sent(self) -> Int { @views_begun + @unconfirmed.size }

// How many views are complete or have been replaced.
fn Screen.views_ended(self) -> Int { @views_begun - Int(not @is_complete) }

fn Screen.nearest_missing(self) -> Chunk? {
  Sight { center, radius } = try @sight
  missing = center.within(radius).filter(chunk => not @held.has(chunk))
  missing.min_by(chunk => ((chunk.x - center.x).pow(2) + chunk.y.pow(2), chunk.y, chunk.x))
}

fn view_words(sight: Sight?) -> Text {
  if sight is some(next) { "{next.center.x} 0 {next.radius}" } else { "off" }
}

fn Screen.read(edit self, line: Str) {
  if line.starts_with("viewing ") {
    sight = @unconfirmed.remove(0)
    expect line == "viewing {view_words(sight)}"
    @views_begun += 1
    @sight = sight
    @held.retain(chunk => sight is some(new) and new.center.within(new.radius + 1).has(chunk))
    @is_complete = sight is none
  } else if @nearest_missing() is some(chunk) {
    expect line.starts_with("show {chunk.x} {chunk.y} +")
    @held.push(chunk)
  } else {
    expect line == "complete {view_words(@sight)}" and not @is_complete
    @is_complete = true
  }
}

// A `get` whose answer hasn't been read. It was sent after that many views.
data OwedCall { chunk: Chunk, priority: Int, views_before: Int }

// A game that checks each line as it reads it.
type Laptop {
  id: GameId,
  socket: net.Conn,
  input: List<u8> = [],
  wanted: Set<Chunk> = Set(),  // what it has asked for, and not canceled since
  owed: List<OwedCall> = [],   // the oldest first
  statuses_owed: Int = 0,
  last_view: Sight? = none,  // the last that it sent
  screen: Screen = Screen {},
}

// Ids count up, so this is the one that the next connection gets.
fn next_id() -> GameId {
  id = shared_state.change(Shared, (state, _) => state.join())
  shared_state.change(Shared, (state, _) => state.leave(id))
  GameId(Int(id) + 1)
}

fn Laptop.new() -> Laptop {
  id = next_id()
  var laptop = Laptop { id, socket: net.connect("127.0.0.1", 8090) catch _ { panic("no server") } }
  expect laptop.read_line(1s) == "world seed=7 size=32"
  laptop
}

fn Laptop.send(self, text: Str) { expect Net.write(@socket, text) is :sent }

fn Laptop.ask(edit self, chunk: Chunk, priority: Int = 0, times: Size = 1) {
  @wanted.add(chunk)
  @owed.grow_by(times, OwedCall { chunk, priority, views_before: @screen.views_sent() })
  @send("get {chunk.x} 0 {priority}\n".repeat(times))
}

fn Laptop.cancel(edit self, chunk: Chunk) {
  @wanted.swap_remove(chunk)
  @send("cancel {chunk.x} 0\n")
}

fn Laptop.look(edit self, center: Chunk?, radius: Radius = 1) {
  @last_view = center.map(chunk => Sight { center: chunk, radius })
  @screen.unconfirmed.push(@last_view)
  @send("view {view_words(@last_view)}\n")
}

fn Laptop.ask_for_status(edit self, times: Size) {
  @statuses_owed += times
  @send("status\n".repeat(times))
}

fn Laptop.wants(self, chunk: Chunk) -> Bool {
  @wanted.has(chunk) or (@last_view is some(sight) and sight.center.within(sight.radius).has(chunk))
}

// Reads until it has `count` lines, or the server has been silent for `patience`.
fn Laptop.read(edit self, count: Int, patience: Duration) {
  for _ in 0..count {
    line = @read_line(patience) else return
    match line.words().list() {
      ["status", ..] if @statuses_owed > 0 => @statuses_owed -= 1
      ["viewing" | "complete", ..] => @screen.read(line)
      ["show", ..] => {
        @expect_view_to_pass_nothing()
        @screen.read(line)
      }
      ["chunk", x, "0", ..] => {
        at = @find_owed(x)
        @expect_call_to_pass_nothing(at)
        _ = @owed.remove(at)
      }
      ["canceled", x, "0"] => _ = @owed.remove(@find_owed(x))
      ["refused", x, "0", "already-open"] => {
        refused = @owed.remove(@find_owed(x))
        expect @owed.any(call => call.chunk == refused.chunk)
      }
      else => panic("not an answer")
    }
  }
}

fn Laptop.find_owed(self, x: Str) -> Size {
  @owed.find_where(call => "{call.chunk.x}" == x) else panic("an answer too many")
}

// A chunk may not pass a more urgent call or view that was sent before its own.
fn Laptop.expect_call_to_pass_nothing(self, at: Size) {
  call = @owed[at]
  expect @owed[..at].filter(earlier => earlier.priority > call.priority) == []
  expect call.priority >= 0 or @screen.views_ended() >= call.views_before
}

fn Laptop.expect_view_to_pass_nothing(self) {
  expect @owed.filter(call => call.priority >= 0 and call.views_before < @screen.views_begun) == []
}

fn Laptop.read_line(edit self, patience: Duration) -> Text? {
  loop {
    if @input.find('\n') is some(end) {
      line = @input[..end].utf8_lossy()
      @input.remove_range(0, end + 1)
      return line
    }

    outcome = tasks.limit_waits(patience, () => Net.read(@socket, edit @input, 1024))
    if outcome is :timed_out { return none }
    expect outcome is :ok(_)
  }
}

// A chunk takes 430 jobs, so this is time enough for all the places.
fn Laptop.expect_every_answer(edit self) {
  _ = jobs_during(() => @read(Int.max_value(), 2000 * job_time))
  expect @owed == [] and @screen.unconfirmed == [] and @screen.is_complete
}

fn with_laptops(play: fn(edit List<Laptop>)) {
  scenarios.run(
    () => serve_without_workers(),
    () => {
      scenarios.wait(1s)  // The scene has just connected, to see whether the server is up.
      var laptops = List.filled_by(2, _ => Laptop())
      laptops[0].ask(home)
      laptops[0].expect_every_answer()
      play(edit laptops)
    },
  )
}

// The simulated connection holds 64 KB, and the answers to either of these are more than that.
const many_gets = 150
const many_statuses = 1300

type Student = Int where 0 <= it < 2

type Steps = Int where 0 <= it <= 3

type Move =
  | ask(Place)
  | cancel(Place)
  | view(Place, steps_east: Steps)
  | view_off
  | ask_for_home_many_times
  | ask_for_status_many_times
  | read(lines: u8)
  | read_all

// Returns the jobs that are done once the move has reached the server.
fn Laptop.play(edit self, move: Move, pause: Duration) -> List<Assignment> {
  var lines = 0
  match move {
    :ask(place) => @ask(chunk_at(place))
    :cancel(place) => @cancel(chunk_at(place))
    :view(place, steps_east) => @look(Chunk { x: chunk_at(place).x + steps_east, y: 0 })
    :view_off => @look(none)
    :ask_for_home_many_times => @ask(home, times: many_gets)
    :ask_for_status_many_times => @ask_for_status(many_statuses)
    :read(count) => lines = count
    :read_all => lines = Int.max_value()
  }

  scenarios.wait(100ms)
  jobs_during(() => {
    @read(lines, 10ms)
    scenarios.wait(pause)
  })
}

// Each move is followed by time for that many jobs.
type Moves = List<(Student, Move, u8)> where it.size <= 8

test "no job is done for a canceled call, and each call is answered once, however games read" (
  moves: Moves,
  first_to_read_on: Student,
) with scenarios {
  with_laptops(laptops => {
    for edit laptop in laptops {
      for place in 1..place_count { laptop.ask(chunk_at(place)) }
    }

    for (student, move, pause) in moves {
      for job in laptops[student].play(move, pause * job_time) {
        expect laptops.any(laptop => laptop.id == job.game and laptop.wants(job.chunk))
      }
    }

    // One gets all its answers while the other still reads nothing.
    laptops[first_to_read_on].expect_every_answer()
    laptops[1 - first_to_read_on].expect_every_answer()
  })
}

// Leaves the server waiting to send, with a call open.
fn Laptop.fall_behind(edit self) {
  @ask(chunk_at(1))
  @ask(home, times: many_gets)
  scenarios.wait(1s)
}

test "the commands that a game sent while it was behind are carried out before its work goes on"
    with scenarios {
  with_laptops(laptops => {
    edit ann = laptops[0]
    ann.fall_behind()
    ann.send("priority 100 0 1\n".repeat(3000))  // This takes the server several reads.
    ann.cancel(chunk_at(1))
    ann.ask(chunk_at(2))
    scenarios.wait(100ms)  // They all arrive before she reads on.
    jobs = jobs_during(() => ann.read(Int.max_value(), 1s))
    expect jobs.map(job => job.chunk) == List.filled(430, chunk_at(2))
    expect ann.owed == []
  })
}

test "a game that catches up is only shown, and only has work done for, the last view that it sent"
    with scenarios {
  with_laptops(laptops => {
    edit ann = laptops[0]
    ann.ask(home, times: many_gets)
    scenarios.wait(1s)
    ann.look(home)
    ann.send("priority 100 0 1\n".repeat(3000))
    ann.look(chunk_at(1))
    ann.look(chunk_at(2))
    ann.read(many_gets, 1s)
    lines = List.filled_by(3, _ => ann.read_line(1s))
    expect lines == ["viewing 0 0 1", "viewing 100 0 1", "viewing 200 0 1"]

    jobs = jobs_during(() => scenarios.wait(1000 * job_time))
    expect jobs.size == 630 and jobs.all(job => ann.wants(job.chunk))
  })
}

test "half a line doesn't hold up the work of a game that has caught up" with scenarios {
  with_laptops(laptops => {
    edit ann = laptops[0]
    ann.fall_behind()
    ann.send("cancel 1")
    ann.expect_every_answer()
  })
}

type Seconds = Int where 0 <= it <= 595

// How long a game reads nothing, and how many lines it then reads.
type Pace = List<(Seconds, u8)> where it.size <= 3

const last_command = "cancel 100 0\n"

type Cut = Int where 0 <= it <= last_command.size

test "a game that never stops reading for ten minutes stays, and loses nothing" (
  pace: Pace,
  cut: Cut,
) with scenarios {
  with_laptops(laptops => {
    edit ann = laptops[0]
    for x in 1..=100 { ann.ask(Chunk { x, y: 0 }) }

    // The server has part of a line when it starts to wait, and the rest arrives during the wait.
    ann.send(last_command[..cut])
    _ = jobs_during(() => scenarios.wait(5000 * job_time))
    ann.send(last_command[cut..])
    for (seconds, lines) in pace {
      scenarios.wait(seconds * 1s)
      ann.read(1 + lines, 100ms)
    }

    ann.expect_every_answer()
  })
}

// These chunks are built first. They're more than the connection holds.
const built_row: List<Chunk> = List.filled_by(70, x => Chunk { x: -x, y: 0 })

type Priority = Int where -2 <= it <= 1

type Wish =
  | ask_for_a_new_chunk(Priority)
  | ask_for_the_built_row(Priority)
  | cancel_the_oldest
  | view_a_new_place
  | view_a_built_place
  | read(lines: u8)

fn Laptop.ask_unless_owed(edit self, chunk: Chunk, priority: Priority) {
  if not @owed.any(call => call.chunk == chunk) { @ask(chunk, priority) }
}

fn Laptop.wish(edit self, step: Size, wish: Wish) {
  new_chunk = Chunk { x: 100 * (step + 1), y: 0 }
  match wish {
    :ask_for_a_new_chunk(priority) => @ask(new_chunk, priority)
    :ask_for_the_built_row(priority) => for chunk in built_row { @ask_unless_owed(chunk, priority) }
    :cancel_the_oldest => if @owed.first() is some(call) { @cancel(call.chunk) }
    :view_a_new_place => @look(new_chunk, radius: 0)
    :view_a_built_place => @look(built_row[2 * step], radius: 0)
    :read(lines) => @read(lines, 10ms)
  }
}

// Each wish is followed by time for that many jobs.
type Wishes = List<(Wish, u8)> where it.size <= 8

test "no chunk is sent while a more urgent one that was asked for earlier is waiting" (
  wishes: Wishes,
) with scenarios {
  with_laptops(laptops => {
    edit ann = laptops[0]
    ann.wish(0, :ask_for_the_built_row(0))
    ann.expect_every_answer()
    for step, (wish, pause) in wishes {
      _ = jobs_during(() => {
        ann.wish(step, wish)
        scenarios.wait(pause * job_time)
      })
    }

    ann.expect_every_answer()
  })
}
