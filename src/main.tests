// These tests run the real main on a simulated network and clock.
import tasks
import server/scenarios { checkpoint, day, run_command, send_sigterm, wait, write_bytes }
import ./geometry { Chunk }
import ./reference { World }
import ./stand_ins { serve_without_workers }

fn with_server(scenario: fn()) {
  scenarios.run(main, settings: ["--listen", "127.0.0.1:8090", "--seed", "7"], scenario)
}

// Sends text on the named connection, which stays open, and returns the lines that arrive.
fn send(game: Str, text: Str) -> List<Text> {
  write_bytes(game, text, 1s).bytes().utf8_lossy().lines().map(line => copy line)
}

fn connect(game: Str) { expect send(game, "") == ["world seed=7 size=32"] }

// The line that a game should get for a chunk.
fn World.line(edit self, x: Int, y: Int) -> Text { "chunk {x} {y} {@symbols(Chunk { x, y })}" }

// The lines that a game should get for `view SIGHT`, if it's missing those places.
fn World.view_lines(edit self, sight: Str, missing: [(Int, Int)]) -> List<Text> {
  shown = missing.map(((x, y)) => "show {x} {y} {@symbols(Chunk { x, y })}")
  ["viewing {sight}"] + shown + ["complete {sight}"]
}

const first_nine: List<(Int, Int)> = [
  (0, 0),
  (0, -1),
  (-1, 0),
  (1, 0),
  (0, 1),
  (-1, -1),
  (1, -1),
  (-1, 1),
  (1, 1),
]

fn count_in(status: Str, name: Str) -> Int {
  count = status.words().filter_map(word => word.strip_prefix("{name}=")).first()
  count?.to_int() else panic("not a status")
}

fn jobs_started(status: Str) -> Int { count_in(status, "started") }

fn game_count(asker: Str) -> Int {
  [status] = send(asker, "status\n") else panic("no status")
  count_in(status, "games")
}

// Some jobs start while a call is open, but not even all of the 169 pieces of land that it needs.
// Returns how many did.
fn expect_work_has_stopped(game: Str) -> Int {
  wait(5s)
  [status] = send(game, "status\n") else panic("no status")
  started = jobs_started(status)
  expect status == "status games=1 calls=0 running=0 started={started} pieces={started}"
  expect started < 169
  started
}

test "a game may have many calls open, and gets each chunk's tiles" with scenarios {
  var world = World.new(7)
  expected = [world.line(-1, 2), world.line(0, 2), world.line(1, 3)]
  with_server(() => {
    connect("ann")
    expect send("ann", "get -1 2\nget 0 2\nget 1 3\n").sorted() == expected
    expect send("ann", "get 0 2\n") == [expected[1]]
  })
}

test "games that ask at once get the same tiles, however the tasks interleave" with scenarios {
  var world = World.new(7)
  expected = [world.line(0, 0), world.line(1, 0)]
  requests = ["get 0 0\nget 1 0\n", "get 1 0\nget 0 0\n", "get 0 0\nget 1 0\n"]
  with_server(() => {
    for i in 0..3 { connect("game-{i}") }
    replies = simulate(only: [], () => tasks.map_index(3, i => send("game-{i}", requests[i])))
    for lines in replies { expect lines.sorted() == expected }
  })
}

test "the most urgent chunk comes first" with scenarios {
  var world = World.new(7)
  expected = [world.line(100, 0), world.line(50, 0), world.line(0, 0)]
  with_server(() => {
    connect("ann")
    expect send("ann", "get 0 0 1\nget 50 0 2\nget 100 0\npriority 100 0 3\n") == expected
  })
}

test "a canceled call is answered once, and no job starts after that" with scenarios {
  with_server(() => {
    connect("ann")
    lines = send("ann", "get 0 0\nget 0 0\ncancel 0 0\nstatus\ncancel 0 0\npriority 0 0 1\n")
    expect lines.size == 3 and lines[..2] == ["refused 0 0 already-open", "canceled 0 0"]
    expect expect_work_has_stopped("ann") == jobs_started(lines[2])
  })
}

test "a game that's disconnected leaves no calls behind" with scenarios {
  with_server(() => {
    connect("ann")
    connect("bob")
    expect send("ann", "get 0 0\nget 9 9\nquit\n") == ["bye bad-command"]
    _ = expect_work_has_stopped("bob")
  })
}

test "a game that stops reading holds up nobody, and loses nothing" with scenarios {
  var world = World.new(7)
  expected = [world.line(0, 0), world.line(1, 0)]
  with_server(() => {
    connect("ann")
    connect("bob")

    expect send("ann", "get 0 0\n") == [expected[0]]

    // These answers are more than the connection can hold.
    expect write_bytes("ann", "get 0 0\n".repeat(200), 0s).bytes().is_empty()
    wait(10s)
    expect send("bob", "get 1 0\n") == [expected[1]]
    expect send("ann", "") == List.filled(200, expected[0])
  })
}

test "one game's cancel leaves another's call for the same chunk" with scenarios {
  var world = World.new(7)
  expected = world.line(0, 0)
  requests = ["get 0 0\ncancel 0 0\n", "get 0 0\n", "cancel 0 0\n"]
  with_server(() => {
    for i in 0..3 { connect("game-{i}") }
    replies = simulate(only: [], () => tasks.map_index(3, i => send("game-{i}", requests[i])))
    expect replies[0] == ["canceled 0 0"] or replies[0] == [expected]  // They may cross.
    expect replies[1] == [expected] and replies[2] == []
  })
}

// Most of these runs build no chunk, so more orders are tried. In some, a connection is held up
// until its chunk is finished.
test "games that ask, cancel and leave at once leave no calls behind" with scenarios {
  requests = ["get 0 0\ncancel 0 0\n", "get 0 0 1\nquit\n", "get 1 0\nquit\n"]
  with_server(() => {
    for i in 0..3 { connect("game-{i}") }
    replies = simulate(only: [], () => tasks.map_index(3, i => send("game-{i}", requests[i])))
    expect replies[0] is [answer] and (answer == "canceled 0 0" or answer.starts_with("chunk 0 0 "))
    expect replies[1..].all(lines => lines.last() == "bye bad-command")

    [status] = send("game-0", "status\n") else panic("no status")
    started = jobs_started(status)
    expect status == "status games=1 calls=0 running=0 started={started} pieces={started}"
  })
}

test "a view is shown what it's missing, nearest first, as its student walks" with scenarios {
  var world = World.new(7)
  with_server(() => {
    connect("ann")
    connect("bob")
    expect send("ann", "view 0 0 1\n") == world.view_lines("0 0 1", first_nine)
    expect send("ann", "status\n") == ["status games=2 calls=0 running=0 started=630 pieces=630"]
    for (x, y) in first_nine { expect send("bob", "get {x} {y}\n") == [world.line(x, y)] }

    expect send("ann", "view 1 0 1\n") == world.view_lines("1 0 1", [(2, 0), (2, -1), (2, 1)])
    expect send("ann", "view 0 0 1\n") == world.view_lines("0 0 1", [])
    expect send("ann", "view 2 0 1\n") == world.view_lines("2 0 1", [(3, 0), (3, -1), (3, 1)])
    expect send("ann", "view 0 0 1\n") == world.view_lines("0 0 1", [(-1, 0), (-1, -1), (-1, 1)])
    expect send("ann", "view 0 0 0\n") == world.view_lines("0 0 0", [])
    expect send("ann", "view 0 0 1\n") == world.view_lines("0 0 1", [])
    expect send("ann", "view off\n") == ["viewing off"]
    expect send("ann", "view 0 0 1\n") == world.view_lines("0 0 1", first_nine)
    expect send("ann", "status\n") == ["status games=2 calls=0 running=0 started=742 pieces=742"]
  })
}

test "a view at the furthest corner has four chunks, and no view can be turned off" with scenarios {
  var world = World.new(7)
  far = 1_000_000_000_000_000
  corner = [(far, -far), (far - 1, -far), (far, 1 - far), (far - 1, 1 - far)]
  with_server(() => {
    connect("ann")
    expect send("ann", "view off\n") == ["viewing off"]
    expect send("ann", "view {far} {-far} 1\n") == world.view_lines("{far} {-far} 1", corner)
  })
}

test "an answer to `get` isn't held, and each view that has all its chunks is complete"
    with scenarios {
  var world = World.new(7)
  with_server(() => {
    connect("ann")
    expect send("ann", "get 0 0\n") == [world.line(0, 0)]
    expect send("ann", "view 0 0 0\n") == world.view_lines("0 0 0", [(0, 0)])

    again = world.view_lines("0 0 0", [])
    expect send("ann", "view 0 0 0\nview 0 0 0\n") == again + again
  })
}

test "a new view doesn't wait behind the old one's chunks, even if they're in memory"
    with scenarios {
  var world = World.new(7)
  with_server(() => {
    connect("ann")
    expect send("ann", "view 0 0 1\n").size == 11
    expect send("ann", "cancel 0 0\nview off\n") == ["viewing off"]
    wait(1s)  // No time that passes with nothing to show counts as giving way.

    lines = send("ann", "view 0 0 1\ncancel 0 0\nview 1 1 0\n")
    expect lines == ["viewing 0 0 1"] + world.view_lines("1 1 0", [(1, 1)])
  })
}

test "chunks in memory give way to an urgent call, and not to a negative one" with scenarios {
  var world = World.new(7)
  with_server(() => {
    connect("ann")
    expect send("ann", "get 0 0\n").size == 1

    view = world.view_lines("0 0 0", [(0, 0)])
    expect send("ann", "view 0 0 0\nget 50 0\n") == view[..1] + [world.line(50, 0)] + view[1..]
    expect send("ann", "view off\nview 0 0 0\nget 90 0 -1\n")
      == ["viewing off"] + view + [world.line(90, 0)]
  })
}

// Ann has read chunk 0 0, so it's in memory. She sends `commands` in one write, and has to get just
// `expected`. Returns how many jobs have started by then.
fn expect_beside_built_chunk(commands: [Str], expected: [Text]) -> Int {
  connect("ann")
  expect send("ann", "get 0 0\n").size == 1
  expect send("ann", "{commands.join("\n")}\n") == expected

  [status] = send("ann", "status\n") else panic("no status")
  expect count_in(status, "calls") == 0
  jobs_started(status)
}

test "a call that's held back refuses a second, and can be canceled" with scenarios {
  var world = World.new(7)
  expected: List<Text> = ["refused 0 0 already-open", "canceled 0 0", world.line(500, 500)]
  with_server(() => {
    commands = ["get 500 500 5", "get 0 0", "get 0 0", "cancel 0 0"]
    expect expect_beside_built_chunk(commands, expected) == 860
  })
}

test "a call that's held back is answered once the one above it is lowered" with scenarios {
  var world = World.new(7)
  expected = [world.line(0, 0), world.line(500, 500)]
  with_server(() => {
    commands = ["get 500 500 5", "get 0 0", "priority 500 500 -1"]
    expect expect_beside_built_chunk(commands, expected) == 860
  })
}

test "a negative call that's held back for a view is answered once that's off" with scenarios {
  var world = World.new(7)
  expected: List<Text> = ["viewing 900 900 4", "viewing off", world.line(0, 0)]
  with_server(() => {
    _ = expect_beside_built_chunk(["view 900 900 4", "get 0 0 -1", "view off"], expected)
  })
}

test "a view that's held back for a call is shown once that's canceled" with scenarios {
  var world = World.new(7)
  view = world.view_lines("0 0 0", [(0, 0)])
  with_server(() => {
    commands = ["get 500 500", "view 0 0 0", "cancel 500 500"]
    _ = expect_beside_built_chunk(commands, view[..1] + ["canceled 500 500"] + view[1..])
  })
}

test "games that view and ask at once share the work, however the tasks interleave" with scenarios {
  var world = World.new(7)
  expected = world.view_lines("0 0 1", first_nine)
  requests = ["view 0 0 1\n", "view 0 0 1\ncancel 0 0\n", "get 1 1\n"]
  with_server(() => {
    for i in 0..3 { connect("game-{i}") }
    replies = simulate(only: [], () => tasks.map_index(3, i => send("game-{i}", requests[i])))

    // `send` returns at the first pause, which may come straight after `viewing`.
    wait(10s)
    lines = List.filled_by(3, i => replies[i] + send("game-{i}", ""))
    expect lines == [expected, expected, [world.line(1, 1)]]
    expect jobs_started(send("game-0", "status\n")[0]) == 630
  })
}

test "the work for a view stops when it's turned off, or its connection ends" with scenarios {
  with_server(() => {
    connect("ann")
    connect("bob")
    expect send("ann", "view 0 0 31\nview off\n") == ["viewing 0 0 31", "viewing off"]
    expect send("bob", "view 0 0 31\nquit\n") == ["viewing 0 0 31", "bye bad-command"]
    _ = expect_work_has_stopped("ann")
  })
}

test "a bad or overlong line closes the connection" with scenarios {
  line = each(
    "dig 0 0",
    "get 0 {"0".repeat(300)}",
    "view 0 0 32",
    "view 0 0 -1",
    "view 0 0",
    "view 1000000000000001 0 0",
    "lead",
    "lead ON",
    "lead 1",
    "lead on 1",
    "lead off 1",
  )

  with_server(() => {
    connect("ann")
    reply = write_bytes("ann", "{line}\nget 0 0\n", 1s)
    expect reply.bytes() == "bye bad-command\n"
    expect reply.is_closed()
  })
}

test "a command may have signs, zeros, odd spacing and CR LF, but it has to be text"
    with scenarios {
  var world = World.new(7)
  expected = world.line(1, 0)
  with_server(() => {
    connect("ann")
    for line in ["get 1 0\n", "get +1 -0\r\n", "  get\t01  0 \n"] {
      expect send("ann", line) == [expected]
    }

    reply = write_bytes("ann", [255, '\n'], 1s)
    expect reply.bytes() == "bye bad-command\n" and reply.is_closed()
  })
}

test "a line may have 256 bytes, and no more" with scenarios {
  with_server(() => {
    connect("ann")
    expect send("ann", "{"cancel 0 0".pad_end(256)}\n") == []
    expect send("ann", "{"cancel 0 0".pad_end(257)}\n") == ["bye bad-command"]
  })
}

test "a student who stands still stays connected" with scenarios {
  with_server(() => {
    connect("ann")
    connect("bob")  // He has never sent anything.
    expect game_count("ann") == 2
    wait(30 * day)
    expect game_count("ann") == 2 and game_count("bob") == 2
  })
}

test "a game is dropped after a minute partway through a line" with scenarios {
  text = each("get 1", "get 1 0\nget 1")
  with_server(() => {
    connect("ann")
    connect("bob")
    expect send("ann", "get 0 0\n").size == 1
    _ = write_bytes("ann", text, 0s)
    wait(55s)
    expect game_count("bob") == 2
    wait(10s)
    expect game_count("bob") == 1
  })
}

test "a game is dropped after ten minutes of not reading" with scenarios {
  with_server(() => {
    connect("ann")
    connect("bob")
    expect send("ann", "get 0 0\n").size == 1
    _ = write_bytes("ann", "get 0 0\n".repeat(200), 0s)
    wait(9m + 55s)
    expect game_count("bob") == 2
    wait(10s)
    expect game_count("bob") == 1
  })
}

test "a shutdown doesn't wait for an idle game" with scenarios {
  with_server(() => {
    connect("ann")
    since = checkpoint()
    send_sigterm()
    expect since.exit_codes() == [0]
    expect checkpoint().at - since.at < 1000
    expect send("ann", "") == ["bye shutting-down"]
  })
}

// The real limit depends on the machine's memory.
fn serve_one_game() -> u8 {
  with Shared = scheduler.new(Seed(7), 10_000) {
    serve_without_workers(listener.Options { ..talk.options, max_connections: 1 })
  }
}

test "a full server turns a newcomer away, and keeps a game that has said nothing" with scenarios {
  scenarios.run(serve_one_game, () => {
    connect("ann")
    wait(60s)
    expect send("bob", "") == ["bye full"]
    expect game_count("ann") == 1
  })
}

test "too few pieces to finish a turn are refused" with scenarios {
  scenarios.run(main, autostart: false, () => {
    expect run_command("--listen 127.0.0.1:8090 --max-pieces 9999").exit_code == 2
  })
}

test "one game leads at a time, and only it can give up the lead" with scenarios {
  with_server(() => {
    for game in ["ann", "bob", "cy"] { connect(game) }
    expect send("ann", "lead on\nlead on\n") == ["leading on", "leading on"]
    expect send("bob", "lead on\nlead off\nlead on\n")
      == ["leading taken", "leading off", "leading taken"]
    expect send("ann", "lead off\n") == ["leading off"]
    expect send("cy", "lead on\n") == ["leading on"]
  })
}

test "of the games that ask for the lead at once, just one gets it" with scenarios {
  with_server(() => {
    for i in 0..3 { connect("game-{i}") }
    replies = simulate(only: [], () => tasks.map_index(3, i => send("game-{i}", "lead on\n")))
    expect replies.sorted() == [["leading on"], ["leading taken"], ["leading taken"]]
  })
}

test "the lead ends with its connection, and passes to nobody" with scenarios {
  with_server(() => {
    connect("ann")
    connect("bob")
    expect send("ann", "lead on\n") == ["leading on"]
    expect send("bob", "lead on\n") == ["leading taken"]
    expect send("ann", "quit\n") == ["bye bad-command"]
    expect game_count("bob") == 1

    connect("cy")
    expect send("cy", "lead on\n") == ["leading on"]
  })
}

test "taking and giving up the lead leave a game's view and calls as they were" with scenarios {
  var world = World.new(7)
  with_server(() => {
    connect("ann")
    expect send("ann", "lead on\nview 0 0 1\n")
      == ["leading on"] + world.view_lines("0 0 1", first_nine)
    expect send("ann", "lead off\nview 0 0 1\n") == ["leading off"] + world.view_lines("0 0 1", [])
    expect send("ann", "status\n") == ["status games=1 calls=0 running=0 started=630 pieces=630"]
    expect send("ann", "get 50 0\nlead on\nlead off\n")
      == ["leading on", "leading off", world.line(50, 0)]
  })
}

test "a leader that hangs loses the lead after a minute, and nothing else" with scenarios {
  var world = World.new(7)
  with_server(() => {
    connect("ann")
    connect("bob")
    expect send("bob", "get 0 0\n").size == 1

    // Her commands from here on wait, since the answers are more than the connection can hold.
    _ = write_bytes("ann", "lead on\n{"get 0 0\n".repeat(200)}view 0 0 1\n", 0s)
    wait(50s)
    expect send("bob", "lead on\n") == ["leading taken"]
    wait(15s)
    expect send("bob", "lead on\n") == ["leading on"]

    expect send("ann", "")
      == ["leading on"] + List.filled(200, world.line(0, 0)) + world.view_lines("0 0 1", first_nine)
    expect send("ann", "lead on\nlead off\nlead on\n")
      == ["leading taken", "leading off", "leading taken"]
  })
}

test "any command restarts the leader's minute, even after it has run out" with scenarios {
  with_server(() => {
    connect("ann")
    connect("bob")
    expect send("ann", "lead on\n") == ["leading on"]
    wait(40s)
    expect game_count("ann") == 2
    wait(40s)
    expect send("bob", "lead on\n") == ["leading taken"]
    wait(30s)
    expect game_count("ann") == 2
    expect send("bob", "lead on\n") == ["leading taken"]
  })
}

type Student = ann | bob | cy

table Line | text: Str {
  lead_on  | "lead on\n"
  lead_off | "lead off\n"
  get      | "get 0 0 -1\ncancel 0 0\n"
  priority | "priority 0 0 1\n"
  cancel   | "cancel 0 0\n"
  view     | "view off\n"
  status   | "status\n"
}

// Each follows a pause of so many times 21 seconds, so three are just over a minute.
type Pause = Int where 0 <= it <= 3
type Lesson = List<(Pause, Student, Line)> where it.size <= 6

test "a game gets the lead just if no other has it and has been heard from within a minute" (
  lesson: Lesson,
) with scenarios {
  with_server(() => {
    for student in Student.all { connect(student.name) }
    expect send("ann", "lead on\n") == ["leading on"]

    var leader: Student? = Student.ann, silence = 0
    for (pause, student, line) in lesson + [(1, :bob, :lead_on)] {
      wait(pause * 21s)
      silence += pause
      reply = send(student.name, line.text)
      if line is :lead_on {
        if leader is none or silence >= 3 { leader = student }
        expect reply == [if leader == student { "leading on" } else { "leading taken" }]
      }

      if leader == student { silence = 0 }
      if leader == student and line is :lead_off { leader = none }
    }
  })
}
