// The lines that a game and the server send each other. README.md describes them.
import ./game { Answer, Call, Outcome }
import ./geometry { Chunk, chunk_size, max_coordinate }
import ./noise { Seed }
import ./scheduler { Status }
import ./tiles
import ./view { Radius, ShownChunk, Sight, Update }

pub const max_line_size = 256

pub type Command =
  | get(Call)
  | priority(Call)
  | cancel(Chunk)
  | view(Sight?)
  | lead_on
  | lead_off
  | status

pub fn parse_command(line: [u8]) -> Command? {
  match (try line.utf8()).words().list() {
    ["get", x, y] => :get(Call { chunk: try parse_chunk(x, y) })
    ["get", x, y, priority] => :get(try parse_call(x, y, priority))
    ["priority", x, y, priority] => :priority(try parse_call(x, y, priority))
    ["cancel", x, y] => :cancel(try parse_chunk(x, y))
    ["view", x, y, radius] => :view(try parse_sight(x, y, radius))
    ["view", "off"] => :view(none)
    ["lead", "on"] => :lead_on
    ["lead", "off"] => :lead_off
    ["status"] => :status
    else => none
  }
}

fn parse_call(x: Str, y: Str, priority: Str) -> Call? {
  Call { chunk: try parse_chunk(x, y), priority: try priority.to_int() }
}

fn parse_sight(x: Str, y: Str, radius: Str) -> Sight? {
  Sight { center: try parse_chunk(x, y), radius: try Radius.of(try radius.to_int()) }
}

fn parse_chunk(x: Str, y: Str) -> Chunk? {
  Chunk { x: try parse_coordinate(x), y: try parse_coordinate(y) }
}

fn parse_coordinate(text: Str) -> Int? {
  number = try text.to_int()
  if -max_coordinate <= number <= max_coordinate { number } else { none }
}

pub fn greeting_line(seed: Seed) -> Text { "world seed={u64(seed)} size={chunk_size}\n" }

pub fn answer_line(answer: Answer) -> List<u8> {
  // A chunk's line has its own place, and then a letter for each of its tiles.
  claim if answer.outcome is :built(piece) and piece is :tiles(drawn) {
    result
      == "chunk {answer.chunk.x} {answer.chunk.y} ".bytes + drawn.cells.map(tiles.symbol) + ['\n']
  }

  place = "{answer.chunk.x} {answer.chunk.y}"
  match answer.outcome {
    :built(piece) =>
      concat(["chunk {place} ", piece.finished_tiles().cells.map(tiles.symbol), "\n"])
    :canceled => "canceled {place}\n".bytes
    :failed => "failed {place}\n".bytes
    :already_open => "refused {place} already-open\n".bytes
    :too_many_calls => "refused {place} too-many-calls\n".bytes
  }
}

pub fn viewing_line(sight: Sight?) -> Text {
  if sight is some(next) { "viewing {sight_words(next)}\n" } else { "viewing off\n" }
}

fn sight_words(sight: Sight) -> Text { "{sight.center.x} {sight.center.y} {sight.radius}" }

pub fn update_lines(update: Update) -> List<u8> {
  var lines = update.shown.flat_map(show_line)
  if update.completed is some(sight) { lines.extend("complete {sight_words(sight)}\n") }
  lines
}

fn show_line(shown: ShownChunk) -> List<u8> {
  claim if shown.build is :built(piece) and piece is :tiles(drawn) {
    result == "show {shown.chunk.x} {shown.chunk.y} ".bytes + drawn.cells.map(tiles.symbol) + ['\n']
  }

  place = "{shown.chunk.x} {shown.chunk.y}"
  match shown.build {
    :built(piece) => concat(["show {place} ", piece.finished_tiles().cells.map(tiles.symbol), "\n"])
    :failed => "show {place} failed\n".bytes
  }
}

pub fn lead_on_line(is_leader: Bool) -> Str {
  if is_leader { "leading on\n" } else { "leading taken\n" }
}

pub const lead_off_line = "leading off\n"

pub fn status_line(status: Status) -> Text {
  "status games={status.games} calls={status.awaited_chunks} running={status.jobs_running}"
    + " started={status.jobs_started} pieces={status.pieces}\n"
}

test "each command is read" {
  chunk = Chunk { x: -3, y: 4 }
  expect parse_command("get -3 4") == :get(Call { chunk, priority: 0 })
  expect parse_command("get -3 4 -9") == :get(Call { chunk, priority: -9 })
  expect parse_command("priority -3 4 2") == :priority(Call { chunk, priority: 2 })
  expect parse_command("cancel -3 4") == :cancel(chunk)
  expect parse_command("view -3 4 31") == :view(Sight { center: chunk, radius: 31 })
  expect parse_command("view off") == :view(none)
  expect parse_command("lead on") == :lead_on
  expect parse_command("lead off") == :lead_off
  expect parse_command("status") == :status
}

test "a line that isn't a command is rejected" {
  line = each("", "get", "get 1", "get 1 x", "GET 1 2", "get 1.5 2", "get 0 -1000000000000001")
  expect parse_command(line) is none
}

test "any other form of view is rejected" {
  rest = each("", "on", "off 1", "0 0", "0 0 32", "0 0 -1", "0 0 1 1", "1000000000000001 0 0")
  expect parse_command("view {rest}") is none
}

expect parse_command("get 1000000000000000 -1000000000000000") is not none
expect parse_command("get 1000000000000001 0") is none
expect parse_command("priority 1 2") is none
expect parse_command("get 1 2 9223372036854775808") is none

test "each answer without tiles has its own line" {
  (outcome, line) = each(
    (Outcome.canceled, "canceled -3 4\n"),
    (Outcome.failed, "failed -3 4\n"),
    (Outcome.already_open, "refused -3 4 already-open\n"),
    (Outcome.too_many_calls, "refused -3 4 too-many-calls\n"),
  )

  expect answer_line(Answer { chunk: Chunk { x: -3, y: 4 }, outcome }) == line
}

test "a chunk that failed is shown, and can complete a view" {
  chunk = Chunk { x: -3, y: 4 }
  update = Update {
    shown: [ShownChunk { chunk, build: :failed }],
    completed: Sight { center: chunk, radius: 0 },
  }

  expect update_lines(update) == "show -3 4 failed\ncomplete -3 4 0\n"
}

test "a status names each of its counts" {
  status = Status { games: 1, awaited_chunks: 2, jobs_running: 3, jobs_started: 4, pieces: 5 }
  expect status_line(status) == "status games=1 calls=2 running=3 started=4 pieces=5\n"
}
