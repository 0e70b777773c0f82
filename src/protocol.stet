// The lines that a game and the server send each other. README.md describes them.
import ./game { Answer }
import ./geometry { Chunk, chunk_size }
import ./noise { Seed }

pub const max_line_size = 256

// The world has no edge, but a position has to fit in an Int, along with its surroundings.
pub const max_coordinate = 1_000_000_000_000_000

pub type Command = get(Chunk)

pub fn parse_command(line: [u8]) -> Command? {
  match (try line.utf8()).words().list() {
    ["get", x, y] => :get(try parse_chunk(x, y))
    else => none
  }
}

fn parse_chunk(x: Str, y: Str) -> Chunk? {
  Chunk { x: try parse_coordinate(x), y: try parse_coordinate(y) }
}

fn parse_coordinate(text: Str) -> Int? {
  number = try text.to_int()
  if -max_coordinate <= number <= max_coordinate { number } else { none }
}

pub fn greeting_line(seed: Seed) -> Text { "world seed={u64(seed)} size={chunk_size}\n" }

pub fn answer_line(answer: Answer) -> List<u8> {
  place = "{answer.chunk.x} {answer.chunk.y}"
  match answer.outcome {
    :built(piece) => concat(["chunk {place} ", piece.tiles().cells.map(tile => tile.symbol), "\n"])
    :failed => "failed {place}\n".bytes
    :already_open => "refused {place} already-open\n".bytes
    :too_many_calls => "refused {place} too-many-calls\n".bytes
  }
}

expect parse_command("get -3 4") == :get(Chunk { x: -3, y: 4 })

test "a line that isn't a command is rejected" {
  line = each("", "get", "get 1", "get 1 x", "GET 1 2", "get 1.5 2", "get 0 -1000000000000001")
  expect parse_command(line) is none
}
