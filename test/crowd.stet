// Other games, which keep the server busy while a script watches one.
import net
import tasks
import ./laptop { Laptop, expect_chunk, lead }

// Runs `action` while the games read all that they're sent.
pub fn while_reading<E>(games: [Laptop], action: fn() fails E) {
  sockets = games.map(game => game.socket.id())
  tasks.cancel_when(action, () => {
    _ = tasks.map(sockets, socket => {
      var input = List<u8>()
      while Net.read(socket, edit input, 64 << 10) is :ok(_) { input.clear() }
    })
  })
}

// Thirty games, which have each sent their commands and then read that many lines.
pub fn start_class(port: net.Port, lines: Size, commands: fn(Int) -> Text) -> List<Laptop> {
  var class = List<Laptop>()
  for _ in 0..30 { class.push(Laptop(port)) }
  for at, game in class { game.send(commands(1000 * (at + 1))) }
  tasks.each(edit class, (_, game) => for _ in 0..lines { _ = game.read_line() })
  class
}

// Calls for chunks that are too far apart to share any work.
pub fn lone_calls(x: Int, count: Size) -> Text {
  List.filled_by(count, i => "get {x} {100 * (i + 1)}\n").join("")
}

// Runs `action` beside a game that has asked for 4,096 far-apart chunks.
pub fn beside_lone_calls<E>(port: net.Port, leads: Bool, action: fn() fails E) {
  var cy = Laptop(port)
  if leads { lead(edit cy) }
  cy.send(lone_calls(-1000, 4096))
  expect_chunk(edit cy, "-1000 100")
  while_reading([take cy], action)
}
