// These tests run the real main on a simulated network and clock.
import server/scenarios { checkpoint, send_sigterm, write_bytes }

fn with_server(scenario: fn()) {
  scenarios.run(main, settings: ["--listen", "127.0.0.1:8090", "--seed", "7"], scenario)
}

// Sends text on the named connection, which stays open, and returns the lines that arrive.
fn send(game: Str, text: Str) -> List<Text> {
  write_bytes(game, text, 1s).bytes().utf8_lossy().lines().map(line => copy line)
}

fn connect(game: Str) { expect send(game, "") == ["world seed=7 size=32"] }

test "two games get the same tiles" with scenarios {
  with_server(() => {
    connect("ann")
    connect("bob")
    lines = send("ann", "get -1 2\n")
    expect lines[0].strip_prefix("chunk -1 2 ")?.size == 1024
    expect send("bob", "get -1 2\n") == lines
  })
}

test "a bad or overlong line closes the connection" with scenarios {
  line = each("dig 0 0", "get 0 {"0".repeat(300)}")
  with_server(() => {
    connect("ann")
    reply = write_bytes("ann", "{line}\nget 0 0\n", 1s)
    expect reply.bytes() == "bye bad-command\n"
    expect reply.is_closed()
  })
}

test "a shutdown doesn't wait for an idle game" with scenarios {
  with_server(() => {
    connect("ann")
    since = checkpoint()
    send_sigterm()
    expect since.exit_codes() == [0]
    expect checkpoint().at - since.at < 1000
    expect send("ann", "") == ["bye shutting-down"]
  })
}
