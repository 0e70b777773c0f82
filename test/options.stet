// Runs the built server with options at and beyond their limits.
import exec
import ./laptop { Laptop, count_in }
import ./server { Server, command }

fn expect_exit_code(expected: Int, flags: [Text]) {
  code = exec.run(command(flags), timeout: 30s).code()
  if code != expected { panic("{flags} exited with {code}") }
}

fn main() {
  server = Server.start(["--listen", "127.0.0.1:0", "--seed", "18446744073709551615"])
  var ann = Laptop(server.port, seed: 18_446_744_073_709_551_615)
  expect_exit_code(1, ["--listen", "127.0.0.1:{server.port}"])
  if count_in(ann.status(), "games") != 1 { panic("the first server was disturbed") }
  server.stop()

  expect_exit_code(2, ["--listen", "127.0.0.1:0", "--seed", "18446744073709551616"])
  expect_exit_code(2, ["--seed", "7"])
}
