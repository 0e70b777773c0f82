// A short check of the built server, on real sockets.
import exec
import net
import settings
import server/listener

fn main() {
  program = Env.get("PROGRAM") else panic("PROGRAM isn't set")
  port = settings.port("PORT") else panic("PORT isn't set")
  command = exec.any_program(program, ["--listen", "127.0.0.1:{port}"])
  :started(server) = exec.start(command, exec.Start { output: :pipe, error: :inherit })
    else panic("the server didn't start")
  if Exec.stream(server, :output)?.next() is none { panic("the server didn't start") }

  socket = net.connect("127.0.0.1", port)
  var game = listener.wrap_outgoing(socket.id(), 60s)
  if game.read_line(2000) != "world seed=1 size=32" { panic("no greeting") }
  game.send("get 0 0\n")
  if not game.read_line(2000).starts_with("chunk 0 0 ") { panic("no chunk") }

  if exec.stop(server, :term, 10s) is not :exited(0) { panic("the server didn't stop cleanly") }
}
