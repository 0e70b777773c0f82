// Starts and stops the built server, for the scripts in test/ and slow/.
import error
import exec
import net

pub fn command(flags: [Text]) -> exec.Command {
  exec.any_program(Env.get("PROGRAM") else panic("PROGRAM isn't set"), flags)
}

pub type Server { process: exec.Child, pub readonly port: net.Port }

// Returns once it's listening.
pub fn Server.start(flags: [Text]) -> Server {
  :started(process) = exec.start(command(flags), exec.Start { output: :pipe, error: :inherit })
    else panic("the server didn't start")
  listening = Exec.stream(process, :output)?.next() else panic("the server didn't start")
  number = listening.trim().cut_last(':').1?.to_int() else panic("the server named no port")
  Server { process, port: net.Port.of(number) else panic("no such port") }
}

pub fn Server.stop(self) {
  if exec.stop(@process, :term, 10s) is not :exited(0) { panic("the server didn't stop cleanly") }
}

// Runs `play` against a fresh server with seed 7.
pub fn with_server(play: fn(net.Port) fails error.Error, flags: List<Text> = []) {
  server = Server.start(["--listen", "127.0.0.1:0", "--seed", "7"] + flags)
  play(server.port)
  server.stop()
}
