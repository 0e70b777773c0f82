// Handles one game's connection: it reads each line, parses it, and sends the reply.
import cores
import net
import tasks
import server/listener
import ./noise { Seed }
import ./protocol
import ./stages

pub const options: listener.Options = listener.Options {
  shutdown_timeout: 4s,
  idle_timeout: forever,  // A student may stand still. TCP keepalive drops a laptop that has gone.
  read_timeout: 60s,
  files_per_connection: 0,
  limits: tasks.Limits { cpu: :per_slice(10s), memory: 16 << 20 },
}

pub fn handle_connection(edit connection: listener.Connection, seed: Seed) {
  connection.send(protocol.greeting_line(seed))
  loop {
    connection.mark_idle()  // A shutdown doesn't wait for a connection that is between requests.
    line = connection.read_line(protocol.max_line_size)

    // A bad line closes the connection, since the client may be speaking some other protocol.
    :get(chunk) = protocol.parse_command(line) else return connection.send("bye bad-command\n")
    tiles = cores.compute(() => stages.build_alone(seed, chunk)) else return
    connection.send(protocol.chunk_line(chunk, tiles))
  }
}

// The listener calls this whenever a connection ends, unless handle_connection returned normally.
pub fn send_goodbye(socket: net.Conn, reason: listener.EndReason) {
  match reason {
    :full => _ = Net.write(socket, "bye full\n")
    :draining => _ = Net.write(socket, "bye shutting-down\n")
    :too_long => _ = Net.write(socket, "bye bad-command\n")
    :idle | :stopped(_) | :closed | :aborted => {}
  }
}
