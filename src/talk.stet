// Handles one game's connection: it reads commands, and sends answers and its view's chunks as they
// become ready.
import net
import shared_state
import tasks
import server/listener
import ./member { Member }
import ./noise { Seed }
import ./protocol
import ./scheduler { Shared }

pub const options: listener.Options = listener.Options {
  shutdown_timeout: 4s,
  idle_timeout: forever,  // A student may stand still. TCP keepalive drops a laptop that has gone.
  evict_when_full: :never,
  read_timeout: 60s,
  // TCP reports reading in large steps, so a slow game can look hung for minutes.
  write_timeout: 10m,
  files_per_connection: 0,
  memory_per_connection: 8 << 20,  // the chunks that a game has asked for and not yet read
  limits: tasks.Limits { cpu: :per_slice(10s), memory: 16 << 20 },
}

pub fn handle_connection(edit connection: listener.Connection, seed: Seed) {
  // A send that waited anywhere else would leave the game's work running.
  claim never uses listener.Connection.send except [Member.flush]

  var member = Member.new()
  member.send(edit connection, protocol.greeting_line(seed))
  loop {
    // No command is read while a send waits, so answers can't pile up without limit.
    for answer in shared_state.change(Shared, (state, _) => state.take_answers(member.id)) {
      member.send(edit connection, protocol.answer_line(answer))
    }

    member.show_more(edit connection)
    member.prepare_to_read(edit connection)
    connection.mark_idle()  // A shutdown doesn't wait for open calls.
    line = connection.read_line_or(
      protocol.max_line_size,
      scheduler.answer_added_for(member.id),
      () => shared_state.read(Shared, state => state.has_news(member.id)),
    ) else continue

    // A bad line closes the connection, since the client may be speaking some other protocol.
    command = protocol.parse_command(line) else break
    member.carry_out(edit connection, command)
  }

  member.send(edit connection, "bye bad-command\n")
  member.flush(edit connection)
}

// The listener calls this whenever a connection ends, unless handle_connection returned normally.
pub fn send_goodbye(socket: net.Conn, reason: listener.EndReason) {
  match reason {
    :full => _ = Net.write(socket, "bye full\n")
    :draining => _ = Net.write(socket, "bye shutting-down\n")
    :too_long => _ = Net.write(socket, "bye bad-command\n")
    :idle | :stopped(_) | :closed | :aborted => {}
  }
}
