// A connected game's place in the scheduler, and all that's sent to it.
//
// A game is behind from when the server has to wait for it to read. Its commands aren't read during
// that wait, so its work is paused, or the server would build chunks that it has since canceled.
import net
import shared_state
import server/listener
import ./game { GameId }
import ./protocol
import ./scheduler { Scheduler, Shared }
import ./view { Sight }

// Answers to a burst of commands are sent together, up to about this many bytes.
const batch_size = 64 << 10

// A view is shown this many chunks at a time, which is about one batch. Once they're taken, a new
// view or an answer has to wait behind them.
const chunks_per_batch = 60

// This is enough for the megabytes of commands that TCP can hold. With no limit, a game that never
// stops sending would never have its work go on.
const max_catch_up_time = 5s

// How long a view's chunks give way to commands. With no limit, a game that never stops sending
// would never be shown them.
const max_time_to_give_way = 200ms

// However a connection ends, this is dropped, and that ends the game's calls, view and lead.
pub unique type Member {
  pub readonly id: GameId,
  unsent: List<u8> = [],
  wait_ended_at: MonotonicTime? = none,  // It's none unless the game is behind.
  has_view: Bool = false,                // This spares other games the cost of looking.
  has_led: Bool = false,                 // This spares other games the cost of being timed.
  giving_way_since: MonotonicTime? = none,
} cleanup leave(id)

pub fn Member.new() -> Member {
  Member { id: shared_state.change(Shared, (state, _) => state.join()) }
}

fn leave(id: GameId) { shared_state.change(Shared, (state, _) => state.leave(id)) }

// The line may be held back until `flush` or `prepare_to_read`.
pub fn Member.send(edit self, edit connection: listener.Connection, line: [u8]) {
  @unsent.extend(line)
  if @unsent.size >= batch_size { @flush(edit connection) }
}

pub fn Member.flush(edit self, edit connection: listener.Connection) {
  // The server never waits to send without pausing the game's work.
  claim before listener.Connection.send(_, _) { Scheduler.fall_behind called }

  batch = replace(edit @unsent, [])
  if batch.is_empty() { return }

  // This write never waits. If the connection has closed, the next one reports that.
  sent = if Net.write_some(connection.socket, batch) is :sent(count) { count } else { 0 }
  if sent == batch.size { return }

  shared_state.change(Shared, (state, _) => state.fall_behind(@id))
  connection.send(batch[sent..])
  connection.flush()
  @wait_ended_at = Clock.monotonic()
}

pub fn Member.look(edit self, edit connection: listener.Connection, sight: Sight?) {
  @has_view = sight is not none
  update = shared_state.change(Shared, (state, tx) => state.look(edit tx, @id, sight))
  @send(edit connection, concat([protocol.viewing_line(sight), protocol.update_lines(update)]))
}

pub fn Member.ask_for_lead(edit self, edit connection: listener.Connection) {
  is_leader = shared_state.change(Shared, (state, _) => state.take_lead(@id, Clock.monotonic()))
  if is_leader { @has_led = true }
  @send(edit connection, protocol.lead_on_line(is_leader))
}

// Call this before each command is carried out, since any command keeps a leader's lead safe.
pub fn Member.note_command(self) {
  if @has_led {
    shared_state.change(Shared, (state, _) => state.hear_from(@id, Clock.monotonic()))
  }
}

// Sends the next few chunks of the view, if they're ready.
pub fn Member.show_more(edit self, edit connection: listener.Connection) {
  if not (@has_view and shared_state.read(Shared, state => state.can_show(@id))) {
    @giving_way_since = none
    return
  }

  if @gives_way(edit connection) { return }

  // They go in one send, so that none is left over to follow a wait.
  update = shared_state.change(Shared, (state, _) => state.show(@id, chunks_per_batch))
  @send(edit connection, protocol.update_lines(update))
}

// A command that has arrived goes first, since it may be a new view.
fn Member.gives_way(edit self, edit connection: listener.Connection) -> Bool {
  // The next read may find that the game has left, so it's sent its replies first.
  if not has_line(connection) { @flush(edit connection) }
  take_in_next_line(edit connection)

  now = Clock.monotonic()
  since = @giving_way_since.take() else now
  if has_line(connection) and now - since < max_time_to_give_way { @giving_way_since = since }
  @giving_way_since is not none
}

// Call this before each read. A game that's behind catches up here, but only after the commands
// that it sent meanwhile, since they may cancel its calls.
pub fn Member.prepare_to_read(edit self, edit connection: listener.Connection) {
  if not has_line(connection) { @flush(edit connection) }
  wait_ended_at = @wait_ended_at else return
  take_in_next_line(edit connection)
  if has_line(connection) and Clock.monotonic() - wait_ended_at < max_catch_up_time { return }

  @wait_ended_at = none
  shared_state.change(Shared, (state, tx) => state.catch_up(edit tx, @id))
}

// Whether the next read will return a line, without a wait.
fn has_line(connection: listener.Connection) -> Bool {
  connection.buffered().first_items(protocol.max_line_size + 1).has('\n')
}

// Buffers as much of it as has arrived, and never waits.
fn take_in_next_line(edit connection: listener.Connection) {
  while not has_line(connection)
      and connection.buffered_size() <= protocol.max_line_size
      and Net.peek(connection.socket) is :has_input {
    connection.fill_buffer()
  }
}
