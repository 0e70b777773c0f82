// A connected game: it carries out the game's commands, and sends all that the game is sent.
//
// A game is behind from when the server has to wait for it to read. Its commands aren't read during
// that wait, so its work is paused, or the server would build chunks that it has since canceled.
import net
import shared_state
import server/listener
import ./game { GameId }
import ./protocol { Command }
import ./scheduler { Scheduler, Shared }

// Answers to a burst of commands are sent together, up to about this many bytes.
const batch_size = 64 << 10

// A view is shown this many chunks at a time, which is about one batch. Once they're taken, a new
// view or an answer has to wait behind them.
const chunks_per_batch = 60

// This is enough for the megabytes of commands that TCP can hold. With no limit, a game that never
// stops sending would never have its work go on.
const max_catch_up_time = 5s

// How long a view's chunks give way to commands. With no limit, a game that never stops sending
// would never be shown them.
const max_time_to_give_way = 200ms

type Pace = keeping_up | behind(last_wait_ended: MonotonicTime)

// However a connection ends, this is dropped, and that ends the game's calls, view and lead.
// `has_view` and `has_ever_led` spare most games a visit to the shared state for each command.
pub unique type Member {
  pub readonly id: GameId,
  unsent: List<u8> = [],
  pace: Pace = :keeping_up,
  has_view: Bool = false,  // whether it has set a view, and not turned it off since
  has_ever_led: Bool = false,  // whether it was ever given the lead, which it may have lost since
  giving_way_since: MonotonicTime? = none,  // when ready chunks began to wait for commands
} cleanup leave(id)

pub fn Member.new() -> Member {
  Member { id: shared_state.change(Shared, (state, _) => state.join()) }
}

fn leave(id: GameId) { shared_state.change(Shared, (state, _) => state.leave(id)) }

pub fn Member.carry_out(edit self, edit connection: listener.Connection, command: Command) {
  id = @id

  // Any command keeps a leader's lead safe.
  if @has_ever_led {
    shared_state.change(Shared, (state, _) => state.hear_from(id, Clock.monotonic()))
  }

  match command {
    :get(call) => shared_state.change(Shared, (state, tx) => state.request(edit tx, id, call))
    :priority(call) => shared_state.change(Shared, (state, _) => state.reprioritize(id, call))
    :cancel(chunk) => shared_state.change(Shared, (state, tx) => state.cancel(edit tx, id, chunk))
    :view(sight) => {
      @has_view = sight is not none
      update = shared_state.change(Shared, (state, tx) => state.look(edit tx, id, sight))
      @send(edit connection, concat([protocol.viewing_line(sight), protocol.update_lines(update)]))
    }
    :lead_on => {
      is_leader = shared_state.change(Shared, (state, _) => state.take_lead(id, Clock.monotonic()))
      if is_leader { @has_ever_led = true }
      @send(edit connection, protocol.lead_on_line(is_leader))
    }
    :lead_off => {
      shared_state.change(Shared, (state, _) => state.give_up_lead(id))
      @send(edit connection, protocol.lead_off_line)
    }
    :status => {
      status = shared_state.read(Shared, Scheduler.status)
      @send(edit connection, protocol.status_line(status))
    }
  }
}

// The line may stay in `unsent` until the next `flush`, which comes before any read that could
// wait.
pub fn Member.send(edit self, edit connection: listener.Connection, line: [u8]) {
  @unsent.extend(line)
  if @unsent.size >= batch_size { @flush(edit connection) }
}

pub fn Member.flush(edit self, edit connection: listener.Connection) {
  // The server never waits to send without pausing the game's work.
  claim before listener.Connection.send(_, _) { Scheduler.fall_behind called }

  batch = replace(edit @unsent, [])
  if batch.is_empty() { return }

  // This write never waits. If the connection has closed, the next one reports that.
  sent = if Net.write_some(connection.socket, batch) is :sent(count) { count } else { 0 }
  if sent == batch.size { return }

  shared_state.change(Shared, (state, _) => state.fall_behind(@id))
  connection.send(batch[sent..])
  connection.flush()
  @pace = :behind(last_wait_ended: Clock.monotonic())
}

// Sends the next few chunks of the view, if they're ready.
pub fn Member.show_more(edit self, edit connection: listener.Connection) {
  if not (@has_view and shared_state.read(Shared, state => state.can_show(@id))) {
    @giving_way_since = none
    return
  }

  // A command that has arrived goes first, since it may be a new view.
  @flush_before_reading(edit connection)
  take_in_next_line(edit connection)
  since = @giving_way_since.take() else Clock.monotonic()
  if is_line_in_time(connection, deadline: since + max_time_to_give_way) {
    @giving_way_since = since
    return
  }

  // They go in one send, so that none is left over to follow a wait.
  update = shared_state.change(Shared, (state, _) => state.show(@id, chunks_per_batch))
  @send(edit connection, protocol.update_lines(update))
}

// Call this before each read. A game that's behind catches up here, but only after the commands
// that it sent meanwhile, since they may cancel its calls.
pub fn Member.prepare_to_read(edit self, edit connection: listener.Connection) {
  @flush_before_reading(edit connection)
  :behind(last_wait_ended) = @pace else return
  take_in_next_line(edit connection)
  if is_line_in_time(connection, deadline: last_wait_ended + max_catch_up_time) { return }

  @pace = :keeping_up
  shared_state.change(Shared, (state, tx) => state.catch_up(edit tx, @id))
}

// Unless a line is buffered, the next read may wait, or find that the game has left. So it's sent
// its replies first.
fn Member.flush_before_reading(edit self, edit connection: listener.Connection) {
  if not has_line(connection) { @flush(edit connection) }
}

// Whether a command is buffered, and it's still early enough for that to go first.
fn is_line_in_time(connection: listener.Connection, deadline: MonotonicTime) -> Bool {
  has_line(connection) and Clock.monotonic() < deadline
}

// Whether the next read will return a line, without a wait.
fn has_line(connection: listener.Connection) -> Bool {
  connection.buffered().first_items(protocol.max_line_size + 1).has('\n')
}

// Buffers as much of it as has arrived, and never waits.
fn take_in_next_line(edit connection: listener.Connection) {
  while not has_line(connection)
      and connection.buffered_size() <= protocol.max_line_size
      and Net.peek(connection.socket) is :has_input {
    connection.fill_buffer()
  }
}
