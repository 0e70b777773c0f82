// Cheap substitutes for parts of the real server, which several files of tests share.
import server/listener
import ./noise { Seed }
import ./stages { Piece }
import ./talk

// Only the stages and the protocol look inside a piece, so this one does for any other code.
pub fn any_piece() -> Frozen<Piece> { Frozen.of(Piece.lakes(none)) }

// Like `main` with seed 7, but with no workers. The caller provides the scheduler.
pub fn serve_without_workers(options: listener.Options = talk.options) -> u8 {
  _ = listener.serve(
    "127.0.0.1",
    8090,
    options,
    _ => {},
    connection => talk.handle_connection(edit connection, Seed(7)),
    talk.send_goodbye,
  )

  0
}
