// Serves the chunks of an endless world over TCP. README.md has the protocol.

import cli
import net
import tasks
import server/listener
import ./noise { Seed }
import ./scheduler { MaxPieces, Shared }
import ./talk
import ./workers

data Options is cli.Cli {
  listen: net.Address,              // where games connect
  seed: u64 = 1,                    // which world to serve
  max_pieces: MaxPieces = 100_000,  // how many built stages of chunks to keep, at about 3 KB each
}

// The exit code is 2 for a bad option, and 1 for any other failure.
fn main() {
  options = cli.read<Options>("chunks")
  seed = Seed(options.seed)
  with Shared = scheduler.new(seed, options.max_pieces) {
    tasks.cancel_when(workers.run, () => serve(options.listen, seed))
  }
}

// Returns once the server has shut down.
fn serve(address: net.Address, seed: Seed) {
  has_listened = listener.serve(
    address.host,
    address.port,
    talk.options,
    port => Console.line("listening on {address.line_with_port(port)}"),
    connection => talk.handle_connection(edit connection, seed),
    talk.send_goodbye,
  )
  if not has_listened { tasks.quit(1) }
}
