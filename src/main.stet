// font-proof --listen HOST:PORT
//
// Runs sample text through a draft font's rules. README.md describes the protocol.

import cli
import cores
import net
import tasks
import server/listener
import ./talk

data Options is cli.Cli {
  listen: net.Address,  // where designers connect
}

// The exit code is 2 for a bad option, and 1 for any other failure.
fn main() {
  Options { listen: address } = cli.read<Options>("font-proof")
  options = talk.listener_options()

  // Connections share nothing, so each core serves its own.
  cores.each(cores.count(), _ => {
    has_listened = listener.serve(
      address.host,
      address.port,
      options,
      port => Console.line("listening on {address.line_with_port(port)}"),
      connection => talk.handle_connection(edit connection),
      talk.send_goodbye,
    )
    if not has_listened { tasks.quit(1) }
  })
}
