// flowers --listen HOST:PORT
//
// Keeps a numbered trading session with each wholesaler. README.md has the protocol and the
// settings.
import cli
import net
import system
import tasks
import server/config
import server/listener
import server/saved_state
import ./connections
import ./state { database }
import ./wholesaler

data Options is cli.Cli {
  listen: net.Address,  // where wholesalers connect
}

// The exit code is 2 for a bad setting, 3 if the data is in use, 4 if it's damaged, and 1 for any
// other failure.
fn main() {
  system.private_file_modes()  // so that this machine's other users can't read what it saves
  Options { listen: address } = cli.read<Options>("flowers")
  tokens = config.tokens_from_env("WHOLESALERS")
  with saved_state.Store = database.open() {
    database.upkeep().run(() => {
      has_listened = listener.serve(
        address.host,
        address.port,
        connections.options,
        port => Console.line("wholesalers: listening on {address.line_with_port(port)}"),
        connection => connections.converse(edit connection, it => wholesaler.talk(edit it, tokens)),
        connections.send_goodbye,
      )
      if not has_listened { tasks.quit(1) }
    })
  }
}
