// flowers --listen HOST:PORT --office HOST:PORT
//
// Keeps a numbered trading session with each wholesaler. README.md has the protocol and the
// settings.
import cli
import net
import system
import tasks
import server/config
import server/saved_state
import server/saved_state_disk
import ./changes
import ./connections { serve }
import ./office
import ./office_queue
import ./orders
import ./outgoing
import ./presence { Presence, Roster }
import ./protocol
import ./state { State, database }
import ./summary
import ./sweeping
import ./tokens
import ./upgrade
import ./wholesaler
import ./incoming

// **Nothing but an acknowledgment takes an item from the queue.**
claim never uses State.set_acknowledged except [office_queue.acknowledge]
claim never uses State.set_acknowledged_for except [office_queue.acknowledge]

// **Only the office's connections can fetch, acknowledge, post, or list orders or sessions.**
claim never uses office_queue.fetch except [office.talk]
claim never uses office_queue.acknowledge except [office.talk]
claim never uses outgoing.post except [office.talk]
claim never uses orders.list_open except [office.talk]
claim never uses summary.summarize except [office.talk]

// **Messages only come in where the connection's login is checked.**
claim never uses incoming.receive except [wholesaler.Link.save_frames]

// **No change is made where an unreadable row would stop its connection, or the server.**
claim never uses saved_state.Database.change except [changes.save]

// **Tokens are only loaded where they're checked.**
claim never uses config.tokens_from_env except [tokens.for_wholesalers]
claim never uses config.token_from_env except [tokens.for_office]

data Options is cli.Cli {
  listen: net.Address,  // where wholesalers connect
  office: net.Address,  // where the office connects
}

// The exit code is 2 for a bad setting, 3 if the data is in use, 4 if it's damaged, and 1 for any
// other failure.
fn main() {
  system.private_file_modes()  // so that this machine's other users can't read what it saves
  options = cli.read<Options>("flowers")
  wholesaler_tokens = tokens.for_wholesalers()
  office_token = tokens.for_office()
  if wholesaler_tokens.overlaps(office_token) {
    fail config.exit_error(2, "a wholesaler has the office's token")
  }

  names = wholesaler_tokens.names().sorted()  // `SESSIONS` lists them in this order.
  if not names.all(protocol.is_word) {
    fail config.exit_error(2, "a wholesaler's name has to be one word")
  }

  with saved_state.Store = saved_state_disk.open(database), Presence = Roster() {
    database.upkeep().run(() => {
      upgrade.follow_orders()
      upgrade.index_queue()
      for name in names { sweeping.sweep(name) }  // The last run may have stopped in a sweep.
      _ = tasks.all(
        () => serve(
          "wholesalers",
          options.listen,
          it => wholesaler.talk(edit it, wholesaler_tokens),
        ),
        () => serve("office", options.office, it => office.talk(edit it, office_token, names)),
      )
    })
  }
}
