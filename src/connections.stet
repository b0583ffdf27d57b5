// What all connections have in common: their limits, signing in and saying goodbye.
import error
import net
import tasks
import server/auth_throttle
import server/config
import server/listener { Connection }
import ./endings { Ending }

pub const max_line_size = 2_048

const options: listener.Options = listener.Options {
  request_read_timeout: 30s,
  shutdown_timeout: 4s,
  files_per_connection: 0,
  memory_per_connection: 1 << 20,  // A few copies of a page of the longest messages.
}

// Returns the name of the token's owner.
pub fn authenticate(connection: Connection, token: Str, tokens: config.Tokens) -> Text {
  match auth_throttle.verify_token_text(connection.socket, token, tokens) {
    :valid(name) => name
    :invalid => fail Ending.denied
    :try_later => fail Ending.busy
  }
}

// A conversation with one client. It says its own goodbye, or fails with the reason for ending.
pub type Talk = concurrent fn(edit Connection) fails Ending | error.Error | listener.EndReason

// Serves one kind of client until the server shuts down.
pub fn serve(clients: Literal, address: net.Address, talk: Talk) {
  has_listened = listener.serve(
    address.host,
    address.port,
    options,
    port => Console.line("{clients}: listening on {address.line_with_port(port)}"),
    connection => converse(edit connection, talk),
    send_goodbye,
  )
  if not has_listened { tasks.quit(1) }
}

fn converse(edit connection: Connection, talk: Talk) {
  if ending_of(() => talk(edit connection)) is some(ending) { connection.send(ending.line()) }
}

// Returns the ending that the work fails with, which its client has yet to be told.
pub fn ending_of(work: fn() fails Ending | error.Error | listener.EndReason) -> Ending? {
  work() catch e {
    match e {
      Ending(ending) => return ending
      error.Error(failure) => {
        Log.line("can't use the journal: {failure}")
        return Ending.down
      }
      listener.EndReason(reason) => fail reason
    }
  }

  none
}

// The listener calls this when it ends a connection itself.
fn send_goodbye(socket: net.Conn, reason: listener.EndReason) {
  ending: Ending = match reason {
    :full => :busy
    :idle => :silent
    :draining => :shutdown
    :too_long => :too_long
    :stopped(_) | :closed | :aborted => return
  }

  _ = Net.write(socket, ending.line())
}
