// What all connections have in common: their limits, signing in and saying goodbye.
import error
import net
import server/auth_throttle
import server/config
import server/listener { Connection }
import ./endings { Ending }

pub const max_line_size = 2_048

pub const options: listener.Options = listener.Options {
  request_read_timeout: 30s,
  shutdown_timeout: 4s,
  files_per_connection: 0,
}

// Returns the name of the token's owner.
pub fn authenticate(connection: Connection, token: Str, tokens: config.Tokens) -> Text {
  match auth_throttle.verify_token_text(connection.socket, token, tokens) {
    :valid(name) => name
    :invalid => fail Ending.denied
    :try_later => fail Ending.busy
  }
}

// Runs a conversation, and tells the client why it ended.
pub fn converse(
  edit connection: Connection,
  talk: fn(edit Connection) fails Ending | error.Error | listener.EndReason,
) {
  talk(edit connection) catch e {
    match e {
      Ending(ending) => connection.send(ending.line())
      error.Error(failure) => {
        Log.line("can't use the journal: {failure}")
        connection.send(Ending.down.line())
      }
      listener.EndReason(reason) => fail reason
    }
  }
}

// The listener calls this when it ends a connection itself.
pub fn send_goodbye(socket: net.Conn, reason: listener.EndReason) {
  ending: Ending = match reason {
    :full => :busy
    :idle => :silent
    :draining => :shutdown
    :too_long => :too_long
    :stopped(_) | :closed | :aborted => return
  }

  _ = Net.write(socket, ending.line())
}
