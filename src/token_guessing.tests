// The limit on how fast one address can guess at tokens.
import net
import server/scenarios { wait }
import ./scenes { log_in, send, with_server }

with scenarios

// Makes every client seem to come from a public address, which none in a scene has.
type Internet {}

Internet is Net {
  fn peer_key(self, socket: net.Conn) -> net.PeerKey? {
    net.PeerKey { ..try Net.peer_key(socket), is_public: true }
  }

  forward listen,
    listen_as,
    accept,
    connect,
    connect_public,
    read,
    write,
    write_pieces,
    write_counted,
    read_some,
    peek,
    write_some,
    wait_for_any,
    wait_for_close,
    bytes_written,
    unacked_bytes,
    cancel_on_close,
    shutdown,
    cancel_holder,
    close,
    reset_on_close,
    is_open,
    keep_open,
    attach_to_task
}

fn guess(token: Str) -> List<Text> { send("eve", ["LOGIN {token} 1 1"]) }

test "a public address gets 30 short guesses, and then has to wait, but can't lock anyone out" {
  with Net = Internet {} {
    with_server(() => {
      for i in 0..30 { expect guess("{i}") == ["BYE denied", "(closed)"] }
      expect guess("x".repeat(15)) == ["BYE busy", "(closed)"]

      // A token of 16 bytes is too long to guess, so it's always checked.
      expect guess("x".repeat(16)) == ["BYE denied", "(closed)"]
      expect log_in("ann", 1, 1) == ["WELCOME 1 1"]

      wait(2s)
      expect guess("30") == ["BYE denied", "(closed)"]
      expect guess("31") == ["BYE busy", "(closed)"]
    })
  }
}

test "guesses from a local address, such as a tunnel's, aren't limited" {
  with_server(() => {
    for i in 0..60 { expect guess("{i}") == ["BYE denied", "(closed)"] }
  })
}
