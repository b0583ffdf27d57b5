// What becomes of a connection that isn't being read, once its wholesaler logs in on another. All
// wholesalers share the port's slots, so the server mustn't wait for it.
import server/scenarios { wait, write_bytes }
import ./scenes { log_in, log_in_office, post, send, token, with_server }

with scenarios

const socket_capacity = 64 << 10  // A scene's sends wait once this much is unread.

fn write_without_reading(connection: Str, text: Str) { _ = write_bytes(connection, text, 0s) }

// If the server were still holding Ann's first connection, reading it would let more through than
// the socket had room for.
fn expect_takeover_to_free_connection(next_out: Int) {
  expect send("second", ["LOGIN {token("ann")} {next_out} 1"])[0].starts_with("WELCOME ")
  wait(200ms)
  left = write_bytes("ann", "", 1s)
  expect left.is_closed()
  expect left.bytes().size <= socket_capacity
}

test "a takeover ends a connection that has stalled in a resend" {
  with_server(() => {
    log_in_office()
    post("ann", "ORDER {"x".repeat(1_000)}")
    _ = log_in("ann", 1, 1)
    write_without_reading("ann", "RESEND 1 1\n".repeat(100))
    wait(1s)
    expect_takeover_to_free_connection(1)
  })
}
