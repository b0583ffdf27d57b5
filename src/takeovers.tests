// What becomes of a connection once its wholesaler logs in on another.
import tasks
import server/scenarios { set_disk_fault, wait, write_bytes }
import ./scenes {
  log_in, log_in_office, log_in_on, login_line, post, queued, send, start_with_tokens, token,
  with_server,
}

with scenarios

test "a second login takes over the session, unless it's refused" {
  with_server(() => {
    log_in_office()
    _ = log_in("ann", 1, 1)
    expect log_in_on("refused", "ann", 1, 9) == ["BYE too-high 1", "(closed)"]
    expect send("ann", []) == []

    expect log_in_on("second", "ann", 1, 1) == ["WELCOME 1 1"]
    expect send("ann", []) == ["BYE replaced", "(closed)"]
    post("ann", "ORDER buckets")
    expect send("second", []) == ["NEW 1 ORDER buckets"]
  })
}

test "a name's two tokens share one session, and one takes over from the other" {
  with_server(autostart: false, () => {
    start_with_tokens([("ann", token("first")), ("ann", token("second")), ("bo", token("bo"))])
    expect log_in("first", 1, 1) == ["WELCOME 1 1"]
    expect send("first", ["NEW 1 ORDER 400 roses"]) == []
    expect log_in("second", 1, 1) == ["BYE too-low 2", "(closed)"]
    expect send("first", []) == []

    expect log_in("second", 2, 1) == ["WELCOME 1 2"]
    expect send("first", []) == ["BYE replaced", "(closed)"]
  })
}

test "an order that arrives late on the old connection, as the new one repeats it, is queued once" {
  with_server(() => {
    _ = log_in("ann", 1, 1)
    _ = simulate(
      only: [],
      () => tasks.all(
        () => send("ann", ["NEW 1 ORDER a"]),
        () => send("second", [login_line("ann", 2, 1), "REPEAT 1 ORDER a"]),
      ),
    )
    expect send("second", ["HEARTBEAT 2 1"]) == ["HEARTBEAT 1 2"]
    log_in_office()
    expect queued() == ["1 ann 1 ORDER a"]
  })
}

// ## A connection that isn't being read
// All wholesalers share the port's slots, so the server mustn't wait for it.

const socket_capacity = 64 << 10  // A scene's sends wait once this much is unread.

// Its repeat is a line of 512 bytes.
const order: Text = "ORDER {"x".repeat(496)}"
const repeats_that_fit = socket_capacity / 512

// Ann and the office each send the other one order.
fn begin_trading() {
  log_in_office()
  post("ann", order)
  _ = log_in("ann", 1, 1)
  expect send("ann", ["NEW 1 ORDER roses"]) == []
}

// Ann asks for just enough repeats to fill her socket, writes these lines, and reads nothing.
fn stall(lines: Str) {
  expect write_bytes("ann", "RESEND 1 1\n".repeat(repeats_that_fit) + lines, 0s).bytes().is_empty()
  wait(1s)
}

// If the server were still holding Ann's first connection, reading it would let more through.
fn expect_takeover_to_free_connection(time_limit: Duration) {
  expect log_in_on("second", "ann", 9, 1)[0].starts_with("WELCOME ")
  wait(time_limit)
  left = write_bytes("ann", "", 1s)
  expect left.is_closed()
  expect left.bytes().size <= socket_capacity
}

test "a takeover ends a connection that has stalled in a resend" {
  with_server(() => {
    begin_trading()
    stall("RESEND 1 1\n")
    expect_takeover_to_free_connection(200ms)
  })
}

// What can make a running server write to a wholesaler that has logged in.
type Cause = request(Text) | office_sends | disk_fails | silence | takeover

test "a takeover frees the old connection, whichever line the server is waiting to write" {
  with_server(() => {
    begin_trading()
    cause = each(
      Cause.request("RESEND 1 1"),
      :request("RESEND 1 1\nLOGOUT"),
      :request("HEARTBEAT 2 1"),
      :request("NEW 3 ORDER early"),
      :request("NEW 1 ORDER low"),
      :request("LOGOUT"),
      :request("HELLO\nHELLO"),
      :request("x".repeat(3_000)),
      :office_sends,
      :disk_fails,
      :silence,
      :takeover,
    )
    match cause {
      :request(lines) => stall("{lines}\n")
      :office_sends => {
        stall("")
        post("ann", "ORDER buckets")
      }
      :disk_fails => {
        set_disk_fault(:full)
        stall("NEW 2 ORDER lilies\n")
        set_disk_fault(:ok)
        wait(5s)  // The store finds that it has room again in this time.
      }
      :silence => {
        stall("")
        wait(60s)
      }
      :takeover => stall("")
    }

    expect_takeover_to_free_connection(2s)
  })
}

test "a slow reader that hasn't been replaced gets all of its resend, and its goodbye" {
  with_server(() => {
    begin_trading()
    extra = each(0, 1)
    stall("RESEND 1 1\n".repeat(extra) + "LOGOUT\n")
    expect log_in_on("refused", "ann", 1, 1) == ["BYE too-low 2", "(closed)"]
    _ = log_in("bo", 1, 1)
    wait(50s)

    repeats = List.filled(repeats_that_fit + extra, "REPEAT 1 {order}")
    expect send("ann", []) == repeats + ["BYE logout", "(closed)"]
  })
}
