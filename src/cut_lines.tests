// Connections that stop in the middle of a line. The start of a line is often a valid line itself,
// as `NEW 2 ORDER 40` is of `NEW 2 ORDER 400 roses`, so only the line's ending makes it count.
import server/scenarios { close, wait }
import ./scenes {
  log_in, log_in_office, login_line, post, queued, restart_after, send, send_text, with_server,
}

with scenarios

type Interruption = hang_up | silence | shutdown

fn interrupt(connection: Str, how: Interruption) {
  match how {
    :hang_up => close(connection)
    :silence => {
      wait(30s)
      expect send(connection, []) == ["BYE silent", "(closed)"]
    }
    :shutdown => { restart_after(:shutdown) }
  }

  wait(1s)  // A new login could hide a mistake, by replacing the connection before it has ended.
}

test "a cut message or gap uses no number, and is asked for again" {
  with_server(() => {
    _ = log_in("ann", 1, 1)
    cut = each("NEW 2 ORDER 40", "NEW 2 ORDER 400 roses\r", "GAP 2 2")

    // A line that arrives behind another message is read by other code than one that comes alone.
    whole = "NEW 1 ORDER 60 lilies\n"
    writes: List<Text> = each([whole, cut], [whole + cut])
    for text in writes { expect send_text("ann", text) == [] }
    interrupt("ann", each(Interruption.all))

    log_in_office()
    expect queued() == ["1 ann 1 ORDER 60 lilies"]
    expect log_in("ann", 3, 1) == ["WELCOME 1 2", "RESEND 2 2"]
    expect send("ann", ["REPEAT 2 ORDER 400 roses"]) == []
    expect queued() == ["1 ann 1 ORDER 60 lilies", "2 ann 2 ORDER 400 roses"]
  })
}

const two_orders = "NEW 1 ORDER 60 lilies\r\nNEW 2 ORDER 400 roses\n"
const two_items: List<Text> = ["1 ann 1 ORDER 60 lilies", "2 ann 2 ORDER 400 roses"]

test "wherever a wholesaler's orders are cut, just the whole lines count" {
  with_server(() => {
    _ = log_in("ann", 1, 1)
    arrived = two_orders[..each(1..two_orders.size)]
    expect send_text("ann", arrived) == []
    interrupt("ann", :hang_up)

    log_in_office()
    expect queued() == two_items[..arrived.count("\n")]
  })
}

test "wherever a wholesaler pauses, the rest is joined on, even if the server writes meanwhile" {
  with_server(() => {
    log_in_office()
    _ = log_in("ann", 1, 1)
    at = each(1..two_orders.size)
    expect send_text("ann", two_orders[..at]) == []
    post("ann", "ORDER buckets")
    expect send("ann", []) == ["NEW 1 ORDER buckets"]

    expect send_text("ann", two_orders[at..]) == []
    expect queued() == two_items
  })
}

test "a cut login doesn't take over the session" {
  with_server(() => {
    _ = log_in("ann", 1, 1)
    expect send_text("second", login_line("ann", 1, 1)) == []
    interrupt("second", :hang_up)
    expect send("ann", ["HEARTBEAT 1 1"]) == ["HEARTBEAT 1 1"]
  })
}

test "a cut SEND uses neither a number nor its key" {
  with_server(() => {
    log_in_office()
    expect send_text("office", "SEND ann a ORDER 2 trolleys\nSEND ann b ORDER 30") == ["SENT 1"]
    interrupt("office", each(Interruption.all))

    expect log_in("ann", 1, 1) == ["WELCOME 2 1"]
    log_in_office()
    expect send("office", ["SEND ann b ORDER 300 buckets"]) == ["SENT 2"]
    expect send("ann", []) == ["NEW 2 ORDER 300 buckets"]
  })
}

test "a cut ACK takes nothing from the queue" {
  with_server(() => {
    _ = log_in("ann", 1, 1)
    _ = send_text("ann", two_orders)
    log_in_office()
    expect queued() == two_items
    expect send_text("office", "ACK 1") == []
    interrupt("office", each(Interruption.all))

    log_in_office()
    expect queued() == two_items
  })
}
