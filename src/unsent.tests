// A wholesaler can't give a receipt for a message that was numbered while it was offline.
import server/scenarios { close, kill, start }
import ./scenes { ask, log_in, log_in_office, queue_four, send, with_server }

with scenarios

// Ann's orders 1 and 2 are open, her next number is 4, and she's offline.
fn with_orders(scene: fn()) {
  with_server(() => {
    for name in ["ann", "bo"] { _ = log_in(name, 1, 1) }
    queue_four()
    for name in ["ann", "bo"] { close(name) }
    log_in_office()
    scene()
  })
}

fn restart() {
  kill()
  start([])
  log_in_office()
}

test "a login can't close an order whose answer never left" {
  with_orders(() => {
    expect ask("SEND ann k1 DECLINE 1 sold out") == ["SENT 1"]
    expect log_in("ann", 4, 2) == ["BYE too-high 1", "(closed)"]
    expect log_in("ann", 9, 7) == ["BYE too-high 1", "(closed)"]
    expect log_in("ann", 3, 2) == ["BYE too-low 4", "(closed)"]

    restart()
    expect log_in("ann", 4, 2) == ["BYE too-high 1", "(closed)"]
    expect ask("OPEN ann 0")
      == ["ORDERS 2", "1 declined ORDER 400 roses", "2 unanswered ORDER 60 lilies"]
    expect log_in("ann", 4, 1) == ["WELCOME 2 4"]
    expect send("ann", ["RESEND 1 1"]) == ["REPEAT 1 DECLINE 1 sold out"]

    restart()
    expect log_in("ann", 4, 2) == ["WELCOME 2 4"]
    expect ask("OPEN ann 0") == ["ORDERS 1", "2 unanswered ORDER 60 lilies"]
  })
}

test "after a crash, a login may count what was sent before it, but not what was numbered since" {
  with_orders(() => {
    expect log_in("ann", 4, 1) == ["WELCOME 1 4"]
    expect ask("SEND ann k1 CONFIRM 1 yes") == ["SENT 1"]
    expect send("ann", []) == ["NEW 1 CONFIRM 1 yes"]

    restart()
    expect ask("SEND ann k2 ORDER buckets") == ["SENT 2"]
    expect log_in("ann", 4, 3) == ["BYE too-high 2", "(closed)"]
    expect log_in("ann", 4, 2) == ["WELCOME 3 4"]
    expect ask("OPEN ann 0") == ["ORDERS 1", "2 unanswered ORDER 60 lilies"]
  })
}
