// A wholesaler can't give a receipt for a message that was numbered while it was offline.
import tasks
import server/scenarios { close, set_disk_fault, wait }
import ./scenes { ask, log_in, log_in_office, queue_four, restart_after, send, with_server }

with scenarios

// Ann's orders 1 and 2 are open, her next number is 4, and she's offline.
fn with_orders(scene: fn()) {
  with_server(() => {
    for name in ["ann", "bo"] { _ = log_in(name, 1, 1) }
    queue_four()
    for name in ["ann", "bo"] { close(name) }
    log_in_office()
    scene()
  })
}

test "a login can't close an order whose answer never left" {
  with_orders(() => {
    expect ask("SEND ann k1 DECLINE 1 sold out") == ["SENT 1"]
    expect log_in("ann", 4, 2) == ["BYE too-high 1", "(closed)"]
    expect log_in("ann", 9, 7) == ["BYE too-high 1", "(closed)"]
    expect log_in("ann", 3, 2) == ["BYE too-low 4", "(closed)"]

    restart_after(:kill)
    log_in_office()
    expect log_in("ann", 4, 2) == ["BYE too-high 1", "(closed)"]
    expect ask("OPEN ann 0")
      == ["ORDERS 2", "1 declined ORDER 400 roses", "2 unanswered ORDER 60 lilies"]
    expect log_in("ann", 4, 1) == ["WELCOME 2 4"]
    expect send("ann", ["RESEND 1 1"]) == ["REPEAT 1 DECLINE 1 sold out"]

    restart_after(:kill)
    log_in_office()
    expect log_in("ann", 4, 2) == ["WELCOME 2 4"]
    expect ask("OPEN ann 0") == ["ORDERS 1", "2 unanswered ORDER 60 lilies"]
  })
}

test "after a crash, a login may count what was sent before it, but not what was numbered since" {
  with_orders(() => {
    expect log_in("ann", 4, 1) == ["WELCOME 1 4"]
    expect ask("SEND ann k1 CONFIRM 1 yes") == ["SENT 1"]
    expect send("ann", []) == ["NEW 1 CONFIRM 1 yes"]

    restart_after(:kill)
    log_in_office()
    expect ask("SEND ann k2 ORDER buckets") == ["SENT 2"]
    expect log_in("ann", 4, 3) == ["BYE too-high 2", "(closed)"]
    expect log_in("ann", 4, 2) == ["WELCOME 3 4"]
    expect ask("OPEN ann 0") == ["ORDERS 1", "2 unanswered ORDER 60 lilies"]
  })
}

test "a retry or a refusal while the wholesaler is offline numbers nothing" {
  with_orders(() => {
    _ = log_in("ann", 4, 1)
    expect ask("SEND ann k1 CONFIRM 1 yes") == ["SENT 1"]
    close("ann")
    expect ask("SEND ann k1 CONFIRM 1 yes") == ["SENT 1"]
    expect ask("SEND ann k2 DECLINE 1 no") == ["REFUSED already-answered 1"]
    expect log_in("ann", 4, 2) == ["WELCOME 2 4"]
  })
}

test "a message that's numbered while a login is being saved can be counted once it's read" {
  with_orders(() => {
    set_disk_fault(:slow(3s))
    expect log_in("ann", 4, 1) == []
    expect ask("SEND ann k1 CONFIRM 1 yes") == []
    wait(20s)
    expect send("ann", []) == ["WELCOME 1 4", "NEW 1 CONFIRM 1 yes"]

    set_disk_fault(:ok)
    if each(true, false) {
      restart_after(:kill)
      log_in_office()
    }

    expect log_in("ann", 4, 2) == ["WELCOME 2 4"]
  })
}

test "whatever fails as a SEND races a login, the wholesaler can count all that it has read" {
  with_orders(() => {
    (heard, _) = simulate(() => {
      tasks.all(() => log_in("ann", 4, 1) + send("ann", []), () => ask("SEND ann k1 CONFIRM 1 yes"))
    })

    restart_after(:power_loss)
    next_in = if heard.has("NEW 1 CONFIRM 1 yes") { 2 } else { 1 }
    expect log_in("ann", 4, next_in)[0].starts_with("WELCOME ")
  })
}

test "a login that's refused as a SEND races it leaves that message unsent" {
  with_orders(() => {
    _ = simulate(only: [], () => {
      tasks.all(() => log_in("ann", 4, 2), () => ask("SEND ann k1 CONFIRM 1 yes"))
    })

    wait(10s)  // A simulation can pause a change for longer than `send` listens.
    expect log_in("ann", 4, 2) == ["BYE too-high 1", "(closed)"]
    expect log_in("ann", 4, 1) == ["WELCOME 2 4"]
  })
}
