// The office's confirmation or decline of an order is its answer, and is final.
import tasks
import server/scenarios { set_disk_fault, wait }
import ./scenes { ask, log_in, log_in_office, restart_after, send, with_server }

with scenarios

// Ann sends order 1, and two desks log in.
fn take_order() {
  for desk in ["office", "second"] { log_in_office(desk) }
  _ = log_in("ann", 1, 1)
  _ = send("ann", ["NEW 1 ORDER roses"])
}

test "the office can only confirm or decline an order that has reached its queue" {
  with_server(() => {
    verb = each("CONFIRM", "DECLINE")
    log_in_office()
    _ = log_in("ann", 1, 1)
    _ = send("ann", ["NEW 1 ORDER roses", "NEW 2 CONFIRM 1 buckets", "NEW 4 ORDER lilies"])
    for number in 2..=4 {
      expect ask("SEND ann a {verb} {number} ok") == ["REFUSED no-such-order"]
    }

    expect ask("SEND bo a {verb} 1 ok") == ["REFUSED no-such-order"]
    expect ask("SEND ann a {verb} 1 ok") == ["SENT 1"]
    expect send("ann", []) == ["NEW 1 {verb} 1 ok"]
  })
}

test "a second answer is refused with the number of the first, but a used key is judged first" {
  with_server(() => {
    take_order()
    (first, second) = (each("CONFIRM", "DECLINE"), each("CONFIRM", "DECLINE"))
    expect ask("SEND ann o ORDER buckets") == ["SENT 1"]
    expect ask("SEND ann a {first} 1 x") == ["SENT 2"]

    restart_after(:power_loss)
    log_in_office()
    expect ask("SEND ann b {second} 1 x") == ["REFUSED already-answered 2"]
    expect ask("SEND ann a {first} 1 x") == ["SENT 2"]
    expect ask("SEND ann a {second} 1 y") == ["REFUSED key-reused"]
    expect ask("SEND ann b ORDER trolleys") == ["SENT 3"]
  })
}

test "an order isn't answered by its own wholesaler, or by an answer to another's" {
  with_server(() => {
    take_order()
    expect send("ann", ["NEW 2 CONFIRM 1 yes", "NEW 3 DECLINE 1 no", "NEW 4 DECLINE 9 no"]) == []
    _ = log_in("bo", 1, 1)
    _ = send("bo", ["NEW 1 ORDER tulips"])
    expect ask("SEND bo a CONFIRM 1 yes") == ["SENT 1"]
    expect ask("SEND ann a DECLINE 1 no") == ["SENT 1"]
  })
}

test "when two desks answer at once, just one answer is sent" {
  with_server(() => {
    take_order()
    replies = simulate(only: [], () => {
      tasks.all(
        () => ask("SEND ann a CONFIRM 1 yes"),
        () => send("second", ["SEND ann b DECLINE 1 no"]),
      )
    })

    expect (replies.0 + replies.1).sorted() == ["REFUSED already-answered 1", "SENT 1"]
    sent = if replies.0 == ["SENT 1"] { "CONFIRM 1 yes" } else { "DECLINE 1 no" }
    expect send("ann", []) == ["NEW 1 {sent}"]
  })
}

test "a desk isn't told of another's answer before it's on disk" {
  with_server(() => {
    take_order()
    set_disk_fault(:slow(10s))
    expect ask("SEND ann a CONFIRM 1 yes") == []
    expect send("second", ["SEND ann b DECLINE 1 no"]) == []
    wait(30s)
    expect send("second", []) == ["REFUSED already-answered 1"]
  })
}

test "whatever fails, an order ends up with one answer, which is any that was seen" {
  with_server(() => {
    take_order()
    seen = simulate(() => ask("SEND ann a CONFIRM 1 yes") + send("ann", []))

    restart_after(:power_loss)
    log_in_office()
    reply = ask("SEND ann b DECLINE 1 no")
    expect log_in("ann", 2, 1) == ["WELCOME 2 2"]
    if reply == ["SENT 1"] {
      expect not seen.has("SENT 1") and not seen.has("NEW 1 CONFIRM 1 yes")
      expect send("ann", ["RESEND 1 1"]) == ["REPEAT 1 DECLINE 1 no"]
    } else {
      expect reply == ["REFUSED already-answered 1"]
      expect send("ann", ["RESEND 1 1"]) == ["REPEAT 1 CONFIRM 1 yes"]
    }
  })
}
