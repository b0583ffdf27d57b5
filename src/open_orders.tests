// What the office is shown of the orders that are open.
import server/scenarios { set_disk_fault }
import ./scenes { ask, log_in, log_in_office, send, send_orders, with_server }

with scenarios

test "an order is listed once it's queued, under its own wholesaler, and with its answer" {
  with_server(() => {
    log_in_office()
    for name in ["ann", "bo"] { _ = log_in(name, 1, 1) }
    _ = send("bo", ["NEW 1 ORDER tulips"])
    _ = send("ann", ["NEW 2 ORDER  60 lilies ", "NEW 3 CONFIRM 2 ok", "NEW 4 ORDER ferns"])
    expect ask("OPEN ann 0") == ["ORDERS 0"]

    _ = send("ann", ["REPEAT 1 ORDER roses"])
    _ = send("office", ["SEND ann a CONFIRM 4 yes", "SEND ann b DECLINE 1 no"])
    open = ["1 declined ORDER roses", "2 unanswered ORDER  60 lilies ", "4 confirmed ORDER ferns"]
    expect ask("OPEN ann 0") == ["ORDERS 3", open[0], open[1], open[2]]
    expect ask("OPEN ann 2") == ["ORDERS 1", open[2]]
    expect ask("OPEN ann 1000000000000000") == ["ORDERS 0"]
    expect ask("OPEN bo 0") == ["ORDERS 1", "1 unanswered ORDER tulips"]
  })
}

test "open orders come in pages, and listing them isn't a fetch" {
  with_server(() => {
    log_in_office()
    _ = log_in("ann", 1, 1)
    send_orders("ann", 300)

    open = List.filled_by(300, i => "{i + 1} unanswered ORDER roses")
    expect ask("OPEN ann 0") == ["ORDERS 256"] + open[..256]
    expect ask("OPEN ann 256") == ["ORDERS 44"] + open[256..]
    expect ask("OPEN ann 300") == ["ORDERS 0"]
    expect ask("ACK 1") == ["REFUSED not-fetched"]
    expect ask("OPEN cy 0") == ["REFUSED unknown-wholesaler"]
  })
}

test "OPEN takes a name, and a number from 0 to 10^15" {
  with_server(() => {
    log_in_office()
    line = each("OPEN", "OPEN ann", "OPEN ann -1", "OPEN ann 1000000000000001", "OPEN ann 0 0")
    expect ask(line) == ["BYE malformed", "(closed)"]
  })
}

test "listing doesn't wait for a write, or show what isn't yet on disk" {
  with_server(() => {
    log_in_office()
    _ = log_in("ann", 1, 1)
    _ = send("ann", ["NEW 1 ORDER roses"])
    set_disk_fault(:slow(10s))
    _ = send("ann", ["NEW 2 ORDER lilies"])
    expect ask("OPEN ann 0") == ["ORDERS 1", "1 unanswered ORDER roses"]
  })
}
