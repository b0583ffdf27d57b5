// One morning, in which the office follows each order from the queue to its receipt.
import server/scenarios
import ./scenes { ask, log_in, log_in_office, log_in_on, restart_after, send, with_server }

with scenarios

fn answer_anns_orders() {
  _ = log_in("ann", 1, 1)
  _ = send("ann", [
    "NEW 1 ORDER 400 roses",
    "NEW 2 ORDER 60 lilies",
    "NEW 3 OFFER 2999-01-01T00:00:00Z 9 crates",
    "NEW 4 ORDER 10 ferns",
  ])
  expect ask("FETCH 0")[0] == "ITEMS 4"
  expect ask("ACK 4") == ["ACKED 4"]
  expect ask("SEND ann o OFFER 2001-01-01T00:00:00Z tulips") == ["SENT 1"]
  expect ask("SEND ann a CONFIRM 1 first truck") == ["SENT 2"]
  expect ask("SEND ann b DECLINE 2 sold out") == ["SENT 3"]
  expect send("ann", []) == ["GAP 1 1", "NEW 2 CONFIRM 1 first truck", "NEW 3 DECLINE 2 sold out"]
  expect ask("OPEN ann 0") == [
    "ORDERS 3",
    "1 confirmed ORDER 400 roses",
    "2 declined ORDER 60 lilies",
    "4 unanswered ORDER 10 ferns",
  ]
  expect ask("SESSIONS") == ["SESSIONS 2", "ann online 1 2 0 0", "bo offline 0 0 0 0"]
}

fn try_other_answers() {
  expect ask("SEND ann c DECLINE 1 x") == ["REFUSED already-answered 2"]
  expect ask("SEND ann c CONFIRM 2 x") == ["REFUSED already-answered 3"]
  expect ask("SEND ann b DECLINE 2 sold out") == ["SENT 3"]
  expect ask("SEND ann a DECLINE 1 x") == ["REFUSED key-reused"]
  expect ask("SEND ann c DECLINE 3 x") == ["REFUSED no-such-order"]
  expect ask("SEND bo c DECLINE 4 x") == ["REFUSED no-such-order"]
  expect send("ann", []) == []
}

fn take_anns_receipts() {
  expect send("ann", ["HEARTBEAT 5 3"]) == ["HEARTBEAT 4 5"]
  expect send("ann", ["HEARTBEAT 4 4"]) == ["BYE too-low 5", "(closed)"]
  restart_after(:kill)
  log_in_office()
  expect ask("SESSIONS")[1] == "ann offline 1 1 0 0"

  expect log_in("ann", 5, 1) == ["WELCOME 4 5"]
  expect send("ann", ["RESEND 1 3"])
    == ["GAP 1 1", "REPEAT 2 CONFIRM 1 first truck", "REPEAT 3 DECLINE 2 sold out"]
  expect ask("OPEN ann 0")
    == ["ORDERS 2", "2 declined ORDER 60 lilies", "4 unanswered ORDER 10 ferns"]

  expect log_in_on("second", "ann", 5, 4) == ["WELCOME 4 5"]
  expect send("ann", []) == ["BYE replaced", "(closed)"]
  expect ask("SESSIONS")[1] == "ann online 1 0 0 0"
  expect ask("SEND ann c DECLINE 1 x") == ["REFUSED already-answered 2"]
}

fn recover_bos_order() {
  expect log_in("bo", 4, 1) == ["WELCOME 1 1", "RESEND 1 3"]
  _ = send("bo", ["NEW 4 ORDER 5 palms", "REPEAT 2 DECLINE 4 no room"])
  expect ask("SESSIONS")[2] == "bo online 0 0 2 2"
  expect ask("OPEN bo 0") == ["ORDERS 0"]
  expect ask("SEND bo d CONFIRM 4 x") == ["REFUSED no-such-order"]

  _ = send("bo", ["GAP 1 3"])
  expect ask("FETCH 0") == ["ITEMS 2", "5 bo 2 DECLINE 4 no room", "6 bo 4 ORDER 5 palms"]
  expect send("bo", ["REPEAT 3 DECLINE 4 x"]) == ["BYE conflict 3", "(closed)"]
  expect ask("SESSIONS")[2] == "bo offline 1 0 0 0"
}

test "orders are followed through answers, refusals, a crash, a takeover and a recovery" {
  with_server(() => {
    log_in_office()
    answer_anns_orders()
    try_other_answers()
    take_anns_receipts()
    recover_bos_order()
  })
}
