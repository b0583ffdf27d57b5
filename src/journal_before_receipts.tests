// A journal that was written by the last build that had no receipts. The room that the store sets
// aside is left out.
//
// Ann sent orders 1 and 2. The office confirmed the first twice, and her last login had `in` 3. Bo
// sent `CONFIRM 2 ok`, order 2 and order 4, which is held. The office sent him an order, and then
// confirmed his first. The whole queue was acknowledged.
import server/scenarios { start }
import ./scenes {
  ask, log_in, log_in_office, restart_after, send, start_with_wholesalers, with_server,
}

with scenarios

const journal = embed "../test/journal_before_receipts/"

fn expect_old_orders() {
  log_in_office()
  expect ask("OPEN ann 0")
    == ["ORDERS 2", "1 confirmed ORDER 400 roses", "2 unanswered ORDER 60 lilies"]
  expect ask("OPEN bo 0") == ["ORDERS 1", "2 confirmed ORDER 5 palms"]
  expect ask("SESSIONS") == ["SESSIONS 2", "ann offline 1 1 0 0", "bo offline 0 1 1 1"]
  expect ask("SEND ann c DECLINE 1 x") == ["REFUSED already-answered 1"]
}

test "an old journal's first confirmations are answers, which the next login receives" {
  with_server(journal, () => {
    expect_old_orders()
    expect ask("SEND ann b CONFIRM 1 again") == ["SENT 2"]
    expect log_in("ann", 3, 2) == ["WELCOME 3 3"]
    expect send("ann", ["RESEND 2 2"]) == ["REPEAT 2 CONFIRM 1 again"]
    expect ask("OPEN ann 0") == ["ORDERS 1", "2 unanswered ORDER 60 lilies"]

    _ = log_in("bo", 5, 1)
    _ = send("bo", ["GAP 3 3"])
    restart_after(:kill)
    log_in_office()
    expect ask("SESSIONS") == ["SESSIONS 2", "ann offline 1 0 0 0", "bo offline 1 1 0 0"]
  })
}

test "the orders of a wholesaler that has no token at the first start are followed too" {
  with_server(journal, autostart: false, () => {
    start_with_wholesalers(["bo"])
    start_with_wholesalers(["ann", "bo"])
    expect_old_orders()
  })
}

test "whatever fails in the first start on an old journal, a later one finishes the job" {
  with_server(journal, autostart: false, () => {
    simulate(() => start([]))
    restart_after(:power_loss)
    expect_old_orders()
  })
}
