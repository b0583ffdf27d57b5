// Checks that a long history doesn't slow the built server's replies to the office.
import tasks
import ./harness { Client, crowd_size, log_in, log_in_office, timed, with_server }

fn main() {
  with_server("closed", () => timed("closed orders", pile_up_closed_orders))
  with_server("desks", () => timed("desks", pile_up_anns_items))
}

// The quickest of many tries isn't thrown off by a busy machine.
fn quickest_time<E>(work: fn() fails E) -> Duration {
  var quickest = forever
  for _ in 0..50 {
    began = Clock.monotonic()
    work()
    quickest = min(quickest, Clock.monotonic() - began)
  }

  quickest
}

// Returns Ann's line in `SESSIONS`, which comes first.
fn anns_summary(edit office: Client) -> Text {
  office.send(["SESSIONS"])
  office.expect_line("SESSIONS {crowd_size + 1}")
  summary = office.read_line()
  for _ in 0..crowd_size { _ = office.read_line() }
  summary
}

// Times `OPEN` and `SESSIONS` when just Ann's first order is open.
fn time_reports(edit office: Client) -> Duration {
  quickest_time(() => {
    office.send(["OPEN ann 0"])
    office.expect_line("ORDERS 1")
    office.expect_line("1 unanswered ORDER roses")
    if anns_summary(edit office) != "ann online 1 0 0 0" { panic("Ann should have one open order") }
  })
}

// Fifty desks share the work, so that they share their writes to disk.
fn confirm_orders(first: Int, count: Int) {
  _ = tasks.map_index(50, desk => {
    var office = log_in_office()
    for order in first + desk..first + count by 50 {
      office.send(["SEND ann {order} CONFIRM {order} yes"])
      if not office.read_line().starts_with("SENT ") { panic("order {order} wasn't confirmed") }
    }
  })
}

// On an empty journal, one heartbeat closes 50,000 orders, and leaves the first open.
fn pile_up_closed_orders() {
  var office = log_in_office()
  var ann = log_in("ann")
  ann.send(["NEW 1 ORDER roses", "HEARTBEAT 2 1"])
  ann.expect_line("HEARTBEAT 1 2")
  alone = time_reports(edit office)

  ann.send(List.filled_by(50_000, i => "NEW {i + 2} ORDER roses") + ["HEARTBEAT 50002 1"])
  ann.expect_line("HEARTBEAT 1 50002")
  for first in 2..=50_001 by 5_000 {
    confirm_orders(first, 5_000)
    for _ in 0..5_000 { _ = ann.read_line() }
    ann.send(["HEARTBEAT 50002 1"])  // Or she'd be dropped as silent on a slow disk.
    ann.expect_line("HEARTBEAT {first + 4_999} 50002")
  }

  if anns_summary(edit office) != "ann online 1 50000 0 0" { panic("an answer isn't counted") }
  ann.send(["HEARTBEAT 50002 50001"])
  ann.expect_line("HEARTBEAT 50001 50002")

  piled_up = time_reports(edit office)
  Log.line("OPEN and SESSIONS: {alone} alone, and {piled_up} with the closed orders")
  if piled_up > alone * 10 { panic("closed orders slow the office down") }
}

// Times a fetch that finds just w0's order.
fn time_fetch(edit desk: Client, command: Str) -> Duration {
  quickest_time(() => {
    desk.send([command])
    desk.expect_line("ITEMS 1")
    desk.expect_line("1 w0 1 ORDER palms")
  })
}

// On an empty journal, one order waits while Ann sends 100,000, and while her desk takes them.
fn pile_up_anns_items() {
  var office = log_in_office()
  var other = log_in("w0")
  other.send(["NEW 1 ORDER palms", "HEARTBEAT 2 1"])
  other.expect_line("HEARTBEAT 1 2")
  alone = time_fetch(edit office, "FETCH 0 w0")

  var ann = log_in("ann")
  var desk = log_in_office()
  ann.send(List.filled_by(300, i => "NEW {i + 1} ORDER roses"))
  _ = desk.take_items(300, wholesaler: "ann")
  past_a_page = time_fetch(edit office, "FETCH 0")

  ann.send(List.filled_by(100_000, i => "NEW {i + 301} ORDER roses") + ["HEARTBEAT 100301 1"])
  ann.expect_line("HEARTBEAT 1 100301")
  among_many = time_fetch(edit office, "FETCH 0 w0")
  Log.line("FETCH by name: {alone} alone, and {among_many} among Ann's items")
  if among_many > alone * 10 { panic("another wholesaler's items slow a desk down") }

  _ = desk.take_items(100_000, wholesaler: "ann")
  past_many = time_fetch(edit desk, "FETCH 0")
  Log.line("FETCH: {past_a_page} once Ann's desk has taken 300, and {past_many} after the rest")
  if past_many > past_a_page * 10 { panic("items that a desk has taken slow the office down") }
}
