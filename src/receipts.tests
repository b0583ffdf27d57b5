// The `in` of a login or a heartbeat is a receipt for the answers below it, which closes their
// orders.
import tasks
import server/scenarios { main_host, set_disk_fault, wait }
import ./scenes { ask, log_in, log_in_office, log_in_on, restart_after, send, with_server }

with scenarios

// Ann sends orders 1 and 2. The office declines the second, and then confirms the first.
fn answer_two_orders() {
  log_in_office()
  _ = log_in("ann", 1, 1)
  _ = send("ann", ["NEW 1 ORDER roses", "NEW 2 ORDER lilies"])
  expect send("office", ["SEND ann a DECLINE 2 no", "SEND ann b CONFIRM 1 yes"])
    == ["SENT 1", "SENT 2"]
  expect send("ann", []) == ["NEW 1 DECLINE 2 no", "NEW 2 CONFIRM 1 yes"]
}

// The numbers of Ann's open orders.
fn open() -> List<Text> { ask("OPEN ann 0")[1..].map(line => "{line.cut(' ').0}") }

// Ann gives her numbers in a login or a heartbeat.
fn give(is_login: Bool, next_out: Int, next_in: Int) -> List<Text> {
  if is_login {
    log_in("ann", next_out, next_in)
  } else {
    send("ann", ["HEARTBEAT {next_out} {next_in}"])
  }
}

test "an order is closed by an `in` above its answer, and a lower one doesn't reopen it" {
  with_server(() => {
    answer_two_orders()
    is_login = each(true, false)
    for (next_in, left) in [(1, "1 2"), (2, "1"), (1, "1"), (3, ""), (2, "")] {
      expect give(is_login, 3, next_in) == [if is_login { "WELCOME 3 3" } else { "HEARTBEAT 3 3" }]
      expect open().join(" ") == left
    }

    restart_after(:power_loss)
    log_in_office()
    expect open() == []
    expect ask("SEND ann c DECLINE 1 no") == ["REFUSED already-answered 2"]
  })
}

test "a refused line is no receipt" {
  with_server(() => {
    answer_two_orders()
    (next_out, next_in, reason) =
      each((2, 3, "too-low 3"), (3, 4, "too-high 3"), (2_000_000, 3, "jumped 3"))
    expect give(each(true, false), next_out, next_in) == ["BYE {reason}", "(closed)"]
    expect open() == ["1", "2"]
  })
}

test "a heartbeat that races a takeover is a receipt only if it's answered" {
  with_server(() => {
    answer_two_orders()
    (reply, _) = simulate(only: [], () => {
      tasks.all(() => send("ann", ["HEARTBEAT 3 3"]), () => log_in_on("second", "ann", 3, 1))
    })

    expect open().size == if reply.has("HEARTBEAT 3 3") { 0 } else { 2 }
  })
}

test "a heartbeat waits for the disk only if it has something new" {
  with_server(() => {
    answer_two_orders()
    _ = send("ann", ["HEARTBEAT 3 2"])
    set_disk_fault(:slow(10s))
    expect send("ann", ["HEARTBEAT 3 2", "HEARTBEAT 3 1"]) == ["HEARTBEAT 3 3", "HEARTBEAT 3 3"]
    expect send("ann", ["HEARTBEAT 3 3"]) == []
    expect open() == ["1"]

    wait(30s)
    expect send("ann", []) == ["HEARTBEAT 3 3"]
    expect open() == []
  })
}

test "on a full disk, a heartbeat with no new `out` is answered, and a later one is the receipt" {
  with_server(() => {
    answer_two_orders()
    set_disk_fault(:full)
    for _ in 0..2 { expect send("ann", ["HEARTBEAT 3 3"]) == ["HEARTBEAT 3 3"] }
    expect open() == ["1", "2"]

    set_disk_fault(:ok)
    wait(5s)  // The store finds that it has room again in this time.
    expect send("ann", ["HEARTBEAT 3 3"]) == ["HEARTBEAT 3 3"]
    expect open() == []
  })
}

test "a journal that has reached the limit on a file's size counts as a full disk" {
  with_server(() => {
    answer_two_orders()

    // This disk can't cut a file back to a size over its limit, so that's just past the last write.
    log = scenarios.read_file_bytes("data/state.1") else panic("the journal has moved")
    written = log.find_last_where(byte => byte != 0) else panic("the journal is empty")
    main_host().edit_disk(disk => { disk.max_file_size = written + 10 })
    expect send("ann", ["HEARTBEAT 3 3"]) == ["HEARTBEAT 3 3"]
    expect open() == ["1", "2"]
  })
}

test "an unsaved receipt gets BYE down in a login, with a new `out`, or after a disk error" {
  with_server(() => {
    answer_two_orders()
    (fault, is_login, next_out) = each<(scenarios.DiskFault, Bool, Int)>(
      (:full, false, 4),
      (:full, true, 3),
      (:error, false, 3),
    )
    set_disk_fault(fault)
    expect give(is_login, next_out, 3) == ["BYE down", "(closed)"]
  })
}

test "whatever fails, a receipt counts whole or not at all, and holds if it was answered" {
  with_server(() => {
    answer_two_orders()

    // The heartbeat has a new `out`, so not even a full disk excuses it.
    is_login = each(true, false)
    reply = simulate(() => give(is_login, 4, 3))
    was_answered = reply.has(if is_login { "WELCOME 3 3" } else { "HEARTBEAT 3 3" })

    restart_after(:power_loss)
    log_in_office()
    left = open()
    expect left == [] or (left == ["1", "2"] and not was_answered)
  })
}
