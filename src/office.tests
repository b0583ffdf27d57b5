// Numbering the office's messages, and ending its connection. Its other work is in answers.tests,
// office_queue.tests, open_orders.tests and summary.tests.
import tasks
import server/scenarios { set_disk_fault, wait }
import ./scenes { ask, log_in, log_in_office, restart_after, send, with_server }

with scenarios

test "each wholesaler's messages are numbered from 1, through a power failure" {
  with_server(() => {
    log_in_office()
    expect ask("SEND ann a ORDER buckets") == ["SENT 1"]
    expect ask("SEND bo a ORDER trolleys") == ["SENT 1"]
    expect ask("SEND eve a ORDER trolleys") == ["REFUSED unknown-wholesaler"]

    restart_after(:power_loss)
    log_in_office()
    expect ask("SEND ann b ORDER buckets") == ["SENT 2"]
    expect log_in("ann", 1, 1) == ["WELCOME 3 1"]
  })
}

test "a message that's sent again under its key keeps its number" {
  with_server(() => {
    log_in_office()
    for _ in 0..2 { expect ask("SEND ann a ORDER buckets") == ["SENT 1"] }
    expect ask("SEND ann a ORDER trolleys") == ["REFUSED key-reused"]
    expect ask("SEND ann b ORDER trolleys") == ["SENT 2"]
  })
}

test "a retry may write its offer's time another way, and the wholesaler gets it once, in UTC" {
  with_server(() => {
    _ = log_in("ann", 1, 1)
    log_in_office()
    expect ask("SEND ann k OFFER 2999-01-01T01:00:00+01:00 tulips") == ["SENT 1"]
    expect ask("SEND ann k OFFER 2999-01-01T00:00:00Z tulips") == ["SENT 1"]
    expect send("ann", []) == ["NEW 1 OFFER 2999-01-01T00:00:00.000Z tulips"]
  })
}

test "a key may have 64 bytes, however few characters that is, and a longer one uses no number" {
  with_server(() => {
    key = "é".repeat(32)
    log_in_office()
    expect ask("SEND ann {key} ORDER buckets") == ["SENT 1"]
    expect ask("SEND ann {key}x ORDER buckets") == ["BYE malformed", "(closed)"]

    log_in_office()
    expect ask("SEND ann k ORDER buckets") == ["SENT 2"]
  })
}

test "a message that can't be journaled gets no number" {
  with_server(() => {
    log_in_office()
    set_disk_fault(:full)
    expect ask("SEND ann a ORDER buckets") == ["BYE down", "(closed)"]

    set_disk_fault(:ok)
    log_in_office()
    expect ask("SEND ann b ORDER trolleys") == ["SENT 1"]
  })
}

test "desks that send at once get different numbers, unless they use the same key" {
  with_server(() => {
    for desk in 0..3 { log_in_office("desk-{desk}") }
    replies = simulate(only: [], () => {
      tasks.map_index(3, desk => send("desk-{desk}", ["SEND ann {desk % 2} ORDER x"])[0])
    })

    expect replies[..2].sorted() == ["SENT 1", "SENT 2"] and replies[2] == replies[0]
  })
}

test "nobody hears of a message before it's on disk, even through a retry of its key" {
  with_server(() => {
    for desk in ["office", "second"] { log_in_office(desk) }
    _ = log_in("ann", 1, 1)
    (details, reply) = each(("buckets", "SENT 1"), ("trolleys", "REFUSED key-reused"))

    set_disk_fault(:slow(10s))
    expect ask("SEND ann a ORDER buckets") == []
    expect send("second", ["SEND ann a ORDER {details}"]) == []
    expect send("ann", ["HEARTBEAT 1 1"]) == ["HEARTBEAT 1 1"]

    wait(30s)
    expect send("second", []) == [reply]
    expect send("ann", []) == ["NEW 1 ORDER buckets"]
  })
}

test "a logout or a malformed line ends the office's connection, and later lines aren't run" {
  with_server(() => {
    log_in_office()
    (line, goodbye) =
      each(("LOGOUT", "BYE logout"), ("HELLO", "BYE malformed"), ("FETCH 61", "BYE malformed"))
    expect send("office", [line, "SEND ann a ORDER buckets"]) == [goodbye, "(closed)"]
    expect log_in("ann", 1, 1) == ["WELCOME 1 1"]
  })
}
