// The `out` of a login or a heartbeat announces the numbers below it, which then count as used.
import tasks
import server/scenarios { set_disk_fault }
import ./scenes { log_in, log_in_office, log_in_on, restart_after, send, with_server }

with scenarios

test "the numbers that a login announces are still owed after a crash" {
  with_server(() => {
    expect log_in("ann", 5, 1) == ["WELCOME 1 1", "RESEND 1 4"]
    restart_after(:kill)
    for next_out in [1, 4] {
      expect log_in("ann", next_out, 1) == ["BYE too-low 5", "(closed)"]
    }

    expect log_in("ann", 5, 1) == ["WELCOME 1 1", "RESEND 1 4"]
    lines = ["REPEAT 1 ORDER 400 roses", "GAP 2 3", "NEW 4 ORDER 60 lilies", "HEARTBEAT 5 1"]
    expect send("ann", lines) == ["HEARTBEAT 1 5"]
    log_in_office()
    expect send("office", ["FETCH 0"])
      == ["ITEMS 2", "1 ann 1 ORDER 400 roses", "2 ann 4 ORDER 60 lilies"]
  })
}

test "a heartbeat's announcement outlasts a crash, and every too-low gives the first unused number" {
  with_server(() => {
    _ = log_in("ann", 1, 1)
    expect send("ann", ["NEW 1 ORDER 400 roses", "HEARTBEAT 4 1"])
      == ["HEARTBEAT 1 2", "RESEND 2 3"]
    expect send("ann", ["NEW 1 ORDER 400 roses"]) == ["BYE too-low 4", "(closed)"]

    restart_after(:kill)
    expect log_in("ann", 2, 1) == ["BYE too-low 4", "(closed)"]
    expect log_in("ann", 4, 1) == ["WELCOME 1 2", "RESEND 2 3"]
    expect send("ann", ["HEARTBEAT 3 1"]) == ["BYE too-low 4", "(closed)"]
  })
}

test "a refused login or heartbeat announces nothing" {
  with_server(() => {
    for next_out in [9, 5_000_000] {
      expect log_in("ann", next_out, 7) == ["BYE too-high 1", "(closed)"]
    }

    expect log_in("ann", 1, 1) == ["WELCOME 1 1"]
    expect send("ann", ["HEARTBEAT 9 7"]) == ["BYE too-high 1", "(closed)"]
    expect log_in("ann", 1, 1) == ["WELCOME 1 1"]
  })
}

test "a heartbeat only needs the disk if it announces something new" {
  with_server(() => {
    _ = log_in("ann", 1, 1)

    // Her last number has either been announced, or arrived with no announcement.
    _ = send("ann", [each("HEARTBEAT 3 1", "NEW 2 ORDER b")])
    set_disk_fault(:full)
    expect send("ann", ["HEARTBEAT 3 1"])[0] == "HEARTBEAT 1 1"
    expect send("ann", ["HEARTBEAT 4 1"]) == ["BYE down", "(closed)"]
  })
}

test "when a heartbeat races a login with a lower out, just one of them is accepted" {
  with_server(() => {
    _ = log_in("ann", 1, 1)
    replies = simulate(only: [], () => {
      tasks.all(() => send("ann", ["HEARTBEAT 5 1"]), () => log_in_on("second", "ann", 2, 1))
    })

    if replies.0 == ["BYE replaced", "(closed)"] {
      expect replies.1 == ["WELCOME 1 1", "RESEND 1 1"]
      expect log_in("ann", 1, 1) == ["BYE too-low 2", "(closed)"]
    } else {
      expect replies == (["HEARTBEAT 1 1", "RESEND 1 4"], ["BYE too-low 5", "(closed)"])
      expect log_in("ann", 1, 1) == ["BYE too-low 5", "(closed)"]
    }
  })
}

test "whatever fails, an announcement that was answered holds" {
  with_server(() => {
    _ = log_in("ann", 1, 1)
    is_login = each(true, false)
    reply =
      simulate(() => if is_login { log_in("ann", 5, 1) } else { send("ann", ["HEARTBEAT 5 1"]) })
    was_answered = reply.has(if is_login { "WELCOME 1 1" } else { "HEARTBEAT 1 1" })

    restart_after(:power_loss)
    later = log_in("ann", 1, 1)
    expect later == ["BYE too-low 5", "(closed)"] or (later == ["WELCOME 1 1"] and not was_answered)
  })
}
