// The `out` of a login or a heartbeat announces the numbers below it, which then count as used.
import server/scenarios { kill, start }
import ./scenes { log_in, log_in_office, send, with_server }

with scenarios

test "the numbers that a login announces are still owed after a crash" {
  with_server(() => {
    expect log_in("ann", 5, 1) == ["WELCOME 1 1", "RESEND 1 4"]
    kill()
    start([])
    for next_out in [1, 4] {
      expect log_in("ann", next_out, 1) == ["BYE too-low 5", "(closed)"]
    }

    expect log_in("ann", 5, 1) == ["WELCOME 1 1", "RESEND 1 4"]
    lines = ["REPEAT 1 ORDER 400 roses", "GAP 2 3", "NEW 4 ORDER 60 lilies", "HEARTBEAT 5 1"]
    expect send("ann", lines) == ["HEARTBEAT 1 5"]
    log_in_office()
    expect send("office", ["FETCH 0"])
      == ["ITEMS 2", "1 ann 1 ORDER 400 roses", "2 ann 4 ORDER 60 lilies"]
  })
}

test "so are a heartbeat's, and every too-low gives the first unused number" {
  with_server(() => {
    _ = log_in("ann", 1, 1)
    expect send("ann", ["NEW 1 ORDER 400 roses", "HEARTBEAT 4 1"])
      == ["HEARTBEAT 1 2", "RESEND 2 3"]
    expect send("ann", ["NEW 1 ORDER 400 roses"]) == ["BYE too-low 4", "(closed)"]

    kill()
    start([])
    expect log_in("ann", 2, 1) == ["BYE too-low 4", "(closed)"]
    expect log_in("ann", 4, 1) == ["WELCOME 1 2", "RESEND 2 3"]
    expect send("ann", ["HEARTBEAT 3 1"]) == ["BYE too-low 4", "(closed)"]
  })
}

test "a refused login or heartbeat announces nothing" {
  with_server(() => {
    for next_out in [9, 5_000_000] {
      expect log_in("ann", next_out, 7) == ["BYE too-high 1", "(closed)"]
    }

    expect log_in("ann", 1, 1) == ["WELCOME 1 1"]
    expect send("ann", ["HEARTBEAT 9 7"]) == ["BYE too-high 1", "(closed)"]
    expect log_in("ann", 1, 1) == ["WELCOME 1 1"]
  })
}
