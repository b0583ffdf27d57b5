// What `SESSIONS` shows of each wholesaler.
import server/scenarios { close, set_disk_fault, wait }
import ./scenes {
  ask, log_in, log_in_office, log_in_on, send, start_with_tokens, token, with_server,
}

with scenarios

test "each name that has a token has one line, in byte order" {
  with_server(() => {
    _ = log_in("ann", 1, 1)
    names = ["bo", "émile", "Zed", "bo", "b"]
    start_with_tokens(List.filled_by(5, i => ("{names[i]}", token("{i}"))))
    log_in_office()
    expect ask("SESSIONS")
      == ["SESSIONS 4"] + ["Zed", "b", "bo", "émile"].map(name => "{name} offline 0 0 0 0")
    expect ask("OPEN ann 0") == ["REFUSED unknown-wholesaler"]
    expect ask("SESSIONS bo") == ["BYE malformed", "(closed)"]
  })
}

type End = logout | malformed | too_long | dropped | silent | disk_fails

test "a wholesaler is offline once its connection has ended, in whatever way" {
  with_server(() => {
    _ = log_in("ann", 1, 1)
    expect log_in_on("refused", "ann", 1, 9) == ["BYE too-high 1", "(closed)"]
    log_in_office()
    expect ask("SESSIONS") == ["SESSIONS 2", "ann online 0 0 0 0", "bo offline 0 0 0 0"]

    match each(End.all) {
      :logout => _ = send("ann", ["LOGOUT"])
      :malformed => _ = send("ann", ["HELLO"])
      :too_long => _ = send("ann", ["x".repeat(3_000)])
      :dropped => close("ann")
      :silent => wait(61s)
      :disk_fails => {
        set_disk_fault(:full)
        _ = send("ann", ["NEW 1 ORDER roses"])
      }
    }

    log_in_office()
    expect ask("SESSIONS")[1] == "ann offline 0 0 0 0"
  })
}

test "the end of a connection that was replaced leaves its wholesaler online" {
  with_server(() => {
    log_in_office()
    _ = log_in("ann", 1, 1)
    _ = simulate(only: [], () => log_in_on("second", "ann", 1, 1))
    expect send("ann", []) == ["BYE replaced", "(closed)"]
    expect ask("SESSIONS")[1] == "ann online 0 0 0 0"
    close("second")
    expect ask("SESSIONS")[1] == "ann offline 0 0 0 0"
  })
}

test "missing numbers are those in holes or only announced, and a gap holds no message" {
  with_server(() => {
    log_in_office()
    _ = log_in("ann", 1, 1)
    _ = send("ann", ["NEW 1 ORDER a", "NEW 3 CONFIRM 1 b", "GAP 6 8", "HEARTBEAT 11 1"])
    expect ask("SESSIONS")[1] == "ann online 1 0 5 1"
    _ = send("ann", ["NEW 12 ORDER c", "REPEAT 2 ORDER d"])
    expect ask("SESSIONS")[1] == "ann online 2 0 5 1"
  })
}
