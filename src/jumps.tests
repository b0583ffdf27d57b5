// No line may move a session's first unused number up by more than 1,000,000.
import server/scenarios
import ./scenes { log_in, log_in_office, send, with_server }

with scenarios

test "a date in place of a number is refused, and the session goes on from the line before it" {
  with_server(() => {
    _ = log_in("ann", 1, 1)
    lines = ["NEW 1 ORDER 400 roses", "NEW 20270108 ORDER 60 lilies", "NEW 2 ORDER 10 ferns"]
    expect send("ann", lines) == ["BYE jumped 2", "(closed)"]

    expect log_in("ann", 2, 1) == ["WELCOME 1 2"]
    log_in_office()
    expect send("office", ["FETCH 0"]) == ["ITEMS 1", "1 ann 1 ORDER 400 roses"]
  })
}

test "every kind of line may use up a million numbers, and no more" {
  with_server(() => {
    expect log_in("ann", 1_000_002, 1) == ["BYE jumped 1", "(closed)"]
    lines = [
      "NEW 1000001 ORDER x",
      "REPEAT 1000001 ORDER x",
      "GAP 1 1000001",
      "HEARTBEAT 1000002 1",
    ]
    for line in lines {
      expect log_in("ann", 1, 1) == ["WELCOME 1 1"]
      expect send("ann", [line]) == ["BYE jumped 1", "(closed)"]
    }

    expect log_in("ann", 1_000_001, 1) == ["WELCOME 1 1", "RESEND 1 1000000"]
    expect send("ann", ["NEW 2000000 ORDER x"]) == ["RESEND 1000001 1999999"]
  })
}

test "the limit is for each line, even if several are read together" {
  with_server(() => {
    _ = log_in("ann", 1, 1)
    lines = ["GAP 1 1000000", "GAP 1000001 2000000", "NEW 1000000000000000 ORDER x"]
    expect send("ann", lines) == ["BYE jumped 2000001", "(closed)"]
    expect log_in("ann", 2_000_001, 1) == ["WELCOME 1 2000001"]
  })
}
