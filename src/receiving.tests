// What the server does with the numbers that a wholesaler sends.
import server/scenarios { power_loss, start }
import ./scenes { log_in, send, with_server }

with scenarios

test "a low number without a repeat mark ends the session, and what came before it is kept" {
  with_server(() => {
    _ = log_in("ann", 1, 1)
    lines = [
      "NEW 1 ORDER a", "NEW 2 ORDER b\r", "REPEAT 2 ORDER b", "NEW 2 ORDER b", "NEW 3 ORDER c",
    ]
    expect send("ann", lines) == ["BYE too-low 3", "(closed)"]

    power_loss()
    start([])
    expect log_in("ann", 2, 1) == ["BYE too-low 3", "(closed)"]
    expect log_in("ann", 3, 1) == ["WELCOME 1 3"]
  })
}

test "a malformed line ends the session, and uses no number" {
  with_server(() => {
    _ = log_in("ann", 1, 1)
    bad = each("NEW 2 ORDER", "NEW 0 ORDER b", "GAP 3 2", "RESEND 0 0", "")
    expect send("ann", ["NEW 1 ORDER a", bad, "NEW 2 ORDER b"]) == ["BYE malformed", "(closed)"]
    expect log_in("ann", 2, 1) == ["WELCOME 1 2"]
  })
}
