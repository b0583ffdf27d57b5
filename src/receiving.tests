// What the server does with the numbers that a wholesaler sends.
import tasks
import server/scenarios { wait }
import ./scenes {
  ask, log_in, log_in_office, offer, post, queued, restart_after, send, with_server,
}

with scenarios

test "a low number without a repeat mark ends the session, and what came before it is kept" {
  with_server(() => {
    _ = log_in("ann", 1, 1)
    lines = [
      "NEW 1 ORDER a", "NEW 2 ORDER b\r", "REPEAT 2 ORDER b", "NEW 2 ORDER b", "NEW 3 ORDER c",
    ]
    expect send("ann", lines) == ["BYE too-low 3", "(closed)"]

    restart_after(:power_loss)
    expect log_in("ann", 2, 1) == ["BYE too-low 3", "(closed)"]
    expect log_in("ann", 3, 1) == ["WELCOME 1 3"]
  })
}

test "a repeat that differs from its original ends the session, and the original stands" {
  with_server(() => {
    _ = log_in("ann", 1, 1)
    expect send("ann", ["NEW 1 ORDER a", "REPEAT 1 ORDER b"]) == ["BYE conflict 1", "(closed)"]
    log_in_office()
    expect queued() == ["1 ann 1 ORDER a"]
  })
}

test "an offer's repeat has to name the same moment, however it's written" {
  with_server(() => {
    _ = log_in("ann", 1, 1)
    expect send("ann", ["NEW 1 OFFER 2001-01-01T01:00:00+01:00 crates"]) == []
    expect send("ann", ["REPEAT 1 OFFER 2001-01-01T00:00:00Z crates"]) == []
    expect send("ann", ["REPEAT 1 OFFER 2001-01-01T01:00:00Z crates"])
      == ["BYE conflict 1", "(closed)"]

    log_in_office()
    expect ask("FETCH 0") == ["ITEMS 1", "1 ann 1 OFFER 2001-01-01T00:00:00.000Z crates"]
  })
}

test "a malformed line ends the session, and uses no number" {
  with_server(() => {
    _ = log_in("ann", 1, 1)
    bad = each("NEW 2 ORDER", "NEW 0 ORDER b", "GAP 3 2", "RESEND 0 0", "")
    expect send("ann", ["NEW 1 ORDER a", bad, "NEW 2 ORDER b"]) == ["BYE malformed", "(closed)"]
    expect log_in("ann", 2, 1) == ["WELCOME 1 2"]
  })
}

test "each hole is asked for once, as it opens" {
  with_server(() => {
    _ = log_in("ann", 1, 1)
    expect send("ann", ["NEW 3 ORDER c"]) == ["RESEND 1 2"]
    expect send("ann", ["NEW 4 ORDER d", "REPEAT 1 ORDER a"]) == []
    expect send("ann", ["NEW 6 ORDER f", "GAP 8 9"]) == ["RESEND 5 5", "RESEND 7 7"]
  })
}

test "both directions recover at once, and early arrivals outlast a restart" {
  with_server(() => {
    log_in_office()
    _ = log_in("ann", 1, 1)
    expect send("ann", ["NEW 1 ORDER a", "NEW 3 ORDER c"]) == ["RESEND 2 2"]
    for message in [offer(5s, "tulips"), "CONFIRM 1 ok"] { post("ann", message) }

    restart_after(:power_loss)
    wait(5s)
    log_in_office()
    expect log_in("ann", 6, 1) == ["WELCOME 3 2", "RESEND 2 2", "RESEND 4 5"]

    // The server answers although its own requests are still open.
    expect send("ann", ["NEW 6 ORDER f", "RESEND 1 2"]) == ["GAP 1 1", "REPEAT 2 CONFIRM 1 ok"]
    expect queued() == ["1 ann 1 ORDER a"]

    expect send("ann", ["REPEAT 2 ORDER b", "GAP 4 5", "HEARTBEAT 7 3"]) == ["HEARTBEAT 3 7"]
    expect queued() == ["1 ann 1 ORDER a", "2 ann 2 ORDER b", "3 ann 3 ORDER c", "4 ann 6 ORDER f"]
  })
}

test "a heartbeat compares numbers as a login does" {
  with_server(() => {
    expect log_in("ann", 2, 1) == ["WELCOME 1 1", "RESEND 1 1"]
    expect send("ann", ["HEARTBEAT 3 1"]) == ["HEARTBEAT 1 1", "RESEND 1 2"]
    expect send("ann", ["GAP 1 2", "HEARTBEAT 2 1"]) == ["BYE too-low 3", "(closed)"]
  })
}

test "a wholesaler that's silent for a minute is dropped, whatever it's sent" {
  with_server(() => {
    _ = log_in("ann", 1, 1)
    wait(50s)
    expect send("ann", ["HEARTBEAT 1 1"]) == ["HEARTBEAT 1 1"]
    wait(50s)
    log_in_office()
    post("ann", "ORDER buckets")
    expect send("ann", []) == ["NEW 1 ORDER buckets"]
    wait(11s)
    expect send("ann", []) == ["BYE silent", "(closed)"]
  })
}
