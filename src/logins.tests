// Who may log in, at which port.
import server/scenarios { connect_to }
import ./scenes {
  ask, log_in, log_in_office, login_line, office_port, queued, send, start_with_tokens,
  start_with_wholesalers, token, with_server,
}

with scenarios

test "a wholesaler logs in and out" {
  with_server(() => {
    expect log_in("ann", 1, 1) == ["WELCOME 1 1"]
    expect send("ann", ["LOGOUT"]) == ["BYE logout", "(closed)"]
  })
}

test "a connection has to begin with a login that has a valid token" {
  with_server(() => {
    expect log_in("eve", 1, 1) == ["BYE denied", "(closed)"]
    expect send("a", ["HELLO", login_line("ann", 1, 1)]) == ["BYE malformed", "(closed)"]
    expect send("b", ["x".repeat(2_049)]) == ["BYE too-long", "(closed)"]
  })
}

test "a token only works at its own port" {
  with_server(() => {
    expect log_in("office", 1, 1) == ["BYE denied", "(closed)"]
    connect_to("ann", office_port)
    expect send("ann", ["LOGIN {token("ann")}"]) == ["BYE denied", "(closed)"]
  })
}

test "the office's commands need the office's login" {
  with_server(() => {
    command =
      each("FETCH 0", "FETCH 0 ann", "ACK 0", "SEND bo a ORDER buckets", "OPEN ann 0", "SESSIONS")
    _ = log_in("ann", 1, 1)
    connect_to("eve", office_port)
    for name in ["ann", "eve"] {
      expect send(name, [command]) == ["BYE malformed", "(closed)"]
    }
  })
}

test "a wholesaler can't have seen more than the server has sent" {
  with_server(() => { expect log_in("ann", 1, 2) == ["BYE too-high 1", "(closed)"] })
}

test "a wholesaler whose token is removed is shut out at the next start, and its orders are kept" {
  with_server(() => {
    _ = log_in("ann", 1, 1)
    _ = send("ann", ["NEW 1 ORDER roses"])
    start_with_wholesalers(["bo"])

    expect log_in("ann", 2, 1) == ["BYE denied", "(closed)"]
    expect log_in("bo", 1, 1) == ["WELCOME 1 1"]
    log_in_office()
    expect queued() == ["1 ann 1 ORDER roses"]
  })
}

test "a removed wholesaler's orders can be answered once its name has a new token" {
  with_server(() => {
    _ = log_in("ann", 1, 1)
    _ = send("ann", ["NEW 1 ORDER 400 roses"])
    start_with_wholesalers(["bo"])
    log_in_office()
    expect ask("SEND ann k DECLINE 1 no") == ["REFUSED unknown-wholesaler"]

    start_with_tokens([("ann", token("new")), ("bo", token("bo"))])
    log_in_office()
    expect ask("OPEN ann 0") == ["ORDERS 1", "1 unanswered ORDER 400 roses"]
    expect ask("SEND ann k DECLINE 1 no") == ["SENT 1"]
    expect log_in("ann", 2, 1) == ["BYE denied", "(closed)"]
    expect log_in("new", 2, 1) == ["WELCOME 2 2"]
  })
}
