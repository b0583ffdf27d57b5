// What a wholesaler is sent, as it happens and in a resend.
import tasks
import server/scenarios { close, wait }
import ./scenes { log_in, log_in_office, offer, post, restart_after, send, with_server }

with scenarios

test "a message goes straight to its wholesaler, and to no other" {
  with_server(() => {
    log_in_office()
    for name in ["ann", "bo"] { _ = log_in(name, 1, 1) }
    tulips = offer(30s, "tulips")
    for message in [tulips, offer(-1s, "lilies"), "ORDER buckets"] { post("ann", message) }

    expect send("ann", []) == ["NEW 1 {tulips}", "GAP 2 2", "NEW 3 ORDER buckets"]
    expect send("bo", []) == []
    expect send("bo", ["RESEND 1 1"]) == ["BYE too-high 1", "(closed)"]
  })
}

test "after a restart, what was missed comes as repeats, with gaps for expired offers" {
  with_server(() => {
    log_in_office()
    _ = log_in("ann", 1, 1)
    post("ann", offer(10s, "tulips"))
    close("ann")
    roses = offer(1h, "roses")
    for message in [offer(10s, "lilies"), "ORDER buckets", roses] { post("ann", message) }

    restart_after(:power_loss)
    wait(10s)
    expect log_in("ann", 1, 1) == ["WELCOME 5 1"]
    expect send("ann", ["RESEND 1 4"]) == ["GAP 1 2", "REPEAT 3 ORDER buckets", "REPEAT 4 {roses}"]
    expect send("ann", ["RESEND 4 5"]) == ["BYE too-high 5", "(closed)"]
  })
}

test "resends of several pages are finished in turn, even after a logout" {
  with_server(() => {
    log_in_office()
    for i in 0..600 { post("ann", "ORDER {i}") }
    expect log_in("ann", 1, 1) == ["WELCOME 601 1"]

    repeats = List.filled_by(600, i => "REPEAT {i + 1} ORDER {i}")
    expect send("ann", ["RESEND 1 600", "RESEND 7 7", "LOGOUT"])
      == repeats + ["REPEAT 7 ORDER 6", "BYE logout", "(closed)"]
  })
}

test "a message that's posted during a login is either announced or sent as new, but not both" {
  with_server(() => {
    log_in_office()
    (_, lines) = simulate(only: [], () => {
      tasks.all(() => post("ann", "ORDER buckets"), () => log_in("ann", 1, 1))
    })

    seen = lines + send("ann", [])
    expect seen == ["WELCOME 2 1"] or seen == ["WELCOME 1 1", "NEW 1 ORDER buckets"]
  })
}
