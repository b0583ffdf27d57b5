// Fetching and acknowledging the queue's items. A desk is one of the office's connections.
import tasks
import server/scenarios { wait }
import ./scenes {
  ask, empty_queue, log_in, log_in_office, queue_four, restart_after, send, send_orders,
  start_with_wholesalers, with_server,
}

with scenarios

const roses = "1 ann 1 ORDER 400 roses"
const lilies = "2 ann 2 ORDER 60 lilies"
const palms = "3 bo 1 ORDER 5 palms"
const no_room = "4 ann 3 DECLINE 7 no room"

// Ann, Bo and the office are logged in, and Cy has a token.
fn with_desks(scene: fn()) {
  with_server(autostart: false, () => {
    start_with_wholesalers(["ann", "bo", "cy"])
    for name in ["ann", "bo"] { _ = log_in(name, 1, 1) }
    log_in_office()
    scene()
  })
}

// Ann's items, as long as their ids are their numbers.
fn anns_page(first: Int, count: Size) -> List<Text> {
  ["ITEMS {count}"] + List.filled_by(count, i => "{first + i} ann {first + i} ORDER roses")
}

// ## Fetching

test "a fetch by name shows just that wholesaler's items, with the queue's ids" {
  with_desks(() => {
    queue_four()
    expect ask("FETCH 0 ann") == ["ITEMS 3", roses, lilies, no_room]
    expect ask("FETCH 0 bo") == ["ITEMS 1", palms]
    expect ask("FETCH 0 cy") == ["ITEMS 0"]
    expect ask("FETCH 0") == ["ITEMS 4", roses, lilies, palms, no_room]

    log_in_office()
    expect ask("FETCH 0 ann") == ["ITEMS 3", roses, lilies, no_room]
    expect ask("ACK 2") == ["ACKED 2"]
    expect ask("FETCH 0 ann") == ["ITEMS 1", no_room]

    restart_after(:kill)
    log_in_office()
    expect ask("FETCH 0") == ["ITEMS 2", palms, no_room]
  })
}

test "a fetch by name has pages of its own, however many of the others' items are waiting" {
  with_desks(() => {
    send_orders("ann", 300)
    _ = send("bo", ["NEW 1 ORDER 5 palms"])
    expect ask("FETCH 0 bo") == ["ITEMS 1", "301 bo 1 ORDER 5 palms"]

    log_in_office()
    expect ask("FETCH 0 ann") == anns_page(1, 256)
    expect ask("ACK 257") == ["REFUSED not-fetched"]
    expect ask("ACK 256") == ["ACKED 256"]
    expect ask("FETCH 0 ann") == anns_page(257, 44)
  })
}

test "a fetch with no name fills its page, past the items that a desk has taken" {
  with_desks(() => {
    _ = log_in("cy", 1, 1)
    var left = List<Text>()
    for turn, name in ["cy", "bo", "ann", "bo", "cy", "ann"] {
      first = turn / 3 * 100 + 1
      send_orders(name, 100, first)
      if name == "bo" { continue }
      left += List.filled_by(100, i => "{turn * 100 + i + 1} {name} {first + i} ORDER roses")
    }

    _ = send("office", ["FETCH 0 bo", "ACK 400"])
    expect ask("FETCH 0")[1..] == left[..256]
    expect ask("ACK 456") == ["ACKED 456"]
    expect ask("FETCH 0")[1..] == left[256..]
  })
}

test "a fetch for a name with no token is refused at once, and a malformed one ends the connection" {
  with_desks(() => {
    expect ask("FETCH 60 di") == ["REFUSED unknown-wholesaler"]
    line = each("FETCH 61 ann", "FETCH ann", "FETCH 0 ann bo", "FETCH 0 ann ", "FETCH 0 ")
    expect ask(line) == ["BYE malformed", "(closed)"]
  })
}

// ## Waiting for items

test "a fetch waits for an item, for as long as it was asked to" {
  with_server(() => {
    log_in_office()
    _ = log_in("ann", 1, 1)
    expect ask("FETCH 5") == []
    wait(5s)
    expect send("office", []) == ["ITEMS 0"]

    expect ask("FETCH 60") == []
    _ = send("ann", ["NEW 1 ORDER roses"])
    expect send("office", []) == ["ITEMS 1", "1 ann 1 ORDER roses"]
  })
}

test "a fetch by name waits for an item of that wholesaler's" {
  with_desks(() => {
    expect ask("FETCH 30 bo") == []
    _ = send("ann", ["NEW 1 ORDER 400 roses"])
    expect send("office", []) == []
    _ = send("bo", ["NEW 2 ORDER 9 ferns"])
    expect send("office", []) == []
    _ = send("bo", ["REPEAT 1 ORDER 5 palms"])
    expect send("office", []) == ["ITEMS 2", "2 bo 1 ORDER 5 palms", "3 bo 2 ORDER 9 ferns"]

    began = scenarios.checkpoint().at
    var reply = ask("FETCH 1 cy")
    if reply.is_empty() { reply = send("office", []) }
    expect reply == ["ITEMS 0"] and scenarios.checkpoint().at - began >= 1_000
  })
}

test "other desks' work neither shortens nor lengthens a wait, and the next command ends it" {
  with_desks(() => {
    log_in_office("desk")
    began = scenarios.checkpoint().at
    expect send("desk", ["FETCH 60 cy"]) == []
    queue_four()
    _ = send("office", ["FETCH 0 ann", "ACK 2", "FETCH 0", "ACK 4"])
    wait(58s - Duration.from_ms(scenarios.checkpoint().at - began))
    expect send("desk", []) == []
    wait(2s)
    expect send("desk", []) == ["ITEMS 0"]

    expect send("desk", ["FETCH 60 ann"]) == []
    expect send("desk", ["ACK 0"]) == ["ITEMS 0", "REFUSED not-fetched"]
  })
}

test "a fetch with no name waits once the desks have taken everything" {
  with_desks(() => {
    queue_four()
    _ = send("office", ["FETCH 0 ann", "ACK 4", "FETCH 0 bo", "ACK 3"])
    expect ask("FETCH 30") == []
    _ = send("bo", ["NEW 2 ORDER 9 ferns"])
    expect send("office", []) == ["ITEMS 1", "5 bo 2 ORDER 9 ferns"]
  })
}

// ## Acknowledging

test "an item is shown until it's acknowledged, through a power failure" {
  with_server(() => {
    for name in ["ann", "bo"] { _ = log_in(name, 1, 1) }
    _ = send("ann", ["NEW 2 ORDER lilies"])
    _ = send("bo", ["NEW 1 ORDER tulips"])
    _ = send("ann", ["REPEAT 1 ORDER roses"])

    log_in_office()
    items = ["1 bo 1 ORDER tulips", "2 ann 1 ORDER roses", "3 ann 2 ORDER lilies"]
    for _ in 0..2 {
      expect ask("FETCH 0") == ["ITEMS 3", items[0], items[1], items[2]]
    }

    expect ask("ACK 2") == ["ACKED 2"]

    restart_after(:power_loss)
    log_in_office()
    expect ask("ACK 1") == ["REFUSED not-fetched"]
    expect ask("FETCH 0") == ["ITEMS 1", items[2]]
  })
}

test "the office can't acknowledge an item that it hasn't fetched" {
  with_server(() => {
    log_in_office()
    _ = log_in("ann", 1, 1)
    _ = send("ann", ["NEW 1 ORDER roses"])
    _ = ask("FETCH 0")
    _ = send("ann", ["NEW 2 ORDER lilies"])
    expect ask("ACK 2") == ["REFUSED not-fetched"]
    expect ask("FETCH 0")[0] == "ITEMS 2"
  })
}

test "a desk's acknowledgment leaves the items that it wasn't shown, even if it's sent again" {
  with_desks(() => {
    queue_four()
    _ = ask("FETCH 0 ann")
    for id in [3, 5] { expect ask("ACK {id}") == ["REFUSED not-fetched"] }
    expect ask("FETCH 0 ann") == ["ITEMS 3", roses, lilies, no_room]
    expect ask("ACK 4") == ["ACKED 4"]

    restart_after(:kill)
    log_in_office()
    for id in [4, 3] { expect ask("ACK {id}") == ["REFUSED not-fetched"] }
    expect ask("FETCH 0 ann") == ["ITEMS 0"]
    for command in ["FETCH 0 bo", "FETCH 0"] { expect ask(command) == ["ITEMS 1", palms] }
  })
}

test "an acknowledgment covers just the latest fetch on its connection, up to its id" {
  with_desks(() => {
    queue_four()
    (fetches, reply, left): ([Str; 2], Str, List<Text>) = each(
      (["FETCH 0", "FETCH 0 bo"], "ACKED 3", [roses, lilies, no_room]),
      (["FETCH 0 bo", "FETCH 0"], "ACKED 3", [no_room]),
      (["FETCH 0 bo", "FETCH 0 ann"], "REFUSED not-fetched", [roses, lilies, palms, no_room]),
      (["FETCH 0", "FETCH 0 cy"], "REFUSED not-fetched", [roses, lilies, palms, no_room]),
    )
    _ = send("office", fetches)
    expect ask("ACK 3") == [reply]
    expect ask("FETCH 0") == ["ITEMS {left.size}"] + left
  })
}

test "a glance at the whole queue doesn't let a desk's acknowledgment take another's order" {
  with_desks(() => {
    queue_four()
    expect ask("FETCH 0") == ["ITEMS 4", roses, lilies, palms, no_room]
    expect ask("FETCH 0 ann") == ["ITEMS 3", roses, lilies, no_room]
    expect ask("ACK 3") == ["REFUSED not-fetched"]
    for _ in 0..2 { expect ask("ACK 4") == ["ACKED 4"] }

    restart_after(:kill)
    log_in_office()
    expect ask("FETCH 0") == ["ITEMS 1", palms]
  })
}

test "an empty fetch counts as a connection's latest, and a refused one doesn't" {
  with_desks(() => {
    queue_four()
    _ = send("office", ["FETCH 0 ann", "FETCH 0 bo"])
    expect ask("ACK 4") == ["REFUSED not-fetched"]
    expect ask("FETCH 0 di") == ["REFUSED unknown-wholesaler"]
    expect ask("ACK 3") == ["ACKED 3"]
    expect ask("FETCH 0 ann") == ["ITEMS 3", roses, lilies, no_room]
    expect ask("FETCH 0 cy") == ["ITEMS 0"]
    expect ask("ACK 2") == ["REFUSED not-fetched"]
    expect ask("FETCH 0") == ["ITEMS 3", roses, lilies, no_room]
    expect send("office", ["ACK 1", "ACK 4", "FETCH 0"]) == ["ACKED 1", "ACKED 4", "ITEMS 0"]
  })
}

test "other commands don't replace a connection's latest fetch, and an ACK closes no order" {
  with_server(() => {
    _ = log_in("ann", 1, 1)
    _ = send("ann", ["NEW 1 ORDER 400 roses"])
    log_in_office()
    expect ask("FETCH 0 ann") == ["ITEMS 1", roses]
    expect ask("OPEN bo 0") == ["ORDERS 0"]
    expect ask("SESSIONS") == ["SESSIONS 2", "ann online 1 0 0 0", "bo offline 0 0 0 0"]
    expect ask("SEND ann k CONFIRM 1 yes") == ["SENT 1"]

    expect ask("ACK 1") == ["ACKED 1"]
    expect ask("FETCH 0") == ["ITEMS 0"]
    expect ask("OPEN ann 0") == ["ORDERS 1", "1 confirmed ORDER 400 roses"]
  })
}

test "a desk that reconnects is refused until it fetches, even if another has taken that item" {
  with_desks(() => {
    queue_four()
    for desk in ["a", "b"] { log_in_office(desk) }
    _ = send("a", ["FETCH 0"])
    _ = send("b", ["FETCH 0 ann"])
    expect send("b", ["ACK 4"]) == ["ACKED 4"]

    log_in_office("c")
    for id in [4, 0] { expect send("c", ["ACK {id}"]) == ["REFUSED not-fetched"] }
    expect send("c", ["FETCH 0"]) == ["ITEMS 1", palms]
    expect send("a", ["ACK 4"]) == ["ACKED 4"]
    expect send("c", ["FETCH 0"]) == ["ITEMS 0"]
  })
}

test "a later id doesn't acknowledge an earlier fetch's full page, or what lies past it" {
  with_desks(() => {
    send_orders("ann", 300)
    _ = send("bo", ["NEW 1 ORDER 5 palms"])
    _ = send("office", [each("FETCH 0", "FETCH 0 ann"), "FETCH 0 bo"])
    expect ask("ACK 301") == ["ACKED 301"]
    expect ask("FETCH 0") == anns_page(1, 256)
    expect ask("ACK 256") == ["ACKED 256"]
    expect ask("FETCH 0") == anns_page(257, 44)
  })
}

test "desks that acknowledge at once, as more arrives, each take just what they were shown" {
  with_desks(() => {
    queue_four()
    for (desk, command) in [("a", "FETCH 0 ann"), ("b", "FETCH 0 ann"), ("c", "FETCH 0")] {
      log_in_office(desk)
      _ = send(desk, [command])
    }

    lines = [("a", "ACK 4"), ("b", "ACK 2"), ("c", "ACK 1"), ("ann", "NEW 4 ORDER 9 ferns")]
    prompt = simulate(only: [], () => tasks.map(lines, ((name, line)) => send(name, [line])))
    wait(10s)  // A simulation can pause a change for longer than `send` listens.
    replies = List.filled_by(lines.size, at => prompt[at] + send(lines[at].0, []))
    expect replies == [["ACKED 4"], ["ACKED 2"], ["ACKED 1"], []]
    expect ask("FETCH 0") == ["ITEMS 2", palms, "5 ann 4 ORDER 9 ferns"]
  })
}

test "whatever fails, an acknowledgment that was answered holds, and takes no other order" {
  with_server(() => {
    log_in_office()
    _ = log_in("ann", 1, 1)
    _ = send("ann", ["NEW 1 ORDER a", "NEW 2 ORDER b"])
    _ = send("office", ["FETCH 0"])
    reply = simulate(() => send("office", ["ACK 1"]))

    log_in_office()
    left = empty_queue()
    was_dropped = left == ["ann 1 ORDER a", "ann 2 ORDER b"]
    expect left == ["ann 2 ORDER b"] or (was_dropped and not reply.has("ACKED 1"))
  })
}
