// Sending more than a page of 256 numbers. Each page is read as its turn comes, so time passes
// between them.
import server/scenarios { set_disk_fault, wait, write_bytes_until }
import ./scenes { log_in, log_in_office, offer, send, with_server }

with scenarios

// Has the office send Ann all of these at once.
fn post_all(messages: [Text]) {
  commands = List.filled_by(messages.size, at => "SEND ann {at} {messages[at]}\n")
  last_reply = "SENT {messages.size}\n"
  replies = write_bytes_until("office", commands.join(""), 10s, it => it.contains(last_reply))
  expect replies.contains(last_reply)
}

fn lines(mark: Str, messages: [Text], first: Int, last: Int) -> List<Text> {
  List.filled_by(last - first + 1, i => "{mark} {first + i} {messages[first + i - 1]}")
}

test "a run of expired offers that crosses a page's edge gets a gap on each side" {
  with_server(() => {
    log_in_office()
    posted = List.filled_by(300, at => if 250 <= at + 1 <= 260 {
      offer(-1s, "tulips")
    } else {
      "ORDER {at}"
    })

    post_all(posted)
    _ = log_in("ann", 1, 1)

    // A page is counted from the first number that was asked for.
    (first, gaps): (Int, List<Text>) = each(
      (1, ["GAP 250 256", "GAP 257 260"]),
      (4, ["GAP 250 259", "GAP 260 260"]),
      (5, ["GAP 250 260"]),
    )
    expect send("ann", ["RESEND {first} 300"])
      == lines("REPEAT", posted, first, 249) + gaps + lines("REPEAT", posted, 261, 300)
  })
}

test "an offer that expires between two pages is skipped, and a new message waits for the second" {
  with_server(() => {
    log_in_office()
    tulips = offer(6s, "tulips")
    posted = List.filled(258, tulips) + ["ORDER buckets"]
    post_all(posted)
    _ = log_in("ann", 1, 1)

    // The server takes Ann's order between the pages, and saving that outlasts the offers.
    set_disk_fault(:slow(6s))
    expect send("ann", ["RESEND 1 259", "NEW 1 ORDER roses"]) == lines("REPEAT", posted, 1, 256)
    _ = send("office", ["SEND ann late ORDER trolleys"])
    wait(20s)
    expect send("ann", []) == ["GAP 257 258", "REPEAT 259 ORDER buckets", "NEW 260 ORDER trolleys"]
  })
}

test "a slow reader gets each message as new, without the offers that expired as they waited" {
  with_server(() => {
    log_in_office()
    _ = log_in("ann", 1, 1)

    // Ann's connection holds 64 KB, so the server has to wait long before it reaches the offers.
    order = "ORDER {"x".repeat(500)}"
    posted = List.filled(500, order) + List.filled(2, offer(20s, "tulips")) + [order]
    post_all(posted)
    wait(20s)
    expect send("ann", []) == lines("NEW", posted, 1, 500) + ["GAP 501 502", "NEW 503 {order}"]
  })
}

test "a heartbeat during a resend doesn't count a new message that's still waiting behind it" {
  with_server(() => {
    log_in_office()
    post_all(List.filled(257, offer(-1s, "tulips")))
    _ = log_in("ann", 1, 1)

    // The office's order is saved along with Ann's, between the pages. If the heartbeat counted it,
    // Ann would ask for it, and be refused as too high.
    set_disk_fault(:slow(2s))
    _ = send("office", ["SEND ann late ORDER trolleys"])
    expect send("ann", ["RESEND 1 257", "NEW 1 ORDER roses", "HEARTBEAT 2 1"]) == ["GAP 1 256"]
    wait(10s)
    expect send("ann", []) == ["GAP 257 257", "HEARTBEAT 258 2", "NEW 258 ORDER trolleys"]
  })
}
