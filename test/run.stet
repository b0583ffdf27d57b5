// Tries the built server at its largest sizes, and with more connections than it has room for.
import exec
import tasks
import ./harness {
  Client, Traded, crowd_size, log_in, log_in_office, send_login, start_server, timed, with_server,
}

// The scenes share one journal through a kill and a shutdown, so the later ones are passed what the
// earlier ones have traded.
fn main() {
  server = start_server("data")
  timed("backlogs", build_backlogs)
  _ = exec.stop(server, :kill, 10s)

  (by_ann, by_crowd) = with_server("data", () => {
    (timed("recovery", recover_backlogs), timed("rush", morning_rush))
  })

  with_server("data", [exec.ResourceLimit { resource: :files, soft: 200, hard: 200 }], () => {
    timed("abandoned resends", () => abandon_resends(by_ann, by_crowd))
    timed("full house", () => fill_every_slot(by_crowd))
  })
}

const posted_count = 10_000  // How many of the office's orders Ann misses.
const lost_count = 7_000  // How many of her own are lost, from her first.
const held_count = 10_000  // How many of her later ones fill the server's buffer.
const refused_number = lost_count + held_count + 1  // Her last order, for which there's no room.

// The longest details that are allowed.
fn details(number: Int) -> Text { number.zero_pad(1_000) }

// Leaves messages waiting in each direction, as the constants above describe.
fn build_backlogs() {
  var office = log_in_office()
  office.send(List.filled_by(posted_count, i => "SEND ann {i} ORDER {details(i + 1)}"))
  for number in 1..=posted_count { office.expect_line("SENT {number}") }

  var ann = log_in("ann", Traded { from_office: posted_count })
  early = List.filled_by(held_count, i => lost_count + i + 1) + [refused_number]
  ann.send(early.map(number => "NEW {number} ORDER {details(number)}"))
  ann.expect_line("RESEND 1 {lost_count}")
  ann.expect_line("BYE too-far-ahead")
}

// Clears what `build_backlogs` left. Ann writes all 7 MB of her resend before she reads any of the
// server's 10 MB.
fn recover_backlogs() -> Traded {
  var ann = send_login("ann", refused_number + 1)
  ann.expect_line("WELCOME {posted_count + 1} 1")
  ann.expect_line("RESEND 1 {lost_count}")
  ann.expect_line("RESEND {refused_number} {refused_number}")
  ann.send(["RESEND 1 {posted_count}"])
  _ = tasks.sleep(1s)  // The server fills the socket's buffers in this time.
  missing = List.filled_by(lost_count, i => i + 1) + [refused_number]
  ann.send(missing.map(number => "REPEAT {number} ORDER {details(number)}") + ["LOGOUT"])
  for number in 1..=posted_count { ann.expect_line("REPEAT {number} ORDER {details(number)}") }
  ann.expect_line("BYE logout")

  var office = log_in_office()
  for at, item in office.take_items(refused_number) {
    if item != "{at + 1} ann {at + 1} ORDER {details(at + 1)}" { panic("item {at + 1} is wrong") }
  }

  Traded { from_wholesaler: refused_number, from_office: posted_count }
}

// Everyone but Ann orders at once. Returns what each of them has then traded.
fn morning_rush() -> Traded {
  orders_each = 50
  _ = tasks.map_index(crowd_size, i => {
    var client = log_in("w{i}")
    for number in 1..=orders_each {
      client.send(["NEW {number} ORDER roses", "HEARTBEAT {number + 1} 1"])
      client.expect_line("HEARTBEAT 1 {number + 1}")
    }
  })

  var office = log_in_office(), counts = Map<Text, Int>()
  for item in office.take_items(crowd_size * orders_each) {
    words = item.words().list()
    counts.increment(words[1])
    if words[2].to_int() != counts.get(words[1]) { panic("an order is out of turn") }
  }

  Traded { from_wholesaler: orders_each }
}

// Ann stalls in a resend on more connections than the server has room for, one after another.
fn abandon_resends(by_ann: Traded, by_crowd: Traded) {
  var abandoned = List<Client>()
  for _ in 0..100 {
    var ann = log_in("ann", by_ann)
    ann.send(["RESEND 1 {by_ann.from_office}"])
    ann.expect_line("REPEAT 1 ORDER {details(1)}")
    _ = tasks.sleep(50ms)  // The server fills the socket's buffers in this time.
    abandoned.push(take ann)
  }

  _ = log_in("w0", by_crowd)
}

// The server has too few file descriptors for every wholesaler.
fn fill_every_slot(traded: Traded) {
  next_out = traded.from_wholesaler + 1
  var admitted = List<Client>()
  loop {
    var client = send_login("w{admitted.size}", next_out)
    reply = client.read_line()
    if reply == "BYE busy" { break }
    if reply != traded.welcome() { panic("expected a welcome or BYE busy, got {reply}") }
    admitted.push(take client)
  }

  // Those that got in can still trade, and the office has slots of its own.
  for client in admitted { client.send(["NEW {next_out} ORDER roses"]) }
  var office = log_in_office()
  _ = office.take_items(admitted.size)

  refused = "w{admitted.size}"
  _ = admitted.pop() else panic("nobody got in")
  _ = tasks.sleep(1s)  // The server sees the connection close in this time.
  _ = log_in(refused, traded)
}
