// Tries the built server at its largest sizes, times its reports and damages its files.
import exec
import io
import tasks
import ./harness {
  Client, Traded, crowd_size, log_in, log_in_office, send_login, start_server, timed, with_server,
}

// Each folder's journal starts out empty. The scenes in "busy" share theirs, so each is passed what
// the earlier ones have traded.
fn main() {
  server = start_server("busy")
  timed("backlogs", build_backlogs)
  _ = exec.stop(server, :kill, 10s)

  (by_ann, by_each_other) = with_server("busy", () => {
    (timed("recovery", recover_backlogs), timed("rush", morning_rush))
  })

  with_server("busy", [exec.ResourceLimit { resource: :files, soft: 200, hard: 200 }], () => {
    timed("abandoned resends", () => abandon_resends(by_ann, by_each_other))
    timed("full house", () => fill_every_slot(by_each_other))
  })

  with_server("closed", () => timed("closed orders", pile_up_closed_orders))
  with_server("desks", () => timed("desks", pile_up_anns_items))
  timed("a damaged order", () => damage_one_order("damaged"))
  timed("damage in a sweep", () => damage_closed_orders("swept"))
}

// ## The largest sizes

const posted_count = 10_000  // How many of the office's orders Ann misses.
const lost_count = 7_000  // How many of her own are lost, from her first.
const held_count = 10_000  // How many of her later ones fill the server's buffer.
const refused_number = lost_count + held_count + 1  // Her last order, for which there's no room.

// The longest details that are allowed.
fn details(number: Int) -> Text { number.zero_pad(1_000) }

// Leaves messages waiting in each direction, as the constants above describe.
fn build_backlogs() {
  var office = log_in_office()
  office.send(List.filled_by(posted_count, i => "SEND ann {i} ORDER {details(i + 1)}"))
  for number in 1..=posted_count { office.expect_line("SENT {number}") }

  var ann = log_in("ann", Traded { from_office: posted_count })
  early = List.filled_by(held_count, i => lost_count + i + 1) + [refused_number]
  ann.send(early.map(number => "NEW {number} ORDER {details(number)}"))
  ann.expect_line("RESEND 1 {lost_count}")
  ann.expect_line("BYE too-far-ahead")
}

// Clears what `build_backlogs` left. Ann writes all 7 MB of her resend before she reads any of the
// server's 10 MB.
fn recover_backlogs() -> Traded {
  var ann = send_login("ann", refused_number + 1)
  ann.expect_line("WELCOME {posted_count + 1} 1")
  ann.expect_line("RESEND 1 {lost_count}")
  ann.expect_line("RESEND {refused_number} {refused_number}")
  ann.send(["RESEND 1 {posted_count}"])
  _ = tasks.sleep(1s)  // The server fills the socket's buffers in this time.
  missing = List.filled_by(lost_count, i => i + 1) + [refused_number]
  ann.send(missing.map(number => "REPEAT {number} ORDER {details(number)}") + ["LOGOUT"])
  for number in 1..=posted_count { ann.expect_line("REPEAT {number} ORDER {details(number)}") }
  ann.expect_line("BYE logout")

  var office = log_in_office()
  for at, item in office.take_items(refused_number) {
    if item != "{at + 1} ann {at + 1} ORDER {details(at + 1)}" { panic("item {at + 1} is wrong") }
  }

  Traded { from_wholesaler: refused_number, from_office: posted_count }
}

// Everyone but Ann orders at once. Returns what each of them has then traded.
fn morning_rush() -> Traded {
  orders_each = 50
  _ = tasks.map_index(crowd_size, i => {
    var client = log_in("w{i}")
    for number in 1..=orders_each {
      client.send(["NEW {number} ORDER roses", "HEARTBEAT {number + 1} 1"])
      client.expect_line("HEARTBEAT 1 {number + 1}")
    }
  })

  var office = log_in_office(), counts = Map<Text, Int>()
  for item in office.take_items(crowd_size * orders_each) {
    words = item.words().list()
    counts.increment(words[1])
    if words[2].to_int() != counts.get(words[1]) { panic("an order is out of turn") }
  }

  Traded { from_wholesaler: orders_each }
}

// Ann stalls in a resend on more connections than the server has room for, one after another.
fn abandon_resends(by_ann: Traded, by_each_other: Traded) {
  var abandoned = List<Client>()
  for _ in 0..100 {
    var ann = log_in("ann", by_ann)
    ann.send(["RESEND 1 {by_ann.from_office}"])
    ann.expect_line("REPEAT 1 ORDER {details(1)}")
    _ = tasks.sleep(50ms)  // The server fills the socket's buffers in this time.
    abandoned.push(take ann)
  }

  _ = log_in("w0", by_each_other)
}

// The server has too few file descriptors for every wholesaler.
fn fill_every_slot(traded: Traded) {
  next_out = traded.from_wholesaler + 1
  var admitted = List<Client>()
  loop {
    var client = send_login("w{admitted.size}", next_out)
    reply = client.read_line()
    if reply == "BYE busy" { break }
    if reply != traded.welcome() { panic("expected a welcome or BYE busy, got {reply}") }
    admitted.push(take client)
  }

  // Those that got in can still trade, and the office has slots of its own.
  for client in admitted { client.send(["NEW {next_out} ORDER roses"]) }
  var office = log_in_office()
  _ = office.take_items(admitted.size)

  refused = "w{admitted.size}"
  _ = admitted.pop() else panic("nobody got in")
  _ = tasks.sleep(1s)  // The server sees the connection close in this time.
  _ = log_in(refused, traded)
}

// ## Speed beside a long history

// The quickest of many tries isn't thrown off by a busy machine.
fn quickest_time<E>(work: fn() fails E) -> Duration {
  var quickest = forever
  for _ in 0..50 {
    began = Clock.monotonic()
    work()
    quickest = min(quickest, Clock.monotonic() - began)
  }

  quickest
}

// Returns Ann's line in `SESSIONS`, which comes first.
fn anns_summary(edit office: Client) -> Text {
  office.send(["SESSIONS"])
  office.expect_line("SESSIONS {crowd_size + 1}")
  summary = office.read_line()
  for _ in 0..crowd_size { _ = office.read_line() }
  summary
}

// Times `OPEN` and `SESSIONS` when just Ann's first order is open.
fn time_reports(edit office: Client) -> Duration {
  quickest_time(() => {
    office.send(["OPEN ann 0"])
    office.expect_line("ORDERS 1")
    office.expect_line("1 unanswered ORDER roses")
    if anns_summary(edit office) != "ann online 1 0 0 0" { panic("Ann should have one open order") }
  })
}

// Fifty desks share the work, so that they share their writes to disk.
fn confirm_orders(first: Int, count: Int) {
  _ = tasks.map_index(50, desk => {
    var office = log_in_office()
    for order in first + desk..first + count by 50 {
      office.send(["SEND ann {order} CONFIRM {order} yes"])
      if not office.read_line().starts_with("SENT ") { panic("order {order} wasn't confirmed") }
    }
  })
}

// On an empty journal, one heartbeat closes 50,000 orders, and leaves the first open.
fn pile_up_closed_orders() {
  var office = log_in_office()
  var ann = log_in("ann")
  ann.send(["NEW 1 ORDER roses", "HEARTBEAT 2 1"])
  ann.expect_line("HEARTBEAT 1 2")
  alone = time_reports(edit office)

  ann.send(List.filled_by(50_000, i => "NEW {i + 2} ORDER roses") + ["HEARTBEAT 50002 1"])
  ann.expect_line("HEARTBEAT 1 50002")
  for first in 2..=50_001 by 5_000 {
    confirm_orders(first, 5_000)
    for _ in 0..5_000 { _ = ann.read_line() }
    ann.send(["HEARTBEAT 50002 1"])  // Or she'd be dropped as silent on a slow disk.
    ann.expect_line("HEARTBEAT {first + 4_999} 50002")
  }

  if anns_summary(edit office) != "ann online 1 50000 0 0" { panic("an answer isn't counted") }
  ann.send(["HEARTBEAT 50002 50001"])
  ann.expect_line("HEARTBEAT 50001 50002")

  piled_up = time_reports(edit office)
  Log.line("OPEN and SESSIONS: {alone} alone, and {piled_up} with the closed orders")
  if piled_up > alone * 10 { panic("closed orders slow the office down") }
}

// Times a fetch that finds just w0's order.
fn time_fetch(edit desk: Client, command: Str) -> Duration {
  quickest_time(() => {
    desk.send([command])
    desk.expect_line("ITEMS 1")
    desk.expect_line("1 w0 1 ORDER palms")
  })
}

// On an empty journal, one order waits while Ann sends 100,000, and while her desk takes them.
fn pile_up_anns_items() {
  var office = log_in_office()
  var other = log_in("w0")
  other.send(["NEW 1 ORDER palms", "HEARTBEAT 2 1"])
  other.expect_line("HEARTBEAT 1 2")
  alone = time_fetch(edit office, "FETCH 0 w0")

  var ann = log_in("ann")
  var desk = log_in_office()
  ann.send(List.filled_by(300, i => "NEW {i + 1} ORDER roses"))
  _ = desk.take_items(300, wholesaler: "ann")
  past_a_page = time_fetch(edit office, "FETCH 0")

  ann.send(List.filled_by(100_000, i => "NEW {i + 301} ORDER roses") + ["HEARTBEAT 100301 1"])
  ann.expect_line("HEARTBEAT 1 100301")
  among_many = time_fetch(edit office, "FETCH 0 w0")
  Log.line("FETCH by name: {alone} alone, and {among_many} among Ann's items")
  if among_many > alone * 10 { panic("another wholesaler's items slow a desk down") }

  _ = desk.take_items(100_000, wholesaler: "ann")
  past_many = time_fetch(edit desk, "FETCH 0")
  Log.line("FETCH: {past_a_page} once Ann's desk has taken 300, and {past_many} after the rest")
  if past_many > past_a_page * 10 { panic("items that a desk has taken slow the office down") }
}

// ## Damaged files

const roses_count = 20_000  // This many orders are enough for the store to write a table file.

fn roses(number: Int) -> Text { "ORDER {"roses-{number.zero_pad(6)}-".pad_end(1_000, 'x')}" }

// Ann sends `roses_count` orders to an empty journal. Returns the table file's path.
fn fill_table_file(folder: Path) -> Path {
  var ann = log_in("ann")
  orders = List.filled_by(roses_count, i => "NEW {i + 1} {roses(i + 1)}")
  ann.send(orders + ["HEARTBEAT {roses_count + 1} 1"])
  ann.expect_line("HEARTBEAT 1 {roses_count + 1}")
  for _ in 0..20 {
    name = io.list_names("{folder}/store").first_where(it => it.ends_with(".table"))
    _ = tasks.sleep(3s)  // The store finishes the file in this time.
    if name is some(found) { return "{folder}/store/{found}" }
  }

  panic("the store wrote no table file")
}

fn flip_bit(file: Path, find: fn([u8]) -> Int?) {
  var bytes = io.read(file)
  at = find(bytes) else panic("the table file lacks that text")
  bytes[at] ^= 1
  io.save(file, bytes)
}

// The damage is in the rows that Ann's receipt would sweep away.
fn damage_closed_orders(folder: Path) {
  confirmed = 12_000
  file = with_server(folder, () => {
    table_file = fill_table_file(folder)
    var ann = log_in("ann", Traded { from_wholesaler: roses_count }), office = log_in_office()
    for order in 1..=confirmed {
      office.send(["SEND ann {order} CONFIRM {order} yes"])
      office.expect_line("SENT {order}")
      ann.expect_line("NEW {order} CONFIRM {order} yes")
      if order % 1_000 == 0 { ann.send(["GAP 1 1"]) }  // Or a slow disk would get her dropped.
    }

    table_file
  })

  flip_bit(file, bytes => bytes.size * 72 / 100)
  traded = Traded { from_wholesaler: roses_count, from_office: confirmed }
  for _ in 0..2 {
    with_server(folder, () => {
      for next_in in [confirmed + 1, 1] { _ = log_in("ann", traded, next_in) }

      var office = log_in_office()
      office.send(["OPEN ann {confirmed}", "OPEN ann 0"])
      office.expect_line("ORDERS 256")
      for order in confirmed + 1..=confirmed + 256 {
        office.expect_line("{order} unanswered {roses(order)}")
      }

      office.expect_line("BYE down")
      _ = log_in("w0")
    })
  }
}

fn damage_one_order(folder: Path) {
  file = with_server(folder, () => fill_table_file(folder))
  sound = io.read(file)
  flip_bit(file, bytes => bytes.find_bytes("roses-005000-"))
  with_server(folder, () => {
    var office = log_in_office()
    office.send(["SEND w0 k2 ORDER buckets", "SEND ann k1 CONFIRM 5000 yes"])
    for line in ["SENT 1", "BYE down"] { office.expect_line(line) }
    var ann = log_in("ann", Traded { from_wholesaler: roses_count })
    ann.send(["REPEAT 5000 {roses(5_000)}"])
    ann.expect_line("BYE down")
    office = log_in_office()
    office.send(["OPEN ann 4999"])
    office.expect_line("BYE down")
  })

  io.save(file, sound)
  with_server(folder, () => {
    var office = log_in_office()
    office.send(["SEND ann k1 CONFIRM 5000 yes"])
    office.expect_line("SENT 1")
    for at, item in office.take_items(roses_count) {
      if item != "{at + 1} ann {at + 1} {roses(at + 1)}" { panic("item {at + 1} is wrong") }
    }
  })
}
