// Tries the built server on real sockets, at its largest sizes. It's run in an empty folder, with
// the program's path in PROGRAM and a free port in PORT. The office gets the next port.
import exec
import io
import net
import settings
import streams
import tasks

const rush_size = 200  // How many wholesalers order at once.

fn token(name: Str) -> Text { "{name}-0123456789abcdef" }

// The longest details that are allowed.
fn details(number: Int) -> Text { number.zero_pad(1_000) }

unique type Client { socket: net.Conn, lines: streams.LineReader }

fn send_login(port: Int, login: Str) -> Client {
  client = Client {
    socket: net.connect("127.0.0.1", net.Port.of(port) else panic("PORT is too high")),
    lines: streams.LineReader.new_fail_fast(2_048),
  }

  client.send(["LOGIN {login}"])
  client
}

fn connect(port: Int, login: Str, welcome: Str) -> Client {
  var client = send_login(port, login)
  client.expect_line(welcome)
  client
}

fn Client.send(self, lines: [Text]) { @socket.add("{lines.join("\n")}\n".bytes) }

fn Client.read_line(edit self) -> Text {
  if not @socket.next_line(edit @lines) { panic("the server closed the connection") }
  @lines.line().utf8_lossy()
}

fn Client.expect_line(edit self, expected: Str) {
  line = @read_line()
  if line != expected {
    panic("expected {expected.first_bytes(40)}, got {line.first_bytes(40)}")
  }
}

// Fetches and acknowledges this many items, after which there have to be none. To take just one
// wholesaler's, end each fetch with a space and its name.
fn Client.take_items(edit self, count: Int, suffix: Str = "") -> List<Text> {
  var items = List<Text>()
  while items.size < count {
    @send(["FETCH 60{suffix}"])
    size = @read_line().trim_prefix("ITEMS ").to_int() else panic("the reply has no count")
    if size == 0 { panic("an order is missing") }
    for _ in 0..size { items.push(@read_line()) }
    id = items[items.size - 1].cut(' ').0
    @send(["ACK {id}"])
    @expect_line("ACKED {id}")
  }

  @send(["FETCH 0{suffix}"])
  @expect_line("ITEMS 0")
  if items.size != count { panic("there are too many items") }
  items
}

fn start_server(
  port: Int,
  limits: List<exec.ResourceLimit> = [],
  folder: Str = "data",
) -> exec.Child {
  program = Env.get("PROGRAM") else panic("PROGRAM isn't set")
  command =
    exec.any_program(program, ["--listen", "127.0.0.1:{port}", "--office", "127.0.0.1:{port + 1}"])
  names = List.filled_by(rush_size, i => "w{i}") + ["ann"]
  variables: List<exec.Variable> = [
    exec.Variable {
      name: "WHOLESALERS",
      value: names.map(name => "{name}:{token(name)}").join(","),
    },
    exec.Variable { name: "OFFICE_TOKEN", value: token("office") },
    exec.Variable { name: "DATA", value: folder },
  ]
  start = exec.Start { output: :pipe, error: :inherit, env: variables, limits }
  :started(server) = exec.start(command, start) else panic("the server didn't start")

  output = Exec.stream(server, :output) else panic("the server has no output")
  var lines = streams.LineReader.new_fail_fast(2_048)
  for _ in 0..2 {
    if not output.next_line(edit lines) { panic("the server didn't listen") }
  }

  server
}

// Leaves 10,000 messages waiting in each direction: a full buffer behind Ann's first 7,000 numbers,
// and the office's orders to her.
fn build_backlogs(port: Int) {
  var office = connect(port + 1, token("office"), "WELCOME")
  office.send(List.filled_by(10_000, i => "SEND ann {i} ORDER {details(i + 1)}"))
  for number in 1..=10_000 { office.expect_line("SENT {number}") }

  var ann = connect(port, "{token("ann")} 1 1", "WELCOME 10001 1")
  ann.send(List.filled_by(10_001, i => "NEW {i + 7_001} ORDER {details(i + 7_001)}"))
  ann.expect_line("RESEND 1 7000")
  ann.expect_line("BYE too-far-ahead")
}

// Ann writes all 7 MB of her resend before she reads any of the server's 10 MB.
fn recover_both_ways(port: Int) {
  var ann = connect(port, "{token("ann")} 17002 1", "WELCOME 10001 1")
  ann.expect_line("RESEND 1 7000")
  ann.expect_line("RESEND 17001 17001")
  ann.send(["RESEND 1 10000"])
  _ = tasks.sleep(1s)  // The server fills the socket's buffers in this time.
  missing = List.filled_by(7_000, i => i + 1) + [17_001]
  ann.send(missing.map(number => "REPEAT {number} ORDER {details(number)}") + ["LOGOUT"])
  for number in 1..=10_000 { ann.expect_line("REPEAT {number} ORDER {details(number)}") }
  ann.expect_line("BYE logout")

  var office = connect(port + 1, token("office"), "WELCOME")
  for at, item in office.take_items(17_001) {
    if item != "{at + 1} ann {at + 1} ORDER {details(at + 1)}" { panic("item {at + 1} is wrong") }
  }
}

fn morning_rush(port: Int) {
  _ = tasks.map_index(rush_size, i => {
    var client = connect(port, "{token("w{i}")} 1 1", "WELCOME 1 1")
    for number in 1..=50 {
      client.send(["NEW {number} ORDER roses", "HEARTBEAT {number + 1} 1"])
      client.expect_line("HEARTBEAT 1 {number + 1}")
    }
  })

  var office = connect(port + 1, token("office"), "WELCOME"), counts = Map<Text, Int>()
  for item in office.take_items(rush_size * 50) {
    words = item.words().list()
    counts.increment(words[1])
    if words[2].to_int() != counts.get(words[1]) { panic("an order is out of turn") }
  }
}

// Ann stalls in a resend on more connections than the server has room for, one after another.
fn abandon_resends(port: Int) {
  var abandoned = List<Client>()
  for _ in 0..100 {
    var ann = connect(port, "{token("ann")} 17002 1", "WELCOME 10001 17002")
    ann.send(["RESEND 1 10000"])
    ann.expect_line("REPEAT 1 ORDER {details(1)}")
    _ = tasks.sleep(50ms)  // The server fills the socket's buffers in this time.
    abandoned.push(take ann)
  }

  _ = connect(port, "{token("w0")} 51 1", "WELCOME 1 51")
}

// The server has too few file descriptors for every wholesaler.
fn fill_every_slot(port: Int) {
  var admitted = List<Client>()
  loop {
    var client = send_login(port, "{token("w{admitted.size}")} 51 1")
    reply = client.read_line()
    if reply == "BYE busy" { break }
    if reply != "WELCOME 1 51" { panic("expected a welcome or BYE busy, got {reply}") }
    admitted.push(take client)
  }

  // Those that got in can still trade, and the office has slots of its own.
  for client in admitted { client.send(["NEW 51 ORDER roses"]) }
  var office = connect(port + 1, token("office"), "WELCOME")
  _ = office.take_items(admitted.size)

  refused = "w{admitted.size}"
  _ = admitted.pop() else panic("nobody got in")
  _ = tasks.sleep(1s)  // The server sees the connection close in this time.
  _ = connect(port, "{token(refused)} 51 1", "WELCOME 1 51")
}

// Returns Ann's line in `SESSIONS`, which comes first.
fn Client.anns_summary(edit self) -> Text {
  @send(["SESSIONS"])
  @expect_line("SESSIONS {rush_size + 1}")
  summary = @read_line()
  for _ in 0..rush_size { _ = @read_line() }
  summary
}

// Times `OPEN` and `SESSIONS` when just Ann's first order is open. The quickest of many tries isn't
// thrown off by a busy machine.
fn Client.time_reports(edit self) -> Duration {
  var quickest = forever
  for _ in 0..50 {
    began = Clock.monotonic()
    @send(["OPEN ann 0"])
    @expect_line("ORDERS 1")
    @expect_line("1 unanswered ORDER roses")
    if @anns_summary() != "ann online 1 0 0 0" { panic("Ann should have one open order") }
    quickest = min(quickest, Clock.monotonic() - began)
  }

  quickest
}

// Fifty desks share the work, so that they share their writes to disk.
fn confirm_orders(port: Int, first: Int, count: Int) {
  _ = tasks.map_index(50, desk => {
    var office = connect(port + 1, token("office"), "WELCOME")
    for order in first + desk..first + count by 50 {
      office.send(["SEND ann {order} CONFIRM {order} yes"])
      if not office.read_line().starts_with("SENT ") { panic("order {order} wasn't confirmed") }
    }
  })
}

// On an empty journal, one heartbeat closes 50,000 orders, and leaves the first open.
fn pile_up_closed_orders(port: Int) {
  var office = connect(port + 1, token("office"), "WELCOME")
  var ann = connect(port, "{token("ann")} 1 1", "WELCOME 1 1")
  ann.send(["NEW 1 ORDER roses", "HEARTBEAT 2 1"])
  ann.expect_line("HEARTBEAT 1 2")
  alone = office.time_reports()

  ann.send(List.filled_by(50_000, i => "NEW {i + 2} ORDER roses") + ["HEARTBEAT 50002 1"])
  ann.expect_line("HEARTBEAT 1 50002")
  for first in 2..=50_001 by 5_000 {
    confirm_orders(port, first, 5_000)
    for _ in 0..5_000 { _ = ann.read_line() }
    ann.send(["HEARTBEAT 50002 1"])  // Or she'd be dropped as silent on a slow disk.
    ann.expect_line("HEARTBEAT {first + 4_999} 50002")
  }

  if office.anns_summary() != "ann online 1 50000 0 0" { panic("an answer isn't counted") }
  ann.send(["HEARTBEAT 50002 50001"])
  ann.expect_line("HEARTBEAT 50001 50002")

  piled_up = office.time_reports()
  Log.line("OPEN and SESSIONS: {alone} alone, and {piled_up} with the closed orders")
  if piled_up > alone * 10 { panic("closed orders slow the office down") }
}

// Times a fetch that finds just w0's order.
fn Client.time_fetch(edit self, command: Str) -> Duration {
  var quickest = forever
  for _ in 0..50 {
    began = Clock.monotonic()
    @send([command])
    @expect_line("ITEMS 1")
    @expect_line("1 w0 1 ORDER palms")
    quickest = min(quickest, Clock.monotonic() - began)
  }

  quickest
}

// On an empty journal, one order waits while Ann sends 100,000, and while her desk takes them.
fn pile_up_anns_items(port: Int) {
  var office = connect(port + 1, token("office"), "WELCOME")
  var other = connect(port, "{token("w0")} 1 1", "WELCOME 1 1")
  other.send(["NEW 1 ORDER palms", "HEARTBEAT 2 1"])
  other.expect_line("HEARTBEAT 1 2")
  alone = office.time_fetch("FETCH 0 w0")

  var ann = connect(port, "{token("ann")} 1 1", "WELCOME 1 1")
  var desk = connect(port + 1, token("office"), "WELCOME")
  ann.send(List.filled_by(300, i => "NEW {i + 1} ORDER roses"))
  _ = desk.take_items(300, " ann")
  past_a_page = office.time_fetch("FETCH 0")

  ann.send(List.filled_by(100_000, i => "NEW {i + 301} ORDER roses") + ["HEARTBEAT 100301 1"])
  ann.expect_line("HEARTBEAT 1 100301")
  among_many = office.time_fetch("FETCH 0 w0")
  Log.line("FETCH by name: {alone} alone, and {among_many} among Ann's items")
  if among_many > alone * 10 { panic("another wholesaler's items slow a desk down") }

  _ = desk.take_items(100_000, " ann")
  past_many = desk.time_fetch("FETCH 0")
  Log.line("FETCH: {past_a_page} once Ann's desk has taken 300, and {past_many} after the rest")
  if past_many > past_a_page * 10 { panic("items that a desk has taken slow the office down") }
}

fn stop_server(server: exec.Child) {
  if exec.stop(server, :term, 10s) is not :exited(0) { panic("the server didn't stop cleanly") }
}

fn roses(number: Int) -> Text { "ORDER {"roses-{number.zero_pad(6)}-".pad_end(1_000, 'x')}" }

// On an empty journal, Ann orders enough for the store to write a table file. Returns its path.
fn fill_table_file(port: Int, folder: Path) -> Path {
  var ann = connect(port, "{token("ann")} 1 1", "WELCOME 1 1")
  ann.send(List.filled_by(20_000, i => "NEW {i + 1} {roses(i + 1)}") + ["HEARTBEAT 20001 1"])
  ann.expect_line("HEARTBEAT 1 20001")
  for _ in 0..20 {
    name = io.list_names("{folder}/store").first_where(it => it.ends_with(".table"))
    _ = tasks.sleep(3s)  // The store finishes the file in this time.
    if name is some(found) { return "{folder}/store/{found}" }
  }

  panic("the store wrote no table file")
}

fn flip_bit(file: Path, find: fn([u8]) -> Int?) {
  var bytes = io.read(file)
  at = find(bytes) else panic("the table file lacks that text")
  bytes[at] ^= 1
  io.save(file, bytes)
}

// The damage is in the rows that Ann's receipt would sweep away.
fn damage_closed_orders(port: Int) {
  first = start_server(port, folder: "swept")
  file = fill_table_file(port, "swept")
  var ann = connect(port, "{token("ann")} 20001 1", "WELCOME 1 20001")
  var office = connect(port + 1, token("office"), "WELCOME")
  for order in 1..=12_000 {
    office.send(["SEND ann {order} CONFIRM {order} yes"])
    office.expect_line("SENT {order}")
    ann.expect_line("NEW {order} CONFIRM {order} yes")
    if order % 1_000 == 0 { ann.send(["GAP 1 1"]) }  // Or she'd be silent too long on a slow disk.
  }

  stop_server(first)
  flip_bit(file, bytes => bytes.size * 72 / 100)
  for _ in 0..2 {
    server = start_server(port, folder: "swept")
    for next_in in [12_001, 1] {
      _ = connect(port, "{token("ann")} 20001 {next_in}", "WELCOME 12001 20001")
    }

    office = connect(port + 1, token("office"), "WELCOME")
    office.send(["OPEN ann 12000", "OPEN ann 0"])
    office.expect_line("ORDERS 256")
    for order in 12_001..=12_256 { office.expect_line("{order} unanswered {roses(order)}") }
    office.expect_line("BYE down")
    _ = connect(port, "{token("w0")} 1 1", "WELCOME 1 1")
    stop_server(server)
  }
}

fn damage_one_order(port: Int) {
  first = start_server(port, folder: "damaged")
  file = fill_table_file(port, "damaged")
  stop_server(first)
  sound = io.read(file)
  flip_bit(file, bytes => bytes.find_bytes("roses-005000-"))

  second = start_server(port, folder: "damaged")
  var office = connect(port + 1, token("office"), "WELCOME")
  office.send(["SEND w0 k2 ORDER buckets", "SEND ann k1 CONFIRM 5000 yes"])
  for line in ["SENT 1", "BYE down"] { office.expect_line(line) }
  var ann = connect(port, "{token("ann")} 20001 1", "WELCOME 1 20001")
  ann.send(["REPEAT 5000 {roses(5_000)}"])
  ann.expect_line("BYE down")
  office = connect(port + 1, token("office"), "WELCOME")
  office.send(["OPEN ann 4999"])
  office.expect_line("BYE down")
  stop_server(second)

  io.save(file, sound)
  third = start_server(port, folder: "damaged")
  office = connect(port + 1, token("office"), "WELCOME")
  office.send(["SEND ann k1 CONFIRM 5000 yes"])
  office.expect_line("SENT 1")
  for at, item in office.take_items(20_000) {
    if item != "{at + 1} ann {at + 1} {roses(at + 1)}" { panic("item {at + 1} is wrong") }
  }

  stop_server(third)
}

fn timed<E>(name: Literal, work: fn() fails E) {
  began = Clock.monotonic()
  work()
  Log.line("{name}: {Clock.monotonic() - began}")
}

fn main() {
  port = settings.port("PORT")?.number() else panic("PORT isn't set")
  first = start_server(port)
  timed("backlogs", () => build_backlogs(port))
  _ = exec.stop(first, :kill, 10s)

  second = start_server(port)
  timed("recovery", () => recover_both_ways(port))
  timed("rush", () => morning_rush(port))
  stop_server(second)

  third = start_server(port, [exec.ResourceLimit { resource: :files, soft: 200, hard: 200 }])
  timed("abandoned resends", () => abandon_resends(port))
  timed("full house", () => fill_every_slot(port))
  stop_server(third)

  fourth = start_server(port, folder: "closed")
  timed("closed orders", () => pile_up_closed_orders(port))
  stop_server(fourth)

  fifth = start_server(port, folder: "desks")
  timed("desks", () => pile_up_anns_items(port))
  stop_server(fifth)

  timed("a damaged order", () => damage_one_order(port))
  timed("damage in a sweep", () => damage_closed_orders(port))
}
