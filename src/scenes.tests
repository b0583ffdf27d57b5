// Helpers for the tests that run the real main on a simulated network, disk and clock.
import time
import server/scenarios { connect_to, kill, power_loss, send_sigterm, start, write_bytes }
import ./main

pub const wholesalers_port = 8090  // A connection goes here unless it's told otherwise.
pub const office_port = 7001
pub const addresses: Text = "--listen 127.0.0.1:{wholesalers_port} --office 127.0.0.1:{office_port}"

// The wholesalers are ann and bo. The journal's folder starts with the given files.
pub fn with_server(journal: [(Str, [u8])] = [], autostart: Bool = true, scene: fn()) {
  variables = [wholesalers_setting(usual_tokens(["ann", "bo"])), "OFFICE_TOKEN={token("office")}"]
  settings = addresses.words().list() + variables.map(variable => variable[..])
  placed = journal.map(((name, bytes)) => ("data/{name}", bytes))
  files = placed.map(file => (file.0[..], file.1))
  scenarios.run(main.main, autostart, settings: settings, files: files, scene)
}

// After a kill the disk has all that was written, and after a power loss only what was synced.
pub type Stop = shutdown | kill | power_loss

// Every connection is lost, so its client has to log in again.
pub fn restart_after(stop: Stop) {
  match stop {
    :shutdown => send_sigterm()
    :kill => kill()
    :power_loss => power_loss()
  }

  start([])
}

// Starts the server with just these wholesalers, after a shutdown if it's running.
pub fn start_with_wholesalers(names: [Str]) { start_with_tokens(usual_tokens(names)) }

// Like `start_with_wholesalers`, for pairs of a name and any token.
pub fn start_with_tokens(pairs: [(Text, Text)]) { start([wholesalers_setting(pairs)]) }

pub fn token(name: Str) -> Text { "{name}-0123456789abcdef" }

fn usual_tokens(names: [Str]) -> List<(Text, Text)> { names.map(name => ("{name}", token(name))) }

fn wholesalers_setting(pairs: [(Text, Text)]) -> Text {
  "WHOLESALERS={pairs.map(((name, its_token)) => "{name}:{its_token}").join(",")}"
}

// Sends lines on the named connection, and returns those that come back. If the server closes the
// connection, they end with "(closed)".
pub fn send(connection: Str, lines: [Str]) -> List<Text> {
  send_text(connection, lines.map(line => "{line}\n").join(""))
}

// Like `send`, for a list of lines that the test has built.
pub fn send_all(connection: Str, lines: [Text]) -> List<Text> {
  send(connection, lines.map(line => line[..]))
}

// Like `send`, for text that may stop in the middle of a line.
pub fn send_text(connection: Str, text: Str) -> List<Text> {
  reply = write_bytes(connection, text, 1s)
  var received: List<Text> = reply.bytes().utf8_lossy().lines().map(line => "{line}")
  if reply.is_closed() { received.push("(closed)") }
  received
}

// Drops the wholesaler's connection, if it has one, and logs in on a new one.
pub fn log_in(name: Str, next_out: Int, next_in: Int) -> List<Text> {
  log_in_on(name, name, next_out, next_in)
}

// Logs in on a connection that has a name of its own, so that the wholesaler's first stays open.
pub fn log_in_on(connection: Str, name: Str, next_out: Int, next_in: Int) -> List<Text> {
  connect_to(connection, wholesalers_port)
  send(connection, [login_line(name, next_out, next_in)])
}

pub fn login_line(name: Str, next_out: Int, next_in: Int) -> Text {
  "LOGIN {token(name)} {next_out} {next_in}"
}

// The wholesaler sends this many orders for roses at once, numbered from `first`.
pub fn send_orders(name: Str, count: Size, first: Int = 1) {
  _ = send_all(name, List.filled_by(count, i => "NEW {first + i} ORDER roses"))
}

pub fn log_in_office(connection: Str = "office") {
  connect_to(connection, office_port)
  expect send(connection, ["LOGIN {token("office")}"]) == ["WELCOME"]
}

pub fn ask(command: Str) -> List<Text> { send("office", [command]) }

// Has the office send a message, under a key that's used for no other.
pub fn post(wholesaler: Str, message: Str) {
  reply = send("office", ["SEND {wholesaler} {scenarios.checkpoint().at} {message}"])
  expect reply[0].starts_with("SENT ")
}

// Ann and Bo, who are logged in, queue ids 1 to 4.
pub fn queue_four() {
  _ = send("ann", ["NEW 1 ORDER 400 roses", "NEW 2 ORDER 60 lilies"])
  _ = send("bo", ["NEW 1 ORDER 5 palms"])
  _ = send("ann", ["NEW 3 DECLINE 7 no room"])
}

// The items that the office is shown.
pub fn queued() -> List<Text> { copy send("office", ["FETCH 0"])[1..] }

// Fetches and acknowledges what's in the queue, and returns each item without its id.
pub fn empty_queue() -> List<Text> {
  lines = send("office", ["FETCH 0"])
  if lines.size > 1 {
    id = lines[lines.size - 1].cut(' ').0
    expect send("office", ["ACK {id}"]) == ["ACKED {id}"]
  }

  lines[1..].map(line => line.words().list()[1..].join(" "))
}

// The words of an offer that expires this long from now.
pub fn offer(life: Duration, details: Str) -> Text {
  "OFFER {time.format(Moment.from_ms(scenarios.checkpoint().at) + life)} {details}"
}
