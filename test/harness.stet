// Helpers for the scripts that try the built server on real sockets. A script is run in an empty
// folder, with the program's path in PROGRAM and a free port in PORT. The office gets the next
// port.
import exec
import net
import settings
import streams

// ## The server

// Besides ann, the wholesalers are w0, w1 and so on, and there are this many of them.
pub const crowd_size = 200

fn token(name: Str) -> Text { "{name}-0123456789abcdef" }
fn wholesalers_port() -> Int { settings.port("PORT")?.number() else panic("PORT isn't set") }
fn office_port() -> Int { wholesalers_port() + 1 }

// Plays the scene on a server whose journal is in this folder, and then shuts that down.
pub fn with_server<T, E>(
  folder: Path,
  limits: List<exec.ResourceLimit> = [],
  scene: fn() -> T fails E,
) -> T {
  server = start_server(folder, limits)
  outcome = scene()
  if exec.stop(server, :term, 10s) is not :exited(0) { panic("the server didn't stop cleanly") }
  outcome
}

// Returns once both ports are listening.
pub fn start_server(folder: Path, limits: List<exec.ResourceLimit> = []) -> exec.Child {
  program = Env.get("PROGRAM") else panic("PROGRAM isn't set")
  command = exec.any_program(program, [
    "--listen",
    "127.0.0.1:{wholesalers_port()}",
    "--office",
    "127.0.0.1:{office_port()}",
  ])
  names = List.filled_by(crowd_size, i => "w{i}") + ["ann"]
  variables: List<exec.Variable> = [
    exec.Variable {
      name: "WHOLESALERS",
      value: names.map(name => "{name}:{token(name)}").join(","),
    },
    exec.Variable { name: "OFFICE_TOKEN", value: token("office") },
    exec.Variable { name: "DATA", value: folder.display() },
  ]
  start = exec.Start { output: :pipe, error: :inherit, env: variables, limits }
  :started(server) = exec.start(command, start) else panic("the server didn't start")

  output = Exec.stream(server, :output) else panic("the server has no output")
  var lines = streams.LineReader.new_fail_fast(2_048)
  for _ in 0..2 {
    if not output.next_line(edit lines) { panic("the server didn't listen") }
  }

  server
}

pub fn timed<T, E>(name: Literal, work: fn() -> T fails E) -> T {
  began = Clock.monotonic()
  outcome = work()
  Log.line("{name}: {Clock.monotonic() - began}")
  outcome
}

// ## Logging in

// How many messages a session has had in each direction, with none missing.
pub data Traded { from_wholesaler: Int = 0, from_office: Int = 0 }

pub fn Traded.welcome(self) -> Text { "WELCOME {@from_office + 1} {@from_wholesaler + 1}" }

pub fn log_in(name: Str, traded: Traded = Traded {}, next_in: Int = 1) -> Client {
  var client = send_login(name, traded.from_wholesaler + 1, next_in)
  client.expect_line(traded.welcome())
  client
}

// The caller has to read the answer.
pub fn send_login(name: Str, next_out: Int, next_in: Int = 1) -> Client {
  client = connect(wholesalers_port())
  client.send(["LOGIN {token(name)} {next_out} {next_in}"])
  client
}

pub fn log_in_office() -> Client {
  var client = connect(office_port())
  client.send(["LOGIN {token("office")}"])
  client.expect_line("WELCOME")
  client
}

// ## A connection

pub unique type Client { socket: net.Conn, lines: streams.LineReader }

fn connect(port: Int) -> Client {
  Client {
    socket: net.connect("127.0.0.1", net.Port.of(port) else panic("PORT is too high")),
    lines: streams.LineReader.new_fail_fast(2_048),
  }
}

pub fn Client.send(self, lines: [Text]) { @socket.add("{lines.join("\n")}\n".bytes) }

pub fn Client.read_line(edit self) -> Text {
  if not @socket.next_line(edit @lines) { panic("the server closed the connection") }
  @lines.line().utf8_lossy()
}

pub fn Client.expect_line(edit self, expected: Str) {
  line = @read_line()
  if line != expected {
    panic("expected {expected.first_bytes(40)}, got {line.first_bytes(40)}")
  }
}

// Fetches and acknowledges this many items, everyone's or just the wholesaler's, after which there
// have to be none.
pub fn Client.take_items(edit self, count: Int, wholesaler: Str? = none) -> List<Text> {
  scope = if wholesaler is some(name) { " {name}" } else { "" }
  var items = List<Text>()
  while items.size < count {
    @send(["FETCH 60{scope}"])
    size = @read_line().trim_prefix("ITEMS ").to_int() else panic("the reply has no count")
    if size == 0 { panic("an order is missing") }
    for _ in 0..size { items.push(@read_line()) }
    id = items[items.size - 1].cut(' ').0
    @send(["ACK {id}"])
    @expect_line("ACKED {id}")
  }

  @send(["FETCH 0{scope}"])
  @expect_line("ITEMS 0")
  if items.size != count { panic("there are too many items") }
  items
}
