// Whole mornings of trade, in which connections drop and the server crashes. The wholesalers here
// are written from README.md alone, and call none of the server's code.
import tasks
import server/scenarios { connect_to, power_loss, start, wait }
import ./scenes { log_in, log_in_office, offer, post, send, with_server }

with scenarios

data Wholesaler {
  name: Text,
  is_connected: Bool = false,
  sent: List<Text> = [],
  received: List<Text> = [],  // It has "skipped" for each number that came in a gap.
}

fn Wholesaler.connect(edit self) {
  @is_connected = true
  @answer(log_in(@name, @sent.size + 1, @received.size + 1))
}

// Whatever the server has sent since the last exchange is lost.
fn Wholesaler.disconnect(edit self) {
  @is_connected = false
  connect_to(@name, 8090)
}

fn Wholesaler.say(edit self, message: Text, is_lost: Bool) {
  @sent.push(message)
  if @is_connected and not is_lost { @answer(send(@name, ["NEW {@sent.size} {message}"])) }
}

fn Wholesaler.answer(edit self, lines: [Text]) {
  var replies = List<Text>()
  for line in lines {
    words = line.words().list()
    number = words.get(1)?.to_int() else panic("unexpected line: {line}")
    match words[0] {
      "WELCOME" => if number > @received.size + 1 {
        replies.push("RESEND {@received.size + 1} {number - 1}")
      }
      "RESEND" => {
        // They go backward, so that all but the last come early.
        for wanted in reverse number..last_number(words) + 1 {
          message = @sent[wanted - 1]
          replies.push(
            if is_stale(message) { "GAP {wanted} {wanted}" } else { "REPEAT {wanted} {message}" }
          )
        }
      }
      "NEW" | "REPEAT" => {
        expect number == @received.size + 1
        @received.push(words[2..].join(" "))
      }
      "GAP" => {
        expect number == @received.size + 1
        for _ in number..=last_number(words) { @received.push("skipped") }
      }
      else => panic("unexpected line: {line}")
    }
  }

  if not replies.is_empty() { @answer(send(@name, [replies.join("\n")])) }
}

fn last_number(words: [Str]) -> Int { words[2].to_int() else panic("a range has no end") }

fn is_stale(message: Str) -> Bool { message.ends_with("stale") }

// Fetches and acknowledges what's in the queue, and returns each item without its id.
fn empty_queue() -> List<Text> {
  lines = send("office", ["FETCH 0"])
  if lines.size > 1 {
    id = lines[lines.size - 1].cut(' ').0
    expect send("office", ["ACK {id}"]) == ["ACKED {id}"]
  }

  lines[1..].map(line => line.words().list()[1..].join(" "))
}

// Whether the items have all that this wholesaler sent, once and in order, apart from stale offers.
fn Wholesaler.is_all_in(self, items: [Text]) -> Bool {
  due = List.filled_by(@sent.size, at => "{@name} {at + 1} {@sent[at]}")
  items.filter(item => item.starts_with(@name) and not is_stale(item))
    == due.filter(item => not is_stale(item))
}

type Who = ann | bo
type Kind = order | lasting_offer | stale_offer

type Event =
  | wholesaler_sends(Who, Kind, Bool)
  | office_sends(Who, Kind)
  | disconnect(Who)
  | connect(Who)
  | office_fetches
  | power_fails

type Morning = List<Event> where it.size <= 30

fn compose(kind: Kind, serial: Int) -> Text {
  match kind {
    :order => "ORDER {serial}"
    :lasting_offer => offer(1h, "{serial}")
    :stale_offer => offer(-1s, "{serial} stale")
  }
}

test "after any morning, each side has all that the other sent, once and in order" (
  events: Morning,
) {
  with_server(() => {
    var wholesalers = Who.all.map(who => Wholesaler { name: who.name })
    var posted = List<(Text, Text)>(), fetched = List<Text>()
    log_in_office()
    for edit wholesaler in wholesalers { wholesaler.connect() }

    for serial, event in events {
      match event {
        :wholesaler_sends(who, kind, is_lost) =>
          wholesalers[Int(who)].say(compose(kind, serial), is_lost)
        :office_sends(who, kind) => {
          message = compose(kind, serial)
          post(who.name, message)
          posted.push((who.name, if kind is :stale_offer { "skipped" } else { message }))
        }
        :disconnect(who) => wholesalers[Int(who)].disconnect()
        :connect(who) => wholesalers[Int(who)].connect()
        :office_fetches => fetched += empty_queue()
        :power_fails => {
          power_loss()
          start([])
          log_in_office()
          for edit wholesaler in wholesalers { wholesaler.disconnect() }
        }
      }
    }

    for edit wholesaler in wholesalers { wholesaler.connect() }
    fetched += empty_queue()
    for wholesaler in wholesalers {
      expect wholesaler.is_all_in(fetched)
      expect wholesaler.received == posted.filter(it => it.0 == wholesaler.name).map(it => it.1)
    }
  })
}

// The rest run many times, with a crash, a power loss or a bad disk at each write in turn.

test "whatever fails while two wholesalers order at once, each order is queued once and in order" {
  with_server(() => {
    var wholesalers =
      Who.all.map(who => Wholesaler { name: who.name, sent: ["ORDER a", "ORDER b"] })
    for who in Who.all { _ = log_in(who.name, 1, 1) }
    _ = simulate(() => tasks.map(Who.all, who => {
      send(who.name, ["NEW 2 ORDER b"]) + send(who.name, ["REPEAT 1 ORDER a"])
    }))

    for edit wholesaler in wholesalers { wholesaler.connect() }
    log_in_office()
    fetched = empty_queue()
    expect wholesalers.all(wholesaler => wholesaler.is_all_in(fetched))
  })
}

test "whatever fails, a number that anyone has seen keeps its message" {
  with_server(() => {
    log_in_office()
    _ = log_in("ann", 1, 1)
    seen = simulate(() => send("office", ["SEND ann a ORDER a"]) + send("ann", []))

    // The office sends something else before it retries.
    log_in_office()
    for key in ["b", "a"] { _ = send("office", ["SEND ann {key} ORDER {key}"]) }
    var ann = Wholesaler { name: "ann" }
    ann.connect()
    expect ann.received.sorted() == ["ORDER a", "ORDER b"]
    if seen.has("SENT 1") or seen.has("NEW 1 ORDER a") { expect ann.received[0] == "ORDER a" }
  })
}

test "whatever fails, an acknowledgment that was answered holds, and takes no other order" {
  with_server(() => {
    log_in_office()
    _ = log_in("ann", 1, 1)
    _ = send("ann", ["NEW 1 ORDER a", "NEW 2 ORDER b"])
    _ = send("office", ["FETCH 0"])
    reply = simulate(() => send("office", ["ACK 1"]))

    log_in_office()
    left = empty_queue()
    was_dropped = left == ["ann 1 ORDER a", "ann 2 ORDER b"]
    expect left == ["ann 2 ORDER b"] or (was_dropped and not reply.has("ACKED 1"))
  })
}
