// Whole mornings of trade, in which connections drop and the server crashes. The wholesalers here
// are written from README.md alone, and call none of the server's code.
import tasks
import time
import server/scenarios { connect_to, move_clock }
import ./scenes {
  empty_queue, log_in, log_in_office, post, restart_after, send, send_text, wholesalers_port,
  with_server,
}

with scenarios

data Wholesaler {
  name: Text,
  is_connected: Bool = false,
  sent: List<Text> = [],
  received: List<Text> = [],  // It has "skipped" for each number that came in a gap.
  lines_until_drop: Int? = none,
  // The rest is what the tests judge the server by.
  posted: List<Text> = [],              // What the office has sent to it.
  delivered: Set<Int> = Set(),          // Its numbers that have reached the server in a message.
  skipped: Set<Int> = Set(),            // Those that have reached it in a gap.
  gap_times: Map<Int, Moment> = Map(),  // When each of the server's numbers was skipped.
  heard: List<Text> = [],
}

fn Wholesaler.connect(edit self, lines_until_drop: Int? = none) {
  @is_connected = true
  @lines_until_drop = lines_until_drop
  @answer(log_in(@name, @sent.size + 1, @received.size + 1))
}

// Whatever the server has sent since the last exchange is lost.
fn Wholesaler.disconnect(edit self) {
  @is_connected = false
  connect_to(@name, wholesalers_port)
}

// Counts a line in either direction, and returns whether the connection lasts for it.
fn Wholesaler.gets_through(edit self) -> Bool {
  left = @lines_until_drop else return true
  @lines_until_drop = left - 1
  left > 0
}

fn Wholesaler.say(edit self, message: Text, is_lost: Bool) {
  @sent.push(message)
  if @is_connected and not is_lost { @write(["NEW {@sent.size} {message}"]) }
}

// If the connection drops, the line that's being written loses its last character and its ending.
fn Wholesaler.write(edit self, lines: [Text]) {
  var text = ""
  for line in lines {
    if not @gets_through() {
      _ = send_text(@name, text + line[..line.size - 1])
      @disconnect()
      return
    }

    text.add("{line}\n")
    words = line.words().list()
    if words[0] is "NEW" | "REPEAT" { @delivered.add(first_number(words)) }
    if words[0] == "GAP" { @skipped.add(first_number(words)) }
  }

  @answer(send_text(@name, text))
}

fn Wholesaler.answer(edit self, lines: [Text]) {
  var replies = List<Text>()
  for line in lines {
    if not @gets_through() { break }
    @heard.push(line)
    words = line.words().list()
    number = first_number(words)
    match words[0] {
      "WELCOME" => if number > @received.size + 1 {
        replies.push("RESEND {@received.size + 1} {number - 1}")
      }
      "HEARTBEAT" => expect number == @received.size + 1
      "RESEND" => {
        // They go backward, so that all but the last come early.
        for wanted in reverse number..last_number(words) + 1 {
          message = @sent[wanted - 1]
          replies.push(
            if has_expired(message, now()) {
              "GAP {wanted} {wanted}"
            } else {
              "REPEAT {wanted} {message}"
            }
          )
        }
      }
      "NEW" | "REPEAT" => {
        expect number == @received.size + 1
        message = words[2..].join(" ")
        expect not has_expired(message, now())
        @received.push(message)
      }
      "GAP" => {
        expect number == @received.size + 1
        for in_gap in number..=last_number(words) {
          @gap_times[in_gap] = now()
          @received.push("skipped")
        }
      }
      else => panic("unexpected line: {line}")
    }
  }

  if not replies.is_empty() { @write(replies) }
}

fn first_number(words: [Str]) -> Int {
  words.get(1)?.to_int() else panic("unexpected line: {words.join(" ")}")
}

fn last_number(words: [Str]) -> Int { words[2].to_int() else panic("a range has no end") }

fn now() -> Moment { Moment.from_ms(scenarios.checkpoint().at) }

fn has_expired(message: Str, at: Moment) -> Bool {
  ["OFFER", expires, ..] = message.words().list()[..] else return false
  (time.parse(expires) else panic("an offer has no time")) <= at
}

// Whether the items have all that this wholesaler sent, once and in order, apart from the offers
// that expired before they got through.
fn Wholesaler.is_all_in(self, items: [Text]) -> Bool {
  due = List
    .filled_by(@sent.size, at => at + 1)
    .filter(number => @delivered.has(number) or not has_expired(@sent[number - 1], now()))
  items.filter(item => item.starts_with(@name))
    == due.map(number => "{@name} {number} {@sent[number - 1]}")
}

// All that the office sent, apart from the offers that had expired when they were skipped.
fn Wholesaler.due_from_office(self) -> List<Text> {
  List.filled_by(@posted.size, at => {
    was_stale = @gap_times.get(at + 1) is some(then) and has_expired(@posted[at], then)
    if was_stale { "skipped" } else { @posted[at] }
  })
}

// The number of the office's confirmation or decline of this order.
fn Wholesaler.answer_to(self, order: Int) -> Int? {
  at = try @posted.find_where(it => {
    it.starts_with("CONFIRM {order} ") or it.starts_with("DECLINE {order} ")
  })

  at + 1
}

// The office answers the wholesaler's latest order, which is refused unless that has been queued
// and has no answer.
fn answer_latest_order(edit wholesaler: Wholesaler, verb: Str, serial: Int) {
  order = (wholesaler.sent.find_last_where(it => it.starts_with("ORDER")) else return) + 1
  is_queued = every number in 1..order + 1 {
    wholesaler.delivered.has(number) or wholesaler.skipped.has(number)
  }

  message = "{verb} {order} lot {serial}"
  reply = send("office", ["SEND {wholesaler.name} c{serial} {message}"])
  if wholesaler.answer_to(order) is some(first) {
    expect reply == ["REFUSED already-answered {first}"]
  } else if is_queued {
    wholesaler.posted.push(message)
    expect reply == ["SENT {wholesaler.posted.size}"]
  } else {
    expect reply == ["REFUSED no-such-order"]
  }
}

type Who = ann | bo
type Kind = order | confirmation | decline | lasting_offer | brief_offer | stale_offer
type FewLines = Int where 0 <= it <= 10

type Event =
  | wholesaler_sends(Who, Kind, is_lost: Bool)
  | office_sends(Who, Kind)
  | disconnect(Who)
  | connect(Who)
  | connect_and_drop(Who, FewLines)
  | office_fetches
  | hour_passes
  | power_fails

type Morning = List<Event> where it.size <= 30

// Offers expire on the hour, so their words don't depend on how long the earlier events took.
fn compose(kind: Kind, serial: Int) -> Text {
  hour = Moment.from_ms(now().ms() / 1h.ms() * 1h.ms())
  match kind {
    :order => "ORDER lot {serial}"
    :confirmation => "CONFIRM 1 lot {serial}"
    :decline => "DECLINE 1 lot {serial}"
    :lasting_offer => "OFFER {time.format(hour + 100h)} lot {serial}"
    :brief_offer => "OFFER {time.format(hour + 1h)} lot {serial}"
    :stale_offer => "OFFER {time.format(hour)} lot {serial}"
  }
}

data Market {
  wholesalers: List<Wholesaler> = Who.all.map(who => Wholesaler { name: who.name }),
  fetched: List<Text> = [],
}

fn Market.apply(edit self, event: Event, serial: Int) {
  match event {
    :wholesaler_sends(who, kind, is_lost) =>
      @wholesalers[Int(who)].say(compose(kind, serial), is_lost)
    :office_sends(who, :confirmation) =>
      answer_latest_order(edit @wholesalers[Int(who)], "CONFIRM", serial)
    :office_sends(who, :decline) =>
      answer_latest_order(edit @wholesalers[Int(who)], "DECLINE", serial)
    :office_sends(who, kind) => {
      message = compose(kind, serial)
      post(who.name, message)
      @wholesalers[Int(who)].posted.push(message)
    }
    :disconnect(who) => @wholesalers[Int(who)].disconnect()
    :connect(who) => @wholesalers[Int(who)].connect()
    :connect_and_drop(who, lines) => {
      @wholesalers[Int(who)].connect(lines)
      @wholesalers[Int(who)].disconnect()
    }
    :office_fetches => @fetched += empty_queue()
    :hour_passes => {
      // They catch up first, so that each line is read in the hour that it was sent.
      for edit wholesaler in @wholesalers {
        if wholesaler.is_connected {
          wholesaler.write(["HEARTBEAT {wholesaler.sent.size + 1} {wholesaler.received.size + 1}"])
        }
      }

      move_clock(1h)
    }
    :power_fails => {
      restart_after(:power_loss)
      log_in_office()
      for edit wholesaler in @wholesalers { wholesaler.disconnect() }
    }
  }
}

// Plays the events on a new server, lets everyone recover, and checks that each side has all that
// the other sent. Returns the lines that Ann was told.
fn play(events: [(Int, Event)]) -> List<Text> {
  var market = Market {}
  with_server(() => {
    log_in_office()
    for edit wholesaler in market.wholesalers { wholesaler.connect() }
    for (serial, event) in events { market.apply(event, serial) }

    for edit wholesaler in market.wholesalers { wholesaler.connect() }
    market.fetched += empty_queue()
    for wholesaler in market.wholesalers {
      expect wholesaler.is_all_in(market.fetched)
      expect wholesaler.received == wholesaler.due_from_office()
    }
  })

  market.wholesalers[Int(Who.ann)].heard
}

fn numbered(events: [Event]) -> List<(Int, Event)> {
  List.filled_by(events.size, at => (at, events[at]))
}

test "after any morning, each side has all that the other sent, once and in order" (
  events: Morning,
) {
  _ = play(numbered(events))
}

test "a recovery in both directions can drop at any line, and the next one finishes it" {
  backlog = [Kind.order, :brief_offer, :confirmation, :lasting_offer]
  var events: List<Event> = [:wholesaler_sends(:ann, :order, false), :disconnect(:ann)]
  for kind in backlog { events.push(:office_sends(:ann, kind)) }
  for kind in backlog { events.push(:wholesaler_sends(:ann, kind, true)) }
  events.push(:connect_and_drop(:ann, each(0..=10)))
  events.push(each(Event.hour_passes, :power_fails))
  _ = play(numbered(events))
}

fn is_about_bo(event: Event) -> Bool {
  match event {
    :wholesaler_sends(who, _, _)
      | :office_sends(who, _)
      | :disconnect(who)
      | :connect(who)
      | :connect_and_drop(who, _) => who == :bo
    :office_fetches | :hour_passes | :power_fails => false
  }
}

fn expect_bo_to_be_hidden(events: [Event]) {
  all = numbered(events)
  expect play(all) == play(all.filter(it => not is_about_bo(it.1)))
}

test "Ann is told the same in any morning, whether or not Bo trades" (events: Morning) {
  expect_bo_to_be_hidden(events)
}

// A drawn morning seldom has Bo ahead of Ann at each kind of line that she's sent.
test "Ann is told the same when Bo is ahead of her in both directions" {
  var events = List<Event>()
  for who in [Who.bo, :bo, :ann] {
    for kind in Kind.all {
      events.push(:wholesaler_sends(who, kind, kind is :confirmation | :stale_offer))
      events.push(:office_sends(who, kind))
    }

    events.extend([
      :hour_passes,
      :disconnect(who),
      :wholesaler_sends(who, :order, true),
      :office_sends(who, :order),
      :connect(who),
    ])
  }

  expect_bo_to_be_hidden(events)
}

// The rest run many times, with a crash, a power loss or a bad disk at each write in turn.

test "whatever fails while two wholesalers order at once, each order is queued once and in order" {
  with_server(() => {
    var wholesalers =
      Who.all.map(who => Wholesaler { name: who.name, sent: ["ORDER a", "ORDER b"] })
    for who in Who.all { _ = log_in(who.name, 1, 1) }
    _ = simulate(() => tasks.map(Who.all, who => {
      send(who.name, ["NEW 2 ORDER b"]) + send(who.name, ["REPEAT 1 ORDER a"])
    }))

    for edit wholesaler in wholesalers { wholesaler.connect() }
    log_in_office()
    fetched = empty_queue()
    expect wholesalers.all(wholesaler => wholesaler.is_all_in(fetched))
  })
}

test "whatever fails, an order that a heartbeat has counted is safe for its wholesaler to forget" {
  with_server(() => {
    _ = log_in("ann", 1, 1)
    reply = simulate(() => send("ann", ["NEW 1 ORDER a", "HEARTBEAT 2 1"]))

    log_in_office()
    left = empty_queue()
    expect left == ["ann 1 ORDER a"] or (left == [] and not reply.has("HEARTBEAT 1 2"))
  })
}

test "whatever fails, a number that anyone has seen keeps its message" {
  with_server(() => {
    log_in_office()
    _ = log_in("ann", 1, 1)
    seen = simulate(() => send("office", ["SEND ann a ORDER a"]) + send("ann", []))

    // The office sends something else before it retries.
    log_in_office()
    for key in ["b", "a"] { _ = send("office", ["SEND ann {key} ORDER {key}"]) }
    var ann = Wholesaler { name: "ann" }
    ann.connect()
    expect ann.received.sorted() == ["ORDER a", "ORDER b"]
    if seen.has("SENT 1") or seen.has("NEW 1 ORDER a") { expect ann.received[0] == "ORDER a" }
  })
}
