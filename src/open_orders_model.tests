// Any run of orders, answers and receipts, and a model of what the office is shown after each. The
// model is written from the protocol's rules, and calls none of the server's code.
import server/scenarios { close }
import ./scenes { ask, log_in, log_in_office, restart_after, send, with_server }

with scenarios

// The numbers are few, so that steps often name the same ones.
type Few = Int where 1 <= it <= 5
type Who = ann | bo
type Kind = order | decline | gap

type Action =
  | arrives(Few, Kind)
  | answer(order: Few, confirms: Bool)
  | office_orders
  | heartbeat(next_in: Few)
  | login(next_in: Few)
  | disconnect
  | power_fails

type Steps = List<(Who, Action)> where it.size <= 30

data Answer { number: Int, standing: Text, is_received: Bool = false }

data Book {
  name: Text,
  is_online: Bool = false,
  arrived: Map<Int, Kind> = Map(),
  answers: Map<Int, Answer> = Map(),
  sent: Int = 0,
  numbered_offline: List<Int> = [],  // Since the last login that was accepted.
}

// Each wholesaler announces all of its numbers as it first logs in.
const numbers = [1, 2, 3, 4, 5]

fn Book.is_queued(self, number: Int) -> Bool { numbers[..number].all(it => @arrived.has(it)) }

fn Book.has_order(self, number: Int) -> Bool {
  @is_queued(number) and @arrived.get(number) == :order
}

fn Book.give_numbers(edit self, next_in: Int, is_login: Bool) {
  reply = if is_login { log_in(@name, 6, next_in) } else { send(@name, ["HEARTBEAT 6 {next_in}"]) }
  limit = @numbered_offline.first() else (@sent + 1)
  @is_online = next_in <= limit
  expect reply.has("BYE too-high {limit}") == not @is_online
  if @is_online { @numbered_offline.clear() }
  for _, edit answer in @answers {
    if @is_online and next_in > answer.number { answer.is_received = true }
  }
}

fn Book.take_number(edit self) {
  @sent += 1
  if not @is_online { @numbered_offline.push(@sent) }
}

fn Book.answer(edit self, order: Int, confirms: Bool) {
  (verb, standing) = if confirms { ("CONFIRM", "confirmed") } else { ("DECLINE", "declined") }
  reply = ask("SEND {@name} {@sent} {verb} {order} x")
  if not @has_order(order) {
    expect reply == ["REFUSED no-such-order"]
  } else if @answers.get(order) is some(first) {
    expect reply == ["REFUSED already-answered {first.number}"]
  } else {
    @take_number()
    expect reply == ["SENT {@sent}"]
    @answers[order] = Answer { number: @sent, standing }
  }
}

fn Book.play(edit self, action: Action) {
  if not @is_online and action is :arrives(_, _) | :heartbeat(_) {
    @give_numbers(1, is_login: true)
  }

  match action {
    :arrives(number, kind) => {
      if @arrived.has(number) { return }
      @arrived[number] = kind
      line = match kind {
        :order => "REPEAT {number} ORDER lot {number}"
        :decline => "REPEAT {number} DECLINE 1 no"
        :gap => "GAP {number} {number}"
      }

      _ = send(@name, [line])
    }
    :answer(order, confirms) => @answer(order, confirms)
    :office_orders => {
      expect ask("SEND {@name} {@sent} ORDER buckets") == ["SENT {@sent + 1}"]
      @take_number()
    }
    :heartbeat(next_in) => @give_numbers(next_in, is_login: false)
    :login(next_in) => @give_numbers(next_in, is_login: true)
    :disconnect => {
      if @is_online { close(@name) }
      @is_online = false
    }
    :power_fails => {
      restart_after(:power_loss)
      log_in_office()
    }
  }
}

fn Book.expect_shown(self) {
  open = numbers.filter(it => @has_order(it) and @answers.get(it)?.is_received != true)
  lines = open.map(it => "{it} {@answers.get(it)?.standing else "unanswered"} ORDER lot {it}")
  unreceived = open.count(it => @answers.has(it))
  held = @arrived.count((number, kind) => kind != :gap and not @is_queued(number))
  connection = if @is_online { "online" } else { "offline" }
  counts = "{open.size - unreceived} {unreceived} {numbers.size - @arrived.size} {held}"

  expect ask("OPEN {@name} 0") == ["ORDERS {open.size}"] + lines
  expect ask("SESSIONS").has("{@name} {connection} {counts}")
}

test "after any steps, the office is shown just the orders that are open" (
  queued: Few,
  start_offline: Bool,
  steps: Steps,
) {
  with_server(() => {
    log_in_office()
    var books = Who.all.map(who => Book { name: who.name })
    for edit book in books {
      for number in 1..=queued { book.play(:arrives(number, :order)) }
      if start_offline { book.play(:disconnect) }
    }

    for (who, action) in steps {
      books[Int(who)].play(action)
      for edit book in books {
        if action is :power_fails { book.is_online = false }
        book.expect_shown()
      }
    }
  })
}
