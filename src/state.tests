// These tests break each rule in `State.rules` on purpose, which the server never does.
import ./incoming
import ./messages { Span }

// Returns whether the rules allow this edit. It starts from a State in which Ann's order 1 has been
// queued, acknowledged and confirmed, 2 was a gap, 3 is missing, and orders 4 and 5 are held. She
// has announced 6 and 7, and has the first of the office's two messages.
fn is_allowed(make_edit: fn(edit State)) -> Bool {
  var before = State()
  frames = [order(1), :gap(Span { first: 2, last: 2 }), order(4), order(5)]
  expect incoming.receive_all(edit before, "ann", frames) is none
  before.set_announced(8)
  before.set_acknowledged(1)
  before.sent.put(("ann", 1), :order("buckets"))
  before.sent_keys.put(("ann", "a"), 1)
  before.send_answer(2, :confirmation(1, "yes"))
  _ = before.sessions.update("ann", session => {
    session.next_out = 3
    session.receipt = 2
  })

  var after = copy before, tx = saved_state.fake_tx("", Moment.epoch())
  make_edit(edit after)
  saved_state.run_rules(before, after, edit tx)
  tx.broken_rule is none
}

fn order(number: Number) -> messages.Frame { :message(:new, number, :order("roses")) }

fn State.push_entries(edit self, numbers: [Int]) {
  for number in numbers {
    @queue.insert(@queue.size() + 1, Entry { wholesaler: "ann", number })
  }
}

fn State.fill_hole(edit self) {
  _ = @sessions.update("ann", session => session.arrivals.add(Span { first: 3, last: 3 }))
}

fn State.set_announced(edit self, next_out: NextNumber) {
  _ = @sessions.update("ann", session => session.announced = next_out)
}

fn State.send_answer(edit self, number: Number, answer: Message) {
  @sent.put(("ann", number), answer)
  @answers.put(("ann", answer.answered_order() else panic("it isn't an answer")), number)
}

test "when a hole is filled, just the held orders have to be queued, once each and in order" {
  numbers: List<Int> = each([4, 5], [], [4], [5, 4], [4, 4, 5], [1, 4, 5], [3, 4, 5])
  was_allowed = is_allowed(state => {
    state.fill_hole()
    state.push_entries(numbers)
  })

  expect was_allowed == (numbers == [4, 5])
}

test "an order can't be queued early or again, or be journaled too late" {
  expect not is_allowed(state => state.push_entries([4]))
  expect not is_allowed(state => state.push_entries([1]))
  expect not is_allowed(state => state.received.put(("ann", 2), :order("roses")))
}

test "history can't be rewritten" {
  expect not is_allowed(state => state.sent.put(("ann", 1), :order("trolleys")))
  expect not is_allowed(state => state.sent_keys.remove(("ann", "a")))
  expect not is_allowed(state => state.received.remove(("ann", 4)))
  expect not is_allowed(state => state.queue.put(1, Entry { wholesaler: "bo", number: 1 }))
  expect not is_allowed(state => state.sessions.remove("ann"))
}

test "an answer has to be its order's first, and be recorded for good" {
  expect is_allowed(state => state.send_answer(3, :decline(4, "no")))
  expect not is_allowed(state => state.sent.put(("ann", 3), :decline(4, "no")))
  expect not is_allowed(state => state.sent.put(("ann", 3), :decline(1, "no")))
  expect not is_allowed(state => state.send_answer(3, :confirmation(1, "again")))
  expect not is_allowed(state => state.answers.remove(("ann", 1)))
}

test "a receipt can't be taken back, or cover what hasn't been sent" {
  receipt: NextNumber = each(1..=4)
  was_allowed = is_allowed(state => {
    _ = state.sessions.update("ann", session => session.receipt = receipt)
  })

  expect was_allowed == (2 <= receipt <= 3)
}

test "a message that may have been sent can't be called unsent later" {
  expect not is_allowed(state => {
    _ = state.sessions.update("ann", session => session.first_unsent = 2)
  })
}

test "an announcement can't be taken back" {
  expect is_allowed(state => state.set_announced(9))
  expect not is_allowed(state => state.set_announced(7))
}

test "an acknowledgment can't be taken back, or be made in advance" {
  expect not is_allowed(state => state.set_acknowledged(0))
  expect not is_allowed(state => state.set_acknowledged(2))
  expect is_allowed(state => state.set_acknowledged_for("ann", 1))
  expect not is_allowed(state => state.set_acknowledged_for("ann", 2))
}
