// Journals what a wholesaler sends, and queues each message for the office once every number before
// it has arrived. Both happen in one change, so a crash can't come between them.
import ./endings { Ending }
import ./messages { Frame, Message, NextNumber }
import ./state { Entry, Journal, State }

// These only limit what comes early, so there's always room to fill the first hole.
const max_held = 10_000
const max_holes = 1_000

// Takes the frames up to the first that ends the session, and returns that ending.
pub fn receive_all(edit state: State, wholesaler: Text, frames: [Frame]) -> Ending? {
  claim if (old state).has_sound_queue() { state.has_sound_queue() }

  for frame in frames {
    receive(edit state, wholesaler, frame) catch ending { return ending }
  }

  none
}

fn receive(edit state: State, wholesaler: Text, frame: Frame) {
  spec had = (old state).session(wholesaler).arrivals

  // **A used number without a repeat mark ends the session,** and nothing else is called too low.
  claim (fails :too_low(_)) == (frame is :message(:new, number, _) and had.includes(number))
  claim if fails { identical(state, old state) }

  // **A number that has arrived never brings a second message.**
  claim if frame is :message(_, number, _) and had.includes(number) { identical(state, old state) }

  // **Any other message is journaled,** unless it's early and there's no room for it.
  claim if frame is :message(_, number, message) and not had.includes(number) and succeeds {
    state.received.row((wholesaler, number)) == some(message)
  }

  claim if frame.span().first == had.next() { succeeds }

  // Just the frame's own numbers are added to those that have arrived.
  claim if succeeds {
    every number: Int {
      state.session(wholesaler).arrivals.includes(number)
        == (had.includes(number) or frame.span().first <= number <= frame.span().last)
    }
  }

  // **The queue gains just the messages whose turn has come,** once each and in order.
  claim if succeeds {
    queues_in_order(old state, state, wholesaler, had.next(), state.next_in(wholesaler))
  }

  claim if (old state).has_sound_queue() { state.has_sound_queue() }

  var session = state.session(wholesaler)
  if frame is :message(mark, number, message) and session.arrivals.has(number) {
    if mark is :new { fail Ending.too_low(session.arrivals.end) }
    if not is_repeat_of(message, state.received.get((wholesaler, number))) {
      fail Ending.conflict(number)
    }

    return
  }

  expected = session.arrivals.next()
  is_early = frame.span().first > expected
  session.arrivals.add(frame.span())
  if is_early and session.arrivals.holes.size > max_holes { fail Ending.too_far_ahead }

  // A gap leaves the journal alone, so it can't skip an order that came early.
  if frame is :message(_, number, message) {
    if is_early and session.held >= max_held { fail Ending.too_far_ahead }
    state.received.insert((wholesaler, number), message)
    session.held += 1
  }

  session.held -= enqueue(edit state, wholesaler, expected, session.arrivals.next())
  state.sessions.put(wholesaler, session)
}

// If the number came in a gap, there's no original, and it can only have been an offer.
fn is_repeat_of(message: Message, original: Message?) -> Bool {
  if original is some(first) { message == first } else { message is :offer(_, _) }
}

// Queues the journaled messages from `start` up to but not including `stop`, and counts them.
fn enqueue(edit state: State, wholesaler: Text, start: NextNumber, stop: NextNumber) -> Size {
  claim queues_in_order(old state, state, wholesaler, start, stop)

  due = rising(journaled_numbers(state.received, wholesaler, start, stop))
  last_id = state.queue.size()
  for at, number in due {
    invariant state.queue.count_in(:all) == last_id + at
    invariant every id in last_id + 1..last_id + at + 1 {
      state.queue.row(id) is some(entry)
        and entry.wholesaler == wholesaler
        and entry.number == due[id - last_id - 1]
    }

    invariant every id: Int {
      last_id < id <= last_id + at or state.queue.row(id) == (old state).queue.row(id)
    }

    invariant every done in due[..at] {
      any id in last_id + 1..last_id + at + 1 { state.queue.row(id)?.number == some(done) }
    }

    state.queue.insert(last_id + at + 1, Entry { wholesaler, number })
  }

  due.size
}

fn journaled_numbers(
  journal: Journal,
  wholesaler: Text,
  start: NextNumber,
  stop: NextNumber,
) -> List<Int> {
  claim every number in result {
    start <= number < stop and journal.row((wholesaler, number)) is not none
  }

  claim every number in start..stop {
    if journal.row((wholesaler, number)) is not none { result.has(number) }
  }

  claim every i in 0..result.size {
    every j in 0..i { result[j] != result[i] }
  }

  keys = journal.all().from((wholesaler, start)).before((wholesaler, stop)).keys()
  prove every key in keys { key.0 == wholesaler and start <= key.1 < stop }
  keys.map(key => key.1)
}

// The journal already gives its keys in order, but a proof doesn't know that of a table on disk.
fn rising(numbers: [Int]) -> List<Int> {
  proved require every i in 0..numbers.size {
    every j in 0..i { numbers[j] != numbers[i] }
  }

  claim every number: Int { result.has(number) == numbers.has(number) }
  claim every i in 0..result.size {
    every j in 0..i { result[j] < result[i] }
  }

  numbers.sorted()
}

// Whether the queue's new entries are the wholesaler's journaled messages from `start` up to but
// not including `stop`, in rising order.
spec fn queues_in_order(
  before: State,
  after: State,
  wholesaler: Text,
  start: NextNumber,
  stop: NextNumber,
) -> Bool {
  first = before.queue.count_in(:all) + 1
  end = after.queue.count_in(:all) + 1
  rest_is_unchanged = every id: Int {
    first <= id < end or after.queue.row(id) == before.queue.row(id)
  }

  if not rest_is_unchanged { return false }
  if start == stop { return first == end }
  if not (1 <= first <= end <= Int.max_value()) { return false }

  are_all_due = every id in first..end {
    after.queue.row(id) is some(entry)
      and entry.wholesaler == wholesaler
      and start <= entry.number < stop
      and after.received.row((wholesaler, entry.number)) is not none
  }

  none_is_left_out = every number in start..stop {
    if after.received.row((wholesaler, number)) is not none {
      any id in first..end { after.queue.row(id)?.number == some(number) }
    }
  }

  are_rising = every id in first..end {
    every earlier_id in first..id {
      after.queue.row(earlier_id) is some(earlier)
        and after.queue.row(id) is some(later)
        and earlier.number < later.number
    }
  }

  are_all_due and none_is_left_out and are_rising
}
