// Journals what a wholesaler sends, and queues each message for the office once every number before
// it has arrived. Both happen in one change, so a crash can't come between them.
import ./counting { count_between, counts_add_up, counts_agree, counts_insert, counts_list }
import ./endings { Ending }
import ./isolation { only_affects }
import ./messages { Frame, Message, NextNumber }
import ./orders
import ./state { Entry, Journal, State }

// These only limit what comes early, so there's always room to fill the first hole.
const max_held = 10_000
const max_holes = 1_000

// Takes the frames up to the first that ends the session, and returns that ending.
pub fn receive_all(edit state: State, wholesaler: Text, frames: [Frame]) -> Ending? {
  // **The frames before an ending all count, and the rest leave no trace.**
  claim any count in 0..frames.size + 1 {
    takes_just(old state, state, wholesaler, frames[..count])
      and if result is some(ending) {
        count < frames.size and is_deserved(ending, frames[count], state, wholesaler)
      } else {
        count == frames.size
      }
  }

  // **A wholesaler's frames leave every other session alone.**
  claim only_affects(old state, state, wholesaler)

  claim only_adds(old state, state, wholesaler)
  claim if (old state).has_sound_queue() { state.has_sound_queue() }
  claim if (old state).has_sound_index() { state.has_sound_index() }
  claim if (old state).has_sound_buffers() { state.has_sound_buffers() }
  claim if (old state).has_sound_orders() { state.has_sound_orders() }

  for at, frame in frames {
    invariant takes_just(old state, state, wholesaler, frames[..at])

    receive(edit state, wholesaler, frame) catch ending { return ending }
  }

  none
}

pub fn receive(edit state: State, wholesaler: Text, frame: Frame) {
  spec was = (old state).session(wholesaler)
  spec had = was.arrivals

  // **A number that has arrived ends the session unless it's marked as a repeat,** and nothing else
  // is called too low.
  claim (fails :too_low(_)) == (frame is :message(:new, number, _) and had.includes(number))
  claim if fails { identical(state, old state) }
  claim if fails ending { is_deserved(ending, frame, state, wholesaler) }

  // **No line uses up more than a million numbers.**
  claim was.is_in_reach(state.session(wholesaler).first_unused())

  // **A number that has arrived never brings a second message.**
  claim if frame is :message(_, number, _) and had.includes(number) { identical(state, old state) }

  // **Any other message is journaled,** unless it jumps, or is early and there's no room for it.
  claim if frame is :message(_, number, message) and not had.includes(number) and succeeds {
    state.received.row((wholesaler, number)) == some(message)
  }

  // Of the lines that start at the first missing number, only a gap that jumps is refused.
  claim if frame.span().first == had.next() {
    succeeds or (frame is :gap(span) and not was.is_in_reach(span.last + 1))
  }

  // **An order, confirmation or decline that's accepted is in the journal,** even as a repeat.
  claim if frame is :message(_, number, message) and message is not :offer(_, _) and succeeds {
    state.received.row((wholesaler, number)) == some(message)
  }

  // The journal gains nothing but the frame's own message.
  claim every number: Int {
    if state.received.row((wholesaler, number)) != (old state).received.row((wholesaler, number)) {
      (old state).received.row((wholesaler, number)) is none
        and carries(frame, number, state.received.row((wholesaler, number)))
    }
  }

  // Just the frame's own numbers are added to those that have arrived.
  claim if succeeds {
    every number: Int {
      state.session(wholesaler).arrivals.includes(number)
        == (had.includes(number) or frame.span().first <= number <= frame.span().last)
    }
  }

  claim state.session(wholesaler).announced == was.announced
  claim state.session(wholesaler).receipt == was.receipt

  // **The queue gains just the messages whose turn has come,** once each and in order.
  claim if succeeds {
    queues_in_order(old state, state, wholesaler, had.next(), state.next_in(wholesaler))
  }

  claim if (old state).has_sound_queue() { state.has_sound_queue() }
  claim if (old state).has_sound_index() { state.has_sound_index() }
  claim if (old state).has_sound_buffers() { state.has_sound_buffers() }
  claim if (old state).has_sound_orders() { state.has_sound_orders() }
  claim only_affects(old state, state, wholesaler)
  claim only_adds(old state, state, wholesaler)

  var session = state.session(wholesaler)
  if frame is :message(mark, number, message) and session.arrivals.has(number) {
    if mark is :new { fail Ending.too_low(session.first_unused()) }
    if not is_repeat_of(message, state.received.get((wholesaler, number))) {
      fail Ending.conflict(number)
    }

    return
  }

  session.refuse_jump(frame.span().last + 1)
  expected = session.arrivals.next()
  is_early = frame.span().first > expected
  session.arrivals.add(frame.span())
  if is_early and session.arrivals.holes.size > max_holes { fail Ending.too_far_ahead }

  // A gap leaves the journal alone, so it can't skip an order that came early.
  if frame is :message(_, number, message) {
    if is_early and session.held >= max_held { fail Ending.too_far_ahead }
    state.received.insert((wholesaler, number), message)
    session.held += 1
  }

  session.held -= enqueue(edit state, wholesaler, expected, session.arrivals.next())
  state.sessions.put(wholesaler, session)

  // The other sessions' counts stand. This one's gains the message, and loses what was queued.
  spec top = messages.max_number + 1
  prove every other: Text {
    if other != wholesaler and (old state).has_sound_buffer(other) { state.has_sound_buffer(other) }
  } by {
    counts_agree((old state).received, state.received, other, state.next_in(other), top)
  }

  proof counts_add_up(state.received, wholesaler, expected, state.next_in(wholesaler), top)
  proof counts_insert(
    (old state).received,
    state.received,
    wholesaler,
    expected,
    top,
    frame.span().first,
  )
}

// If the number came in a gap, there's no original, and it can only have been an offer.
fn is_repeat_of(message: Message, original: Message?) -> Bool {
  if original is some(first) { message == first } else { message is :offer(_, _) }
}

// Queues the journaled messages from `start` up to but not including `stop`, and counts them.
fn enqueue(edit state: State, wholesaler: Text, start: NextNumber, stop: NextNumber) -> Size {
  claim queues_in_order(old state, state, wholesaler, start, stop)
  claim result == count_between(state.received, wholesaler, start, stop)
  claim indexes_new_ids(old state, state, wholesaler)
  claim keeps_queue(old state, state)

  // **The orders among them are opened,** and nothing else is.
  claim every name: Text {
    every number: Int {
      (state.open_orders.row((name, number)) is not none)
        == ((old state).open_orders.row((name, number)) is not none
          or (name == wholesaler
            and start <= number < stop
            and state.received.row((name, number)) is some(:order(_))))
    }
  }

  due = rising(journaled_numbers(state.received, wholesaler, start, stop))
  proof counts_list(state.received, wholesaler, start, stop, due)
  last_id = state.queue.size()
  for at, number in due {
    invariant state.queue.count_in(:all) == last_id + at
    invariant every id in last_id + 1..last_id + at + 1 {
      state.queue.row(id) is some(entry)
        and entry.wholesaler == wholesaler
        and entry.number == due[id - last_id - 1]
    }

    invariant every id: Int {
      last_id < id <= last_id + at or state.queue.row(id) == (old state).queue.row(id)
    }

    invariant indexes_new_ids(old state, state, wholesaler)
    invariant keeps_queue(old state, state)
    invariant every done in due[..at] {
      any id in last_id + 1..last_id + at + 1 { state.queue.row(id)?.number == some(done) }
    }

    state.queue.insert(last_id + at + 1, Entry { wholesaler, number })
    state.queue_by_name.put((wholesaler, last_id + at + 1), ())
  }

  orders.open_queued(edit state, wholesaler, due)

  due.size
}

fn journaled_numbers(
  journal: Journal,
  wholesaler: Text,
  start: NextNumber,
  stop: NextNumber,
) -> List<Int> {
  claim every number in result {
    start <= number < stop and journal.row((wholesaler, number)) is not none
  }

  claim every number in start..stop {
    if journal.row((wholesaler, number)) is not none { result.has(number) }
  }

  claim every i in 0..result.size {
    every j in 0..i { result[j] != result[i] }
  }

  keys = journal.all().from((wholesaler, start)).before((wholesaler, stop)).keys()
  prove every key in keys { key.0 == wholesaler and start <= key.1 < stop }
  keys.map(key => key.1)
}

// The journal already gives its keys in order, but a proof doesn't know that of a table on disk.
fn rising(numbers: [Int]) -> List<Int> {
  proved require every i in 0..numbers.size {
    every j in 0..i { numbers[j] != numbers[i] }
  }

  claim every number: Int { result.has(number) == numbers.has(number) }
  claim every i in 0..result.size {
    every j in 0..i { result[j] < result[i] }
  }

  numbers.sorted()
}

// Whether a change has taken in all of these frames, and nothing else.
spec fn takes_just(before: State, after: State, wholesaler: Text, frames: [Frame]) -> Bool {
  had = before.session(wholesaler).arrivals
  numbers_are_added = every number: Int {
    after.session(wholesaler).arrivals.includes(number)
      == (had.includes(number) or is_covered(frames, number))
  }

  // Only a repeat may have a number that came before it, even in the same batch.
  none_is_too_low = every at, frame in frames {
    if frame is :message(:new, number, _) {
      not had.includes(number) and not is_covered(frames[..at], number)
    }
  }

  // The only message that's ever dropped is the repeat of an offer that a gap has skipped.
  all_are_journaled = every at, frame in frames {
    if frame is :message(_, number, message)
        and after.received.row((wholesaler, number)) != some(message) {
      message is :offer(_, _) and (had.includes(number) or is_covered(frames[..at], number))
    }
  }

  none_is_made_up = every number: Int {
    journaled = after.received.row((wholesaler, number))
    journaled == before.received.row((wholesaler, number))
      or any frame in frames { carries(frame, number, journaled) }
  }

  // Each frame is within a million of the numbers that were used before it.
  none_jumps = every at, frame in frames {
    before.session(wholesaler).is_in_reach(frame.span().last + 1)
      or any earlier in frames[..at] { frame.span().last - earlier.span().last <= 1_000_000 }
  }

  none_is_announced = after.session(wholesaler).announced == before.session(wholesaler).announced
  none_is_a_receipt = after.session(wholesaler).receipt == before.session(wholesaler).receipt

  numbers_are_added
    and none_is_too_low
    and all_are_journaled
    and none_is_made_up
    and none_jumps
    and none_is_announced
    and none_is_a_receipt
}

// Whether what was received or queued is still there, and the office's side of the session is as it
// was.
spec fn only_adds(before: State, after: State, wholesaler: Text) -> Bool {
  received_is_kept = every key: (Text, Int) {
    before.received.row(key) is none or identical(after.received.row(key), before.received.row(key))
  }

  received_is_kept
    and keeps_queue(before, after)
    and identical(after.sent, before.sent)
    and identical(after.sent_keys, before.sent_keys)
    and identical(after.answers, before.answers)
    and after.session(wholesaler).next_out == before.session(wholesaler).next_out
    and after.session(wholesaler).first_unsent == before.session(wholesaler).first_unsent
}

spec fn keeps_queue(before: State, after: State) -> Bool {
  every id: Int {
    before.queue.row(id) is none or identical(after.queue.row(id), before.queue.row(id))
  }
}

// Whether `queue_by_name` has gained just the queue's new ids, under this wholesaler.
spec fn indexes_new_ids(before: State, after: State, wholesaler: Text) -> Bool {
  every name: Text {
    every id: Int {
      is_new = before.queue.row(id) is none and after.queue.row(id) is not none
      (after.queue_by_name.row((name, id)) is not none)
        == (before.queue_by_name.row((name, id)) is not none or (name == wholesaler and is_new))
    }
  }
}

spec fn carries(frame: Frame, number: Int, row: Message?) -> Bool {
  frame is :message(_, its_number, message) and its_number == number and row == some(message)
}

spec fn is_covered(frames: [Frame], number: Int) -> Bool {
  any frame in frames { frame.span().first <= number <= frame.span().last }
}

// Whether README.md gives this frame that ending. The limits are its own, and not the code's.
spec fn is_deserved(ending: Ending, frame: Frame, state: State, wholesaler: Text) -> Bool {
  session = state.session(wholesaler)
  match (ending, frame) {
    (:too_low(unused), :message(:new, number, _)) =>
      unused == session.first_unused() and session.arrivals.includes(number)
    (:conflict(named), :message(:repeat, number, message)) => named == number
      and session.arrivals.includes(number)
      and match state.received.row((wholesaler, number)) {
        some(original) => message != original
        none => message is not :offer(_, _)
      }
    (:jumped(unused), _) =>
      unused == session.first_unused() and not session.is_in_reach(frame.span().last + 1)
    (:too_far_ahead, _) => frame.span().first > session.arrivals.next()
      and session.is_in_reach(frame.span().last + 1)
      and (session.held >= 10_000 or session.arrivals.holes.size >= 1_000)
    else => false
  }
}

// Whether the queue's new entries are the wholesaler's journaled messages from `start` up to but
// not including `stop`, in rising order.
spec fn queues_in_order(
  before: State,
  after: State,
  wholesaler: Text,
  start: NextNumber,
  stop: NextNumber,
) -> Bool {
  first = before.queue.count_in(:all) + 1
  end = after.queue.count_in(:all) + 1
  rest_is_unchanged = every id: Int {
    first <= id < end or after.queue.row(id) == before.queue.row(id)
  }

  if not rest_is_unchanged { return false }
  if start == stop { return first == end }
  if not (1 <= first <= end <= Int.max_value()) { return false }

  are_all_due = every id in first..end {
    after.queue.row(id) is some(entry)
      and entry.wholesaler == wholesaler
      and start <= entry.number < stop
      and after.received.row((wholesaler, entry.number)) is not none
  }

  none_is_left_out = every number in start..stop {
    if after.received.row((wholesaler, number)) is not none {
      any id in first..end { after.queue.row(id)?.number == some(number) }
    }
  }

  are_rising = every id in first..end {
    every earlier_id in first..id {
      after.queue.row(earlier_id) is some(earlier)
        and after.queue.row(id) is some(later)
        and earlier.number < later.number
    }
  }

  are_all_due and none_is_left_out and are_rising
}
