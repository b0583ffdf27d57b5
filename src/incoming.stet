// Journals what a wholesaler sends, and queues each message for the office once every number before
// it has arrived. Both happen in one change, so a crash can't come between them.
import ./endings { Ending }
import ./messages { Frame, Message, NextNumber }
import ./state { Entry, State }

// These only limit what comes early, so there's always room to fill the first hole.
const max_held = 10_000
const max_holes = 1_000

// Takes the frames up to the first that ends the session, and returns that ending.
pub fn receive_all(edit state: State, wholesaler: Text, frames: [Frame]) -> Ending? {
  for frame in frames {
    receive(edit state, wholesaler, frame) catch ending { return ending }
  }

  none
}

fn receive(edit state: State, wholesaler: Text, frame: Frame) {
  var session = state.session(wholesaler)
  if frame is :message(mark, number, message) and session.arrivals.has(number) {
    if mark is :new { fail Ending.too_low(session.arrivals.end) }
    if not is_repeat_of(message, state.received.get((wholesaler, number))) {
      fail Ending.conflict(number)
    }

    return
  }

  expected = session.arrivals.next()
  session.arrivals.add(frame.span())
  if session.arrivals.holes.size > max_holes { fail Ending.too_far_ahead }

  // A gap leaves the journal alone, so it can't skip an order that came early.
  if frame is :message(_, number, message) {
    if number > expected and session.held >= max_held { fail Ending.too_far_ahead }
    state.received.insert((wholesaler, number), message)
    session.held += 1
  }

  session.held -= enqueue(edit state, wholesaler, expected, session.arrivals.next())
  state.sessions.put(wholesaler, session)
}

// If the number came in a gap, there's no original, and it can only have been an offer.
fn is_repeat_of(message: Message, original: Message?) -> Bool {
  if original is some(first) { message == first } else { message is :offer(_, _) }
}

// Queues the journaled messages from `start` up to but not including `stop`, and counts them.
fn enqueue(edit state: State, wholesaler: Text, start: NextNumber, stop: NextNumber) -> Size {
  due = state.received.all().from((wholesaler, start)).before((wholesaler, stop)).keys()
  last_id = state.queue.size()
  for at, (_, number) in due {
    state.queue.insert(last_id + at + 1, Entry { wholesaler, number })
  }

  due.size
}
