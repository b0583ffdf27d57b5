// Turns a range of the journal into the frames that a wholesaler is sent.
import ./messages { Frame, Mark, Message, Span }
import ./state { Journal }

fn has_expired(message: Message, now: Moment) -> Bool {
  match message {
    :offer(expires, _) => expires <= now
    :order(_) | :confirmation(_, _) => false
  }
}

// Returns a frame for each of the span's messages, with one gap for each run of expired offers.
pub fn frames(
  journal: Journal,
  wholesaler: Text,
  span: Span,
  mark: Mark,
  now: Moment,
) -> List<Frame> {
  var found = List<Frame>()
  for number in span.first..span.last + 1 {
    message = journal.get((wholesaler, number)) else panic("every sent number is in the journal")
    if not has_expired(message, now) {
      found.push(:message(mark, number, message))
    } else if found.last() is some(:gap(run)) {
      found[found.size - 1] = :gap(Span { first: run.first, last: number })
    } else {
      found.push(:gap(Span { first: number, last: number }))
    }
  }

  found
}
