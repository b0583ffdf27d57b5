// Turns a range of the journal into the frames that a wholesaler is sent.
import ./messages { Frame, Mark, Message, NextNumber, Span }
import ./state { Journal }

fn has_expired(message: Message, now: Moment) -> Bool {
  match message {
    :offer(expires, _) => expires <= now
    :order(_) | :confirmation(_, _) | :decline(_, _) => false
  }
}

// Returns a frame for each of the span's messages, with one gap for each run of expired offers.
pub fn frames(
  journal: Journal,
  wholesaler: Text,
  span: Span,
  mark: Mark,
  now: Moment,
) -> List<Frame> {
  // **Every number is accounted for,** once and in order, and no other is mentioned.
  claim is_unbroken(result, span.first, span.last)

  // **Each frame is true to the journal.**
  claim every frame in result { is_faithful(frame, journal, wholesaler, mark, now) }

  // **No order, confirmation or decline is skipped,** whatever the time is.
  claim every frame in result {
    if frame is :gap(skipped) {
      every number in skipped.first..skipped.last + 1 {
        journal.row((wholesaler, number))
          is not some(:order(_) | :confirmation(_, _) | :decline(_, _))
      }
    }
  }

  claim result == replayed(journal, wholesaler, span.first, span.last + 1, mark, now)

  var found = List<Frame>()
  for number in span.first..span.last + 1 {
    invariant found == replayed(journal, wholesaler, span.first, number, mark, now)
    invariant is_unbroken(found, span.first, number - 1)
    invariant every frame in found { is_faithful(frame, journal, wholesaler, mark, now) }

    message = journal.get((wholesaler, number)) else panic("every sent number is in the journal")
    if not has_expired(message, now) {
      found.push(:message(mark, number, message))
    } else if found.last() is some(:gap(run)) {
      found[found.size - 1] = :gap(Span { first: run.first, last: number })
    } else {
      found.push(:gap(Span { first: number, last: number }))
    }
  }

  found
}

// Whether the frames run from `first` to `last`, each beginning just after the one before.
spec fn is_unbroken(run: [Frame], first: Int, last: Int) -> Bool {
  if run.is_empty() { return last == first - 1 }
  run[0].span().first == first
    and run[run.size - 1].span().last == last
    and every i in 1..run.size { run[i].span().first == run[i - 1].span().last + 1 }
}

// A message has the right mark, is the one that was journaled under its number, and isn't an
// expired offer. A gap has nothing but expired offers.
spec fn is_faithful(
  frame: Frame,
  journal: Journal,
  wholesaler: Text,
  mark: Mark,
  now: Moment,
) -> Bool {
  match frame {
    :message(its_mark, number, message) => its_mark == mark
      and journal.row((wholesaler, number)) == some(message)
      and if message is :offer(expires, _) { now < expires }
    :gap(skipped) => every number in skipped.first..skipped.last + 1 {
      journal.row((wholesaler, number)) is some(:offer(expires, _)) and expires <= now
    }
  }
}

// What `frames` returns, in a form that lets a proof compare two calls. It follows the code, so
// it's the other claims that show the frames to be right.
pub spec fn replayed(
  journal: Journal,
  wholesaler: Text,
  start: NextNumber,
  stop: NextNumber,
  mark: Mark,
  now: Moment,
) -> [Frame] {
  if stop <= start { return [] }
  number = stop - 1
  earlier = replayed(journal, wholesaler, start, number, mark, now)
  if journal.row((wholesaler, number)) is some(message) and not has_expired(message, now) {
    earlier + [:message(mark, number, message)]
  } else if earlier.last() is some(:gap(run)) and run.first < number {
    earlier[..earlier.size - 1] + [:gap(Span { first: run.first, last: number })]
  } else {
    earlier + [:gap(Span { first: number, last: number })]
  }
}

pub proof fn ignores_other_sessions(
  a: Journal,
  b: Journal,
  wholesaler: Text,
  start: NextNumber,
  stop: NextNumber,
  mark: Mark,
  now: Moment,
) {
  require every number: Int { a.row((wholesaler, number)) == b.row((wholesaler, number)) }
  claim replayed(a, wholesaler, start, stop, mark, now)
    == replayed(b, wholesaler, start, stop, mark, now)
}
