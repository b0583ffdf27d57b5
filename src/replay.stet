// Turns a range of the journal into the frames that a wholesaler is sent.
import ./messages { Frame, Mark, Message, Span }
import ./state { Journal }

fn has_expired(message: Message, now: Moment) -> Bool {
  match message {
    :offer(expires, _) => expires <= now
    :order(_) | :confirmation(_, _) => false
  }
}

// Returns a frame for each of the span's messages, with one gap for each run of expired offers.
pub fn frames(
  journal: Journal,
  wholesaler: Text,
  span: Span,
  mark: Mark,
  now: Moment,
) -> List<Frame> {
  // **Every number is accounted for,** once and in order, and no other is mentioned.
  claim is_unbroken(result, span.first, span.last)

  // **Each frame is true to the journal.**
  claim every frame in result { is_faithful(frame, journal, wholesaler, mark, now) }

  // **No order or confirmation is skipped,** whatever the time is.
  claim every frame in result {
    if frame is :gap(skipped) {
      every number in skipped.first..skipped.last + 1 {
        journal.row((wholesaler, number)) is not (some(:order(_)) | some(:confirmation(_, _)))
      }
    }
  }

  var found = List<Frame>()
  for number in span.first..span.last + 1 {
    invariant is_unbroken(found, span.first, number - 1)
    invariant every frame in found { is_faithful(frame, journal, wholesaler, mark, now) }

    message = journal.get((wholesaler, number)) else panic("every sent number is in the journal")
    if not has_expired(message, now) {
      found.push(:message(mark, number, message))
    } else if found.last() is some(:gap(run)) {
      found[found.size - 1] = :gap(Span { first: run.first, last: number })
    } else {
      found.push(:gap(Span { first: number, last: number }))
    }
  }

  found
}

// Whether the frames run from `first` to `last`, each beginning just after the one before.
spec fn is_unbroken(run: [Frame], first: Int, last: Int) -> Bool {
  if run.is_empty() { return last == first - 1 }
  run[0].span().first == first
    and run[run.size - 1].span().last == last
    and every i in 1..run.size { run[i].span().first == run[i - 1].span().last + 1 }
}

// A message has the right mark, is the one that was journaled under its number, and isn't an
// expired offer. A gap has nothing but expired offers.
spec fn is_faithful(
  frame: Frame,
  journal: Journal,
  wholesaler: Text,
  mark: Mark,
  now: Moment,
) -> Bool {
  match frame {
    :message(its_mark, number, message) => its_mark == mark
      and journal.row((wholesaler, number)) == some(message)
      and if message is :offer(expires, _) { now < expires }
    :gap(skipped) => every number in skipped.first..skipped.last + 1 {
      journal.row((wholesaler, number)) is some(:offer(expires, _)) and expires <= now
    }
  }
}
