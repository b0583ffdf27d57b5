import ./messages { Mark, Span }

fn order(number: Int, mark: Mark = :new) -> Frame {
  :message(mark, number, :order("roses {number}"))
}

fn gap(first: Int, last: Int) -> Frame { :gap(Span { first, last }) }

// Returns the numbers that reach the queue, and what ends the session.
fn outcome(frames: [Frame]) -> (List<Int>, Ending?) {
  var state = State()
  ending = receive_all(edit state, "ann", frames)
  (state.queue.all().values().map(entry => entry.number), ending)
}

test "early arrivals wait until every hole before them is filled" {
  expect outcome([order(5), order(2)]) == ([], none)
  expect outcome([order(5), order(2), order(1, :repeat)]) == ([1, 2], none)
  expect outcome([order(5), gap(3, 4), order(2), order(1)]) == ([1, 2, 5], none)
}

test "a number that has arrived can only come again as a repeat" {
  expect outcome([order(1), order(1, :repeat), gap(1, 2), order(3)]) == ([1, 3], none)
  expect outcome([order(1), order(1), order(2)]) == ([1], :too_low(2))
  expect outcome([order(3), order(3)]) == ([], :too_low(4))
  expect outcome([gap(1, 2), order(2)]) == ([], :too_low(3))
}

test "a gap doesn't skip an order that came early" {
  expect outcome([order(2), order(4), gap(1, 9), order(10)]) == ([2, 4, 10], none)
}

test "an order that the office would never see isn't quietly taken for a repeat" {
  expect outcome([order(1), :message(:repeat, 1, :order("lilies"))]) == ([1], :conflict(1))
  expect outcome([gap(1, 1), order(1, :repeat)]) == ([], :conflict(1))
  expect outcome([gap(1, 1), :message(:repeat, 1, :offer(Moment.epoch(), "x"))]) == ([], none)
}

test "a decline is queued like any message, and can't have been skipped or been a confirmation" {
  decline: Frame = :message(:repeat, 2, :decline(7, "no"))
  expect outcome([decline, decline, gap(1, 3)]) == ([2], none)
  expect outcome([gap(1, 2), decline]) == ([], :conflict(2))
  expect outcome([:message(:new, 2, :confirmation(7, "no")), decline]) == ([], :conflict(2))
}

test "a full buffer refuses early messages, but takes the one that it's waiting for" {
  early = List.filled_by(10_000, i => order(i + 2))
  expect outcome(early + [order(10_002)]) == ([], :too_far_ahead)
  expect outcome(early + [order(1), order(10_003)]) == (List.filled_by(10_001, i => i + 1), none)
}

test "a session can have a thousand holes" {
  early = List.filled_by(1_000, i => gap(2 * i + 2, 2 * i + 2))
  expect outcome(early + [order(2_002)]) == ([], :too_far_ahead)
  expect outcome(early + [order(1)]) == ([1], none)
}

test "a jump comes before either limit on what's early" {
  early = each(
    List.filled_by(10_000, i => order(i + 2)),
    List.filled_by(1_000, i => gap(10 * i + 11, 10 * i + 11)),
  )
  expect outcome(early + [order(1_010_001)]) == ([], :too_far_ahead)
  expect outcome(early + [order(1_010_002)]) == ([], :jumped(10_002))
}
