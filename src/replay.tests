import ./state { State }

fn resend(journaled: [Message], first: Int, last: Int, now_ms: Int) -> List<Text> {
  var state = State()
  for at, message in journaled { state.sent.put(("ann", at + 1), message) }
  frames(state.sent, "ann", Span { first, last }, :repeat, Moment.from_ms(now_ms))
    .map(frame => frame.line().words().list().first_items(3).join(" "))
}

fn offer(expires_ms: Int) -> Message { :offer(Moment.from_ms(expires_ms), "tulips") }

test "each run of expired offers becomes one gap, which stays inside the range" {
  journaled = [offer(1), offer(2), :order("x"), offer(3), :confirmation(1, "x"), offer(9), offer(1)]
  expect resend(journaled, 1, 7, 5)
    == ["GAP 1 2", "REPEAT 3 ORDER", "GAP 4 4", "REPEAT 5 CONFIRM", "REPEAT 6 OFFER", "GAP 7 7"]
  expect resend(journaled, 2, 3, 5) == ["GAP 2 2", "REPEAT 3 ORDER"]
}

test "a decline is never part of a gap" {
  expect resend([offer(1), :decline(1, "x"), offer(1)], 1, 3, 5)
    == ["GAP 1 1", "REPEAT 2 DECLINE", "GAP 3 3"]
}

test "an offer has expired at the very moment that it names" {
  expect resend([offer(5)], 1, 1, 4) == ["REPEAT 1 OFFER"]
  expect resend([offer(5)], 1, 1, 5) == ["GAP 1 1"]
}
