import ./login { Position }
import ./state { State }

test "a resend is refused if it's of an unsent number, or if 10,000 are waiting" {
  var state = State()
  (ticket, _) = login.log_in(edit state, "ann", Position { next_out: 1, next_in: 1 })
  var link = Link { ticket, next_new: 3 }
  expect link.add_resend(Span { first: 1, last: 3 }) fails :too_high(3)

  for _ in 0..10_000 { link.add_resend(Span { first: 1, last: 2 }) }
  expect link.add_resend(Span { first: 1, last: 2 }) fails :busy
}
