test "a resend is refused if it's of an unsent number, or if 10,000 are waiting" {
  var outbox = Outbox(3)
  expect outbox.add_resend(Span { first: 1, last: 3 }) fails :too_high(3)

  for _ in 0..10_000 { outbox.add_resend(Span { first: 1, last: 2 }) }
  expect outbox.add_resend(Span { first: 1, last: 2 }) fails :busy
}
