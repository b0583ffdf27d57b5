import ./state { Session }

test "after the very last number, a new message is refused, but a retry is still answered" {
  last = 1_000_000_000_000_000
  var state = State()
  state.sessions.put("ann", Session { next_out: last })
  expect post(edit state, "ann", "a", :order("buckets"), is_online: true) == last

  expect post(edit state, "ann", "b", :order("trolleys"), is_online: true) fails :out_of_numbers
  expect Refusal.out_of_numbers.line() == "REFUSED out-of-numbers\n"
  expect state.sent.size() == 1 and state.sent_keys.size() == 1

  expect post(edit state, "ann", "a", :order("buckets"), is_online: true) == last
  expect post(edit state, "bo", "b", :order("trolleys"), is_online: true) == 1
}
