import ./incoming
import ./login { Position }
import ./orders
import ./outgoing
import ./summary

test "each batch of a sweep takes only closed orders, and the office is shown the same" {
  count = batch_size + 10
  var state = State()
  for wholesaler in ["ann", "bo"] {
    for number in 1..=count {
      incoming.receive(edit state, wholesaler, :message(:new, number, :order("roses")))
    }

    // The last order is answered first, and the first not at all.
    for number in reverse 2..count + 1 {
      _ = outgoing.post(edit state, wholesaler, "{number}", :decline(number, "no"), is_online: true)
    }
  }

  _ = login.log_in(edit state, "ann", Position { next_out: count + 1, next_in: count - 1 })
  for rows_left in [10, 2, 2] {
    expect orders.list_open(state, "ann", 0).map(order => order.number) == [1, 2]
    expect summary.summarize(state, "ann").line(true) == "ann online 1 1 0 0\n"
    sweep_batch(edit state, "ann")
    expect state.open_orders.count_under("ann") == rows_left
    expect state.open_answers.count_under("ann") == rows_left - 1
  }

  expect state.open_orders.count_under("bo") == count
}
