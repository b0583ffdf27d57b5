// Fills in the tables that an older build's journal lacks. It's done in batches before anyone is
// served, and can start over after a crash.
import server/store
import ./changes
import ./messages { Number }
import ./orders
import ./state { State, database }

const batch_size = 2_500

pub fn follow_orders() {
  if database.state().follows_orders { return }

  last_id = store.read_state(database.state(), state => state.queue.size())
  in_batches(last_id, (state, id) => open_entry(edit state, id))
  for (wholesaler, session) in database.state().sessions.all().to_list() {
    in_batches(session.next_out - 1, (state, number) => record_sent(edit state, wholesaler, number))
  }

  changes.save((state, _) => state.follows_orders = true)
}

// Adds the unacknowledged items to `queue_by_name`. None is acknowledged until that's finished, so
// the tables' sizes tell whether it is, without reading a row that could be damaged.
pub fn index_queue() {
  acknowledged = database.state().acknowledged()
  count = store.read_state(database.state(), state => {
    waiting = state.queue.size() - acknowledged
    if state.queue_by_name.size() >= waiting { 0 } else { waiting }
  })

  in_batches(count, (state, place) => index_entry(edit state, acknowledged + place))
}

// Takes the step for each number from 1 to `last`, in order.
fn in_batches(last: Int, step: fn(edit State, Number)) {
  for first in 1..=last by batch_size {
    changes.save((state, _) => {
      for number in first..min(first + batch_size, last + 1) { step(edit state, number) }
    })
  }
}

fn index_entry(edit state: State, id: Int) {
  entry = state.queue.get(id) else panic("the queue's ids are unbroken")
  state.queue_by_name.put((entry.wholesaler, id), ())
}

// An order whose answer has been recorded was opened before that.
fn open_entry(edit state: State, id: Int) {
  entry = state.queue.get(id) else panic("the queue's ids are unbroken")
  if not state.answers.has((entry.wholesaler, entry.number)) {
    orders.open_queued(edit state, entry.wholesaler, [entry.number])
  }
}

// An order could be confirmed several times, and the first is its answer.
fn record_sent(edit state: State, wholesaler: Text, number: Number) {
  message = state.sent.get((wholesaler, number)) else panic("every sent number is in the journal")
  if message.answered_order() is some(order) and not state.answers.has((wholesaler, order)) {
    orders.record_answer(edit state, wholesaler, order, number)
  }
}
