// Takes closed orders out of the tables of open ones, so that they don't slow `OPEN` down. That
// never changes what the office is told.
//
// It isn't part of the change that saves a receipt. One receipt can close more orders than fit in a
// change, and on a full disk, a change that removes rows takes the room that's kept for the office.
import server/store
import ./changes
import ./messages { Number }
import ./state { State, database }

const batch_size = 2_500

// If the disk fails or a row is damaged, what's left waits for the wholesaler's next receipt or the
// next start.
pub fn sweep(wholesaler: Text) {
  {
    while store.read_state(database.state(), state => not closed(state, wholesaler, 1).is_empty()) {
      changes.save((state, _) => sweep_batch(edit state, wholesaler))
    }
  } catch failure {
    Log.line("can't sweep closed orders: {failure}")
  }
}

fn sweep_batch(edit state: State, wholesaler: Text) {
  claim if (old state).has_sound_orders() { state.has_sound_orders() }

  for (key, order) in closed(state, wholesaler, batch_size) {
    invariant if (old state).has_sound_orders() { state.has_sound_orders() }

    state.open_answers.remove(key)
    state.open_orders.remove((wholesaler, order))
  }
}

// The first rows of `open_answers` that the wholesaler has received.
fn closed(state: State, wholesaler: Text, limit: Size) -> List<((Text, Int), Number)> {
  claim every (key, order) in result {
    key.0 == wholesaler
      and key.1 < state.session(wholesaler).receipt
      and state.open_answers.row(key) == some(order)
  }

  receipt = state.session(wholesaler).receipt
  state.open_answers.all().under(wholesaler).before((wholesaler, receipt)).limit(limit).to_list()
}
