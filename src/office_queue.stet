// The office's side of its queue. Fetching removes nothing, so an item is shown again until it's
// acknowledged.
import ./isolation { are_alike_for }
import ./messages { Message }
import ./refusals { Refusal }
import ./state { Entry, State }

const page_size = 256

pub data Item { id: Int, wholesaler: Text, number: Int, message: Message }

pub fn Item.line(self) -> Text { "{@id} {@wholesaler} {@number} {@message.words()}\n" }

// Returns the oldest items that haven't been acknowledged.
pub fn fetch(state: State) -> List<Item> {
  // **Each item has the message that its own wholesaler sent** under that number.
  claim every item in result {
    state.queue.row(item.id) is some(entry)
      and entry.wholesaler == item.wholesaler
      and entry.number == item.number
      and state.received.row((item.wholesaler, item.number)) == some(item.message)
  }

  // **The office is shown all that's waiting,** oldest first, up to a full page.
  claim if state.has_sound_queue() {
    result.size == min(waiting_count(state), 256)
      and every at, item in result { item.id == state.acknowledged() + at + 1 }
  }

  oldest_waiting(state).map(((id, entry)) => {
    message = state.received.get((entry.wholesaler, entry.number))
      else panic("every queued message is in the journal")
    Item { id, wholesaler: entry.wholesaler, number: entry.number, message }
  })
}

fn oldest_waiting(state: State) -> List<(Int, Entry)> {
  claim every (id, entry) in result { state.queue.row(id) == some(entry) }
  claim if state.has_sound_queue() {
    result.size == min(waiting_count(state), page_size)
      and every at, row in result { row.0 == state.acknowledged() + at + 1 }
  }

  rows = state.queue.all().after(state.acknowledged()).limit(page_size).to_list()

  // The walk gives rising ids, and only misses those that come after a full page.
  spec first = state.acknowledged() + 1
  spec end = min(state.queue.count_in(:all), Int.max_value()) + 1
  prove every i in 0..rows.size {
    every j in 0..i { rows[j].0 < rows[i].0 }
  }

  prove if state.has_sound_queue() {
    rows.size == min(waiting_count(state), page_size)
      and every at, row in rows { row.0 == first + at }
  } by {
    prove every id: Int {
      if first <= id < end {
        state.queue.row(id) is not none
          and (has_id(rows, id) or (rows.size == page_size and rows[page_size - 1].0 < id))
      }
    }

    ids_are_consecutive(rows, first, end)
  }

  rows
}

spec fn waiting_count(state: State) -> Int {
  max(state.queue.count_in(:all) - state.acknowledged(), 0)
}

pub fn has_items(state: State) -> Bool {
  claim if state.has_sound_queue() { result == (waiting_count(state) > 0) }

  state.queue.has(state.acknowledged() + 1)
}

// Acknowledges every item up to `id`. That can't go past the last one that the caller has been
// shown, or a wrong id would lose orders that nobody had seen.
pub fn acknowledge(edit state: State, id: Size, last_shown: Int) {
  claim if id <= last_shown { succeeds and state.acknowledged() >= id }

  // **Nothing leaves the queue unseen or unacknowledged.**
  claim state.acknowledged() <= max((old state).acknowledged(), min(id, last_shown))

  claim every wholesaler: Text { are_alike_for(old state, state, wholesaler) }

  if id <= state.acknowledged() { return }
  if id > last_shown { fail Refusal.not_fetched }
  state.set_acknowledged(id)
}

spec fn has_id(rows: [(Int, Entry)], id: Int) -> Bool {
  any row in rows { row.0 == id }
}

proof fn ids_are_consecutive(rows: [(Int, Entry)], first: Int, end: Int) {
  require rows.size <= page_size and every row in rows { first <= row.0 < end }
  require every i in 0..rows.size {
    every j in 0..i { rows[j].0 < rows[i].0 }
  }

  require every id in first..end {
    has_id(rows, id) or (rows.size == page_size and rows[page_size - 1].0 < id)
  }

  claim every at, row in rows { row.0 == first + at }
  claim rows.size == min(max(end - first, 0), page_size)

  prove every row in rows { row.0 == first or has_id(rows, row.0 - 1) }
}
