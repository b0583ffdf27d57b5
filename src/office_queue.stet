// The office's side of its queue. Fetching removes nothing, so an item is shown again until it's
// acknowledged.
import ./messages { Message }
import ./refusals { Refusal }
import ./state { State }

const page_size = 256

pub data Item { id: Int, wholesaler: Text, number: Int, message: Message }

pub fn Item.line(self) -> Text { "{@id} {@wholesaler} {@number} {@message.words()}\n" }

// Returns the oldest items that haven't been acknowledged.
pub fn fetch(state: State) -> List<Item> {
  state.queue.all().after(state.acknowledged()).limit(page_size).to_list().map(((id, entry)) => {
    message = state.received.get((entry.wholesaler, entry.number))
      else panic("every queued message is in the journal")
    Item { id, wholesaler: entry.wholesaler, number: entry.number, message }
  })
}

pub fn has_items(state: State) -> Bool { state.queue.has(state.acknowledged() + 1) }

// Acknowledges every item up to `id`. That can't go past the last one that the caller has been
// shown, or a wrong id would lose orders that nobody had seen.
pub fn acknowledge(edit state: State, id: Size, last_shown: Int) {
  claim if id <= last_shown { succeeds and state.acknowledged() >= id }

  // **Nothing leaves the queue unseen or unacknowledged.**
  claim state.acknowledged() <= max((old state).acknowledged(), min(id, last_shown))

  if id <= state.acknowledged() { return }
  if id > last_shown { fail Refusal.not_fetched }
  state.set_acknowledged(id)
}
