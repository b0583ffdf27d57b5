// The office's side of its queue. Fetching removes nothing, so an item is shown again until it's
// acknowledged.
import ./isolation { are_alike_for }
import ./messages { Message }
import ./refusals { Refusal }
import ./state { Entry, State }

const page_size = 256

pub data Item { id: Int, wholesaler: Text, number: Int, message: Message }

pub fn Item.line(self) -> Text { "{@id} {@wholesaler} {@number} {@message.words()}\n" }

// Whose items a fetch asks for.
pub type Scope = everyone | only(wholesaler: Text)

spec fn Scope.has(self, state: State, id: Int) -> Bool {
  state.queue.row(id) is some(entry) and if self is :only(name) { entry.wholesaler == name }
}

// ## Fetching

// Returns the scope's oldest items that haven't been acknowledged.
pub fn fetch(state: State, scope: Scope) -> List<Item> {
  // **An item has the same id whichever way it's fetched,** which is its place in the one queue,
  // and has the message that its own wholesaler sent under that number.
  claim every item in result {
    state.queue.row(item.id) is some(entry)
      and entry.wholesaler == item.wholesaler
      and entry.number == item.number
      and state.received.row((item.wholesaler, item.number)) == some(item.message)
  }

  // **A fetch for one wholesaler shows no other's items,** and none shows what's been acknowledged.
  claim if state.has_sound_index() {
    every item in result { scope.has(state, item.id) and state.is_waiting(item.id) }
  }

  // **The office is shown all that it asked for,** oldest first, up to a full page.
  claim result.size <= 256
  claim every i in 1..result.size { result[i - 1].id < result[i].id }
  claim if state.has_sound_index() {
    every id: Int {
      if state.is_waiting(id) and scope.has(state, id) {
        result.any(item => item.id == id) or (result.size == 256 and result[255].id < id)
      }
    }
  }

  rows = match scope {
    :everyone => quick_page(state) else rows_of(state, fallback_ids(state))
    :only(wholesaler) => rows_of(state, one_wholesalers_ids(state, wholesaler, Int.max_value()))
  }

  rows.map(((id, entry)) => {
    message = state.received.get((entry.wholesaler, entry.number))
      else panic("every queued message is in the journal")
    Item { id, wholesaler: entry.wholesaler, number: entry.number, message }
  })
}

// The quick way to a page of everyone's waiting items, straight from the head of the queue. Returns
// none if items that were acknowledged by name leave it short, since walking further could mean
// passing every one of those.
fn quick_page(state: State) -> List<(Int, Entry)>? {
  spec page = result else []

  claim every (id, entry) in page { state.queue.row(id) == some(entry) }
  claim page.size <= page_size and every i in 1..page.size { page[i - 1].0 < page[i].0 }
  claim if state.has_sound_index() {
    every row in page { state.is_waiting(row.0) }
  }

  claim if state.has_sound_index() and result is not none {
    every id: Int {
      if state.is_waiting(id) {
        page.any(row => row.0 == id) or (page.size == page_size and page[page_size - 1].0 < id)
      }
    }
  }

  rows = state.queue.all().after(state.acknowledged()).limit(page_size).to_list()
  waiting = rows.filter(((id, entry)) => id > state.acknowledged_for(entry.wholesaler))
  if rows.size < page_size or waiting.size == page_size { waiting } else { none }
}

fn rows_of(state: State, ids: [Int]) -> List<(Int, Entry)> {
  claim result.size == ids.size
  claim every at, id in ids {
    result[at].0 == id and state.queue.row(id) == some(result[at].1)
  }

  ids.map(id => (id, state.queue.get(id) else panic("every indexed id is in the queue")))
}

// A page of everyone's waiting ids, merged from each wholesaler's own, for when `quick_page` has
// none.
fn fallback_ids(state: State) -> List<Int> {
  claim is_page(result)
  claim if state.has_sound_index() {
    every id in result { state.is_waiting(id) }
  }

  claim if state.has_sound_index() {
    every id: Int {
      if state.is_waiting(id) { accounts_for(result, id) }
    }
  }

  names = state.sessions.all().keys()
  var ids = List<Int>()
  for at, wholesaler in names {
    invariant every name in names[..at] {
      every id: Int {
        if is_waiting_in_index(state, name, id) { accounts_for(ids, id) }
      }
    }

    last_id = if ids.size == page_size { ids[page_size - 1] } else { Int.max_value() }
    ids = merge(ids, one_wholesalers_ids(state, wholesaler, last_id))
  }

  ids
}

// A page of one wholesaler's waiting ids, up to and including `last_id`.
fn one_wholesalers_ids(state: State, wholesaler: Text, last_id: Int) -> List<Int> {
  claim is_page(result)
  claim every id in result { is_waiting_in_index(state, wholesaler, id) }
  claim every id: Int {
    if id <= last_id and is_waiting_in_index(state, wholesaler, id) { accounts_for(result, id) }
  }

  keys = state.queue_by_name.all()
    .after((wholesaler, state.acknowledged_for(wholesaler)))
    .through((wholesaler, last_id))
    .limit(page_size)
    .keys()
  keys.map(key => key.1)
}

// Makes one page of the lowest ids in two.
fn merge(a: [Int], b: [Int]) -> List<Int> {
  proved require is_page(a) and is_page(b)
  claim is_page(result)
  claim every id in result { a.has(id) or b.has(id) }
  claim every id: Int {
    if accounts_for(a, id) or accounts_for(b, id) { accounts_for(result, id) }
  }

  var ids = List<Int>(), i = 0, j = 0
  while ids.size < page_size and (i < a.size or j < b.size) {
    invariant is_page(ids) and 0 <= i <= min(a.size, ids.size) and 0 <= j <= min(b.size, ids.size)
    invariant every taken in ids {
      (a.has(taken) or b.has(taken))
        and (i == a.size or taken < a[i])
        and (j == b.size or taken < b[j])
    }

    invariant every k in 0..i { ids.has(a[k]) and ids[k] <= a[k] }
    invariant every k in 0..j { ids.has(b[k]) and ids[k] <= b[k] }

    id = if j == b.size or (i < a.size and a[i] < b[j]) { a[i] } else { b[j] }
    ids.push(id)
    if a.get(i) == id { i += 1 }
    if b.get(j) == id { j += 1 }
  }

  ids
}

spec fn is_page(ids: [Int]) -> Bool {
  ids.size <= page_size and every i in 0..ids.size {
    every j in 0..i { ids[j] < ids[i] }
  }
}

// Whether the page has this id, or was full before it.
spec fn accounts_for(page: [Int], id: Int) -> Bool {
  page.has(id) or (page.size == page_size and page[page_size - 1] < id)
}

// Whether `queue_by_name` has this id under the wholesaler, past what's been acknowledged.
spec fn is_waiting_in_index(state: State, wholesaler: Text, id: Int) -> Bool {
  state.queue_by_name.row((wholesaler, id)) is not none and id > state.acknowledged_for(wholesaler)
}

// Whether any of the scope's items was queued after the one with this id.
pub fn has_items_after(state: State, scope: Scope, last_id: Size) -> Bool {
  claim if state.has_sound_queue() and state.has_sound_index() and last_id >= state.acknowledged() {
    result == any id: Int { id > last_id and scope.has(state, id) }
  }

  prove if scope is :everyone and state.queue.row(last_id + 1) is not none {
    scope.has(state, last_id + 1)
  }

  :only(name) = scope else return state.queue.has(last_id + 1)
  next = state.queue_by_name.all().under(name).after((name, last_id)).limit(1).keys()
  prove every key in next {
    key.0 == name and key.1 > last_id and state.queue_by_name.row((name, key.1)) is not none
  }

  prove if state.has_sound_index() and next.size > 0 { scope.has(state, next[0].1) }
  prove every id: Int {
    if id > last_id and state.queue_by_name.row((name, id)) is not none { next.size > 0 }
  }

  not next.is_empty()
}

// ## Acknowledging

// What a connection's latest fetch asked for, and the ids that it showed.
pub data Shown { scope: Scope = :everyone, ids: List<Int> = [] }

pub fn Shown.new(scope: Scope, items: [Item]) -> Shown {
  Shown { scope, ids: items.map(item => item.id) }
}

// Whether the ids are all the scope's, and leave out none of its earlier items that's waiting.
spec fn Shown.is_whole(self, state: State) -> Bool {
  every id in @ids {
    @scope.has(state, id) and every earlier: Int {
      if earlier <= id and state.is_waiting(earlier) and @scope.has(state, earlier) {
        @ids.has(earlier)
      }
    }
  }
}

// **A page is still whole when it's acknowledged,** since by then items can only have left the
// queue, or joined it at the end. This is only for the proof, and never runs.
pub fn page_stays_whole(before: State, after: State, scope: Scope) -> Shown {
  proved require before.has_sound_queue() and before.has_sound_index()
  proved require every id: Int {
    if id <= before.queue.count_in(:all) { after.queue.row(id) == before.queue.row(id) }
  }

  proved require every name: Text {
    after.acknowledged_for(name) >= before.acknowledged_for(name)
  }

  claim result.is_whole(after)

  Shown(scope, fetch(before, scope))
}

// Acknowledges the items up to `id` that the caller's latest fetch showed. Taking any others would
// lose orders that another desk is to fill.
pub fn acknowledge(edit state: State, id: Size, shown: Shown) {
  // **An id is accepted exactly when it was shown,** whether or not its item is still waiting.
  claim succeeds == shown.ids.has(id)
  claim if fails { identical(state, old state) }

  // **What was shown up to that id leaves the queue, and nothing else does.**
  claim if succeeds and shown.is_whole(old state) {
    every other: Int {
      state.is_waiting(other)
        == ((old state).is_waiting(other) and not (other <= id and shown.ids.has(other)))
    }
  }

  // Nor is anything acknowledged in advance.
  claim every name: Text {
    reached = state.acknowledged_for(name)
    reached == (old state).acknowledged_for(name) or (reached == id and shown.ids.has(id))
  }

  claim state.acknowledged() >= (old state).acknowledged()
  claim every wholesaler: Text { are_alike_for(old state, state, wholesaler) }

  if not shown.ids.has(id) { fail Refusal.not_fetched }
  match shown.scope {
    :everyone => if id > state.acknowledged() { state.set_acknowledged(id) }
    :only(name) => if id > state.acknowledged_for(name) { state.set_acknowledged_for(name, id) }
  }
}
