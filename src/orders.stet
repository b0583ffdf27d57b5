// Follows each order from the office's queue to the receipt for its answer.
import ./messages { Details, Number }
import ./state { State }

const page_size = 256

pub type Standing = unanswered | confirmed | declined

pub data OpenOrder { number: Int, standing: Standing, details: Details }

pub fn OpenOrder.line(self) -> Text { "{@number} {@standing.name} ORDER {@details}\n" }

// Call this for each message as it's queued.
pub fn open_if_order(edit state: State, wholesaler: Text, number: Int) {
  if state.received.get((wholesaler, number)) is some(:order(_)) {
    state.open_orders.put((wholesaler, number), ())
  }
}

// Call this for an order's first answer, and no other.
pub fn record_answer(edit state: State, wholesaler: Str, order: Number, answer: Number) {
  state.answers.insert((wholesaler, order), answer)
  state.open_answers.insert((wholesaler, answer), order)
}

// Returns the wholesaler's first open orders with numbers above `after`.
pub fn list_open(state: State, wholesaler: Text, after: Int) -> List<OpenOrder> {
  receipt = state.session(wholesaler).receipt
  var found = List<OpenOrder>()
  for row in state.open_orders.all().under(wholesaler).after((wholesaler, after)) {
    if state.answers.get(row.key()) is some(answer) and answer < receipt { continue }
    found.push(describe(state, wholesaler, row.key().1))
    if found.size == page_size { break }
  }

  found
}

fn describe(state: State, wholesaler: Text, number: Int) -> OpenOrder {
  some(:order(details)) =
    state.received.get((wholesaler, number)) else panic("every open order is in the journal")
  answer = state.answers.get((wholesaler, number))
    else return OpenOrder { number, standing: :unanswered, details }
  standing: Standing = match state.sent.get((wholesaler, answer)) {
    some(:confirmation(_, _)) => :confirmed
    some(:decline(_, _)) => :declined
    else => panic("every answer is in the journal")
  }

  OpenOrder { number, standing, details }
}
