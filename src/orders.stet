// Follows each order from the office's queue to its answer.
import ./messages { Details, Number }
import ./state { State }

const page_size = 256

pub type Standing = unanswered | confirmed | declined

pub data OpenOrder { number: Int, standing: Standing, details: Details }

pub fn OpenOrder.line(self) -> Text { "{@number} {@standing.name} ORDER {@details}\n" }

// Call this for each message as it's queued.
pub fn open_if_order(edit state: State, wholesaler: Text, number: Int) {
  if state.received.get((wholesaler, number)) is some(:order(_)) {
    state.open_orders.put((wholesaler, number), ())
  }
}

// Returns the wholesaler's first open orders with numbers above `after`.
pub fn list_open(state: State, wholesaler: Text, after: Int) -> List<OpenOrder> {
  keys =
    state.open_orders.all().under(wholesaler).after((wholesaler, after)).limit(page_size).keys()
  keys.map(key => describe(state, wholesaler, key.1))
}

fn describe(state: State, wholesaler: Text, number: Int) -> OpenOrder {
  some(:order(details)) =
    state.received.get((wholesaler, number)) else panic("every open order is in the journal")
  answer = state.answers.get((wholesaler, number))
    else return OpenOrder { number, standing: :unanswered, details }
  standing: Standing = match state.sent.get((wholesaler, answer)) {
    some(:confirmation(_, _)) => :confirmed
    some(:decline(_, _)) => :declined
    else => panic("every answer is in the journal")
  }

  OpenOrder { number, standing, details }
}
