// Follows each order from the office's queue to the receipt for its answer.
import ./messages { Details, Number }
import ./state { State }

const page_size = 256

pub type Standing = unanswered | confirmed | declined

pub data OpenOrder { number: Int, standing: Standing, details: Details }

pub fn OpenOrder.line(self) -> Text { "{@number} {@standing.name} ORDER {@details}\n" }

// Opens the orders among these messages, which have been queued.
pub fn open_queued(edit state: State, wholesaler: Text, numbers: [Int]) {
  claim opens_just(old state, state, wholesaler, numbers)

  for number in numbers {
    if state.received.get((wholesaler, number)) is some(:order(_)) {
      state.open_orders.put((wholesaler, number), ())
    }
  }
}

spec fn opens_just(before: State, after: State, wholesaler: Text, numbers: [Int]) -> Bool {
  every name: Text {
    every number: Int {
      is_order = before.received.row((name, number)) is some(:order(_))
      (after.open_orders.row((name, number)) is not none)
        == (before.open_orders.row((name, number)) is not none
          or (name == wholesaler and numbers.has(number) and is_order))
    }
  }
}

// Call this for an order's first answer, and no other.
pub fn record_answer(edit state: State, wholesaler: Str, order: Number, answer: Number) {
  state.answers.insert((wholesaler, order), answer)
  state.open_answers.insert((wholesaler, answer), order)
}

// Returns the wholesaler's first open orders with numbers above `after`.
pub fn list_open(state: State, wholesaler: Text, after: Int) -> List<OpenOrder> {
  // **Only open orders are listed,** lowest first, each as it was sent and with its own answer.
  claim if state.has_sound_orders() {
    every order in result {
      order.number > after
        and state.is_open(wholesaler, order.number)
        and is_true(order, state, wholesaler)
    }
  }

  claim every i in 1..result.size { result[i - 1].number < result[i].number }

  // **No open order is left out,** unless it comes after a full page.
  claim result.size <= 256
  claim if state.has_sound_orders() {
    every number: Int {
      if number > after and state.is_open(wholesaler, number) {
        result.any(order => order.number == number)
          or (result.size == 256 and result[255].number < number)
      }
    }
  }

  open_numbers(state, wholesaler, after).map(number => describe(state, wholesaler, number))
}

fn open_numbers(state: State, wholesaler: Text, after: Int) -> List<Int> {
  claim every number in result {
    number > after and is_open_in_tables(state, wholesaler, number)
  }

  claim every i in 1..result.size { result[i - 1] < result[i] }
  claim result.size <= page_size
  claim every number: Int {
    if number > after and is_open_in_tables(state, wholesaler, number) {
      result.has(number) or (result.size == page_size and result[page_size - 1] < number)
    }
  }

  receipt = state.session(wholesaler).receipt
  var found = List<Int>()
  for row in state.open_orders.all().under(wholesaler).after((wholesaler, after)) {
    invariant found.size < page_size
    invariant every number in found {
      number > after and is_open_in_tables(state, wholesaler, number)
    }

    invariant every i in 1..found.size { found[i - 1] < found[i] }
    invariant every key: (Text, Int) {
      if _rest.rows_left().get(key) is not none {
        key.0 == wholesaler
          and key.1 > after
          and state.open_orders.row(key) is not none
          and (found.is_empty() or found[found.size - 1] < key.1)
      }
    }

    invariant every number: Int {
      if number > after and is_open_in_tables(state, wholesaler, number) {
        found.has(number) or _rest.rows_left().get((wholesaler, number)) is not none
      }
    }

    if state.answers.get(row.key()) is some(answer) and answer < receipt { continue }
    found.push(row.key().1)
    if found.size == page_size { break }
  }

  found
}

// Whether the order is in `open_orders`, and isn't just waiting to be swept.
spec fn is_open_in_tables(state: State, wholesaler: Text, order: Int) -> Bool {
  state.open_orders.row((wholesaler, order)) is not none
    and if state.answers.row((wholesaler, order)) is some(answer) {
      answer >= state.session(wholesaler).receipt
    }
}

fn describe(state: State, wholesaler: Text, number: Int) -> OpenOrder {
  claim result.number == number
  claim if state.has_sound_orders() { is_true(result, state, wholesaler) }

  some(:order(details)) =
    state.received.get((wholesaler, number)) else panic("every open order is in the journal")
  answer = state.answers.get((wholesaler, number))
    else return OpenOrder { number, standing: :unanswered, details }
  standing: Standing = match state.sent.get((wholesaler, answer)) {
    some(:confirmation(_, _)) => :confirmed
    some(:decline(_, _)) => :declined
    else => panic("every answer is in the journal")
  }

  OpenOrder { number, standing, details }
}

// Whether the order has the details that were sent, and the standing that its first answer gives
// it.
spec fn is_true(order: OpenOrder, state: State, wholesaler: Text) -> Bool {
  state.received.row((wholesaler, order.number)) == some(:order(order.details))
    and match state.answers.row((wholesaler, order.number)) {
      none => order.standing == :unanswered
      some(answer) => match state.sent.row((wholesaler, answer)) {
        some(:confirmation(_, _)) => order.standing == :confirmed
        some(:decline(_, _)) => order.standing == :declined
        else => false
      }
    }
}
