// Numbering and journaling the messages that the office sends. That doesn't depend on whether the
// wholesaler is connected.
import ./messages { Message, Number }
import ./refusals { Refusal }
import ./state { State }

// The office's own name for a message, which makes it safe to send again after a lost reply.
pub type SendKey = Text where 1 <= it.size <= 64

// Returns the message's number, which is the one that it got before if this is a retry.
pub fn post(edit state: State, wholesaler: Str, key: SendKey, message: Message) -> Number {
  claim if succeeds { state.sent.row((wholesaler, result)) == some(message) }

  // **A retry never sends a message twice.**
  claim if succeeds { state.sent_keys.row((wholesaler, key)) == some(result) }
  claim if (old state).sent_keys.row((wholesaler, key)) is not none { identical(state, old state) }

  if state.sent_keys.get((wholesaler, key)) is some(earlier) {
    if state.sent.get((wholesaler, earlier)) != some(message) { fail Refusal.key_reused }
    return earlier
  }

  if message is :confirmation(order, _) and not was_ordered(state, wholesaler, order) {
    fail Refusal.no_such_order
  }

  var session = state.session(wholesaler)
  number = Number.of(session.next_out) else fail Refusal.out_of_numbers
  session.next_out = number + 1
  state.sessions.put(wholesaler, session)
  state.sent.insert((wholesaler, number), message)
  state.sent_keys.insert((wholesaler, key), number)
  number
}

// An order that's still held doesn't count, since the office can't have seen it.
fn was_ordered(state: State, wholesaler: Str, number: Number) -> Bool {
  number < state.next_in(wholesaler) and state.received.get((wholesaler, number)) is some(:order(_))
}
