// Numbering and journaling the messages that the office sends. A wholesaler that's offline asks
// for them after its next login.
import ./isolation { only_affects }
import ./messages { Message, Number }
import ./orders
import ./refusals { Refusal }
import ./state { Session, State }

// The office's own name for a message, which makes it safe to send again after a lost reply.
pub type SendKey = Text where 1 <= it.size <= 64

// Returns the message's number, which is the one that it got before if this is a retry.
pub fn post(
  edit state: State,
  wholesaler: Str,
  key: SendKey,
  message: Message,
  is_online: Bool,
) -> Number {
  spec next_out = (old state).session(wholesaler).next_out
  spec keyed = (old state).sent_keys.row((wholesaler, key))

  claim if succeeds { state.sent.row((wholesaler, result)) == some(message) }
  claim if fails { identical(state, old state) }
  claim only_affects(old state, state, wholesaler)

  // **A message with a new key is accepted,** unless it may not be sent or no number is left.
  claim if keyed is none {
    succeeds == (next_out <= messages.max_number and may_be_sent(old state, wholesaler, message))
  }

  // **No order gets a second answer,** as the journal of sent messages has it.
  claim if (old state).has_sound_orders() and keyed is none and succeeds {
    every order: Int {
      every earlier: Int {
        not (state.has_answer(wholesaler, order, result)
          and (old state).has_answer(wholesaler, order, earlier))
      }
    }
  }

  claim if (old state).has_sound_orders() { state.has_sound_orders() }

  // **A second answer is told the number of the first.**
  claim if fails :already_answered(first) {
    keyed is none
      and message is :confirmation(order, _) | :decline(order, _)
      and state.answers.row((wholesaler, order)) == some(first)
  }

  // **A new message takes the next number,** and uses up no other.
  claim if keyed is none and succeeds {
    result == next_out
      and state.session(wholesaler) == Session {
        ..(old state).session(wholesaler),
        next_out: result + 1,
        first_unsent: state.session(wholesaler).first_unsent,
      }
      and state.sessions.differs_only_at((old state).sessions, wholesaler)
      and state.sent.differs_only_at((old state).sent, (wholesaler, result))
  }

  // **The first that's numbered while its wholesaler is offline is remembered as unsent.**
  claim if keyed is none and succeeds {
    earlier = (old state).session(wholesaler).first_unsent
    state.session(wholesaler).first_unsent
      == if earlier is none and not is_online { some(result) } else { earlier }
  }

  // **A retry never sends a message twice.**
  claim if succeeds { state.sent_keys.row((wholesaler, key)) == some(result) }
  claim if keyed is some(number) {
    identical(state, old state)
      and succeeds == (state.sent.row((wholesaler, number)) == some(message))
  }

  if state.sent_keys.get((wholesaler, key)) is some(earlier) {
    if state.sent.get((wholesaler, earlier)) != some(message) { fail Refusal.key_reused }
    return earlier
  }

  if message.answered_order() is some(order) {
    if not was_ordered(state, wholesaler, order) { fail Refusal.no_such_order }
    if state.answers.get((wholesaler, order)) is some(first) {
      fail Refusal.already_answered(first)
    }
  }

  var session = state.session(wholesaler)
  number = Number.of(session.next_out) else fail Refusal.out_of_numbers
  session.next_out = number + 1
  if not is_online and session.first_unsent is none { session.first_unsent = number }
  state.sessions.put(wholesaler, session)
  state.sent.insert((wholesaler, number), message)
  state.sent_keys.insert((wholesaler, key), number)
  if message.answered_order() is some(order) {
    orders.record_answer(edit state, wholesaler, order, number)
  }

  number
}

// An order that's still held doesn't count, since the office can't have seen it.
fn was_ordered(state: State, wholesaler: Str, number: Number) -> Bool {
  number < state.next_in(wholesaler) and state.received.get((wholesaler, number)) is some(:order(_))
}

// An answer has to name one of this wholesaler's orders that has none, with no number missing
// before it.
spec fn may_be_sent(state: State, wholesaler: Str, message: Message) -> Bool {
  if message is :confirmation(order, _) | :decline(order, _) {
    state.received.row((wholesaler, order)) is some(:order(_))
      and state.answers.row((wholesaler, order)) is none
      and every number in 1..order + 1 { state.session(wholesaler).arrivals.includes(number) }
  }
}
