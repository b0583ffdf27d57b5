// Comparing numbers at a login or a heartbeat, and saving the wholesaler's `out` and receipt.
import ./endings { Ending }
import ./isolation { only_affects }
import ./messages { NextNumber, Number }
import ./state { Session, State }

// Where a wholesaler says that it has got to: the next number that it will send, and the next that
// it expects.
pub data Position { next_out: NextNumber, next_in: NextNumber }

// Stands for one login. It's only good until the wholesaler's next, since the server may not have
// noticed that the earlier connection dropped.
pub type Ticket { pub readonly wholesaler: Text, pub readonly login: Int }

pub spec fn Ticket.is_current(self, state: State) -> Bool {
  state.session(@wholesaler).logins == @login
}

// Fails if a later login has taken over.
pub fn Ticket.session(self, state: State) -> Session {
  claim if @is_current(state) {
    succeeds and result == state.session(@wholesaler)
  } else {
    fails :replaced
  }

  session = state.session(@wholesaler)
  if session.logins != @login { fail Ending.replaced }
  session
}

// The check for a takeover, where the session itself isn't needed.
pub fn Ticket.fail_if_replaced(self, state: State) { _ = @session(state) }

// Whether the wholesaler is past every number that it has used, though not too far past, and has
// seen no unsent one.
spec fn is_possible(theirs: Position, session: Session) -> Bool {
  not counts_unsent(theirs, session)
    and session.is_in_reach(theirs.next_out)
    and every number: Number {
      if session.has_used(number) { number < theirs.next_out }
    }
}

spec fn counts_unsent(theirs: Position, session: Session) -> Bool {
  theirs.next_in > session.next_out
    or (session.first_unsent is some(unsent) and theirs.next_in > unsent)
}

spec fn rules_out_lower(session: Session, accepted: Position) -> Bool {
  every later: Position {
    if is_possible(later, session) { later.next_out >= accepted.next_out }
  }
}

// Either side may have missed messages, but neither may go back behind one that the other knows of.
pub fn compare(session: Session, theirs: Position) {
  // **A wholesaler that's about to use a number again is turned away.**
  claim every number: Number {
    if session.has_used(number) and theirs.next_out <= number { fails :too_low(_) }
  }

  // **Nobody is turned away for having missed messages,** or for having sent up to a million that
  // were lost.
  claim succeeds == is_possible(theirs, session)

  // The number in a refusal is one that it's safe to go on from.
  claim if fails :too_low(unused) { unused == session.first_unused() }
  claim if fails :too_high(next) { next == (session.first_unsent else session.next_out) }
  claim if fails :jumped(unused) { unused == session.first_unused() }

  // A jump is only reported if the numbers are neither too low nor too high.
  claim (fails :jumped(_))
    == (not session.is_in_reach(theirs.next_out) and not counts_unsent(theirs, session))

  if theirs.next_out < session.first_unused() { fail Ending.too_low(session.first_unused()) }
  if theirs.next_in > session.max_in() { fail Ending.too_high(session.max_in()) }
  session.refuse_jump(theirs.next_out)
}

pub fn log_in(edit state: State, wholesaler: Str, theirs: Position) -> (Ticket, Session) {
  spec was = (old state).session(wholesaler)

  // **A login is accepted exactly when its numbers are possible,** and otherwise changes nothing.
  claim succeeds == is_possible(theirs, was)
  claim if fails { identical(state, old state) }
  claim every number: Number {
    if was.has_used(number) and theirs.next_out <= number { fails :too_low(_) }
  }

  // **Once an `out` has been accepted, a lower one can't be.**
  claim if succeeds { rules_out_lower(state.session(wholesaler), theirs) }

  // **No line uses up more than a million numbers.**
  claim was.is_in_reach(state.session(wholesaler).first_unused())

  // **Its `in` is a receipt, which takes no earlier one back.**
  claim if succeeds { result.1.receipt == max(was.receipt, theirs.next_in) }

  // **It keeps the session's other numbers,** and its ticket takes the place of the last one.
  claim if succeeds {
    result.1 == state.session(wholesaler)
      and result.1 == Session {
        ..was,
        logins: result.1.logins,
        announced: theirs.next_out,
        receipt: result.1.receipt,
        first_unsent: none,
      }
      and result.1.logins > was.logins
      and result.0.wholesaler == wholesaler
      and result.0.is_current(state)
  }

  claim only_affects(old state, state, wholesaler)

  var session = state.session(wholesaler)
  compare(session, theirs)
  session.logins += 1
  session.first_unsent = none
  take_position(edit session, theirs)
  state.sessions.put(wholesaler, session)
  (Ticket { wholesaler, login: session.logins }, session)
}

// Saves a heartbeat's `out` and `in`, and returns the session as it then is.
pub fn record_heartbeat(edit state: State, ticket: Ticket, theirs: Position) -> Session {
  spec was = (old state).session(ticket.wholesaler)

  // **Only the latest login's heartbeat counts, and only with possible numbers.** A refusal changes
  // nothing.
  claim succeeds == (ticket.is_current(old state) and is_possible(theirs, was))
  claim if fails { identical(state, old state) }

  // **Once an `out` has been accepted, a lower one can't be.**
  claim if succeeds { rules_out_lower(state.session(ticket.wholesaler), theirs) }

  // **No line uses up more than a million numbers.**
  claim was.is_in_reach(state.session(ticket.wholesaler).first_unused())

  // **Its `in` is a receipt, which takes no earlier one back.**
  claim if succeeds { result.receipt == max(was.receipt, theirs.next_in) }

  claim if succeeds {
    result == state.session(ticket.wholesaler)
      and result == Session { ..was, announced: theirs.next_out, receipt: result.receipt }
  }

  claim only_affects(old state, state, ticket.wholesaler)

  var session = ticket.session(state)
  compare(session, theirs)
  take_position(edit session, theirs)
  state.sessions.put(ticket.wholesaler, session)
  session
}

// Lets a connection carry messages that were numbered as it was logging in, when the office still
// took its wholesaler to be offline. Returns the session as it then is.
pub fn release_unsent(edit state: State, ticket: Ticket) -> Session {
  claim succeeds == ticket.is_current(old state)
  claim if succeeds {
    result == state.session(ticket.wholesaler)
      and result == Session { ..(old state).session(ticket.wholesaler), first_unsent: none }
  }

  claim only_affects(old state, state, ticket.wholesaler)

  var session = ticket.session(state)
  session.first_unsent = none
  state.sessions.put(ticket.wholesaler, session)
  session
}

fn take_position(edit session: Session, theirs: Position) {
  session.announced = theirs.next_out
  session.receipt = max(session.receipt, theirs.next_in)
}
