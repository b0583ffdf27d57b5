// Comparing numbers when a wholesaler logs in.
import ./endings { Ending }
import ./messages { NextNumber, Number }
import ./state { Session, State }

// Where a wholesaler says that it has got to: the next number that it will send, and the next that
// it expects.
pub data Position { next_out: NextNumber, next_in: NextNumber }

// Stands for one login. It's only good until the wholesaler's next, since the server may not have
// noticed that the earlier connection dropped.
pub type Ticket { pub readonly wholesaler: Text, login: Int }

pub fn Ticket.session(self, state: State) -> Session {
  session = state.session(@wholesaler)
  if session.logins != @login { fail Ending.replaced }
  session
}

// Either side may have missed messages, but neither may have forgotten any that it sent.
pub fn compare(session: Session, theirs: Position) {
  // **A wholesaler that's about to use a number again is turned away.**
  claim every number: Number {
    if session.arrivals.includes(number) and theirs.next_out <= number { fails :too_low(_) }
  }

  if theirs.next_out < session.arrivals.end { fail Ending.too_low(session.arrivals.end) }
  if theirs.next_in > session.next_out { fail Ending.too_high(session.next_out) }
}

pub fn log_in(edit state: State, wholesaler: Str, theirs: Position) -> (Ticket, Session) {
  var session = state.session(wholesaler)
  compare(session, theirs)
  session.logins += 1
  state.sessions.put(wholesaler, session)
  (Ticket { wholesaler, login: session.logins }, session)
}
