// Proves that what a wholesaler is told depends on no other's trade. Nothing here runs.
//
// That has two halves. Each function that changes the state claims that it only affects one
// wholesaler. The functions below then show that two states which are alike for a wholesaler give
// it the same answers, and stay alike.
import ./counting
import ./endings { Ending }
import ./incoming
import ./login { Position, Ticket }
import ./messages { Frame, Mark, Span }
import ./replay
import ./state { State }

// Whether the wholesaler has the same session and journals in both. All else may differ.
pub spec fn are_alike_for(a: State, b: State, wholesaler: Str) -> Bool {
  identical(a.session(wholesaler), b.session(wholesaler)) and every number: Int {
    a.sent.row((wholesaler, number)) == b.sent.row((wholesaler, number))
      and a.received.row((wholesaler, number)) == b.received.row((wholesaler, number))
  }
}

pub spec fn only_affects(before: State, after: State, wholesaler: Str) -> Bool {
  every other: Text { other == wholesaler or are_alike_for(before, after, other) }
}

type Answer<T> = accepted(T) | ended(Ending)

fn answer<T>(f: fn() -> T fails Ending) -> Answer<T> {
  :accepted(f() catch ending { return :ended(ending) })
}

// **A login gets the same welcome or refusal,** whatever the others have done.
pub fn logins_agree(edit a: State, edit b: State, wholesaler: Text, theirs: Position) -> Bool
    fails nothing {
  proved require are_alike_for(a, b, wholesaler)
  claim result and are_alike_for(a, b, wholesaler)

  answer(() => login.log_in(edit a, wholesaler, theirs))
    == answer(() => login.log_in(edit b, wholesaler, theirs))
}

// **A ticket gives the same session,** from which heartbeats and requests to resend are made.
pub fn tickets_agree(a: State, b: State, ticket: Ticket) -> Bool fails nothing {
  proved require are_alike_for(a, b, ticket.wholesaler)
  claim result

  answer(() => ticket.session(a)) == answer(() => ticket.session(b))
}

// **A heartbeat is saved or refused alike.**
pub fn heartbeats_agree(edit a: State, edit b: State, ticket: Ticket, theirs: Position) -> Bool
    fails nothing {
  proved require are_alike_for(a, b, ticket.wholesaler)
  claim result and are_alike_for(a, b, ticket.wholesaler)

  answer(() => login.record_heartbeat(edit a, ticket, theirs))
    == answer(() => login.record_heartbeat(edit b, ticket, theirs))
}

// **Unsent messages are released alike.**
pub fn releases_agree(edit a: State, edit b: State, ticket: Ticket) -> Bool fails nothing {
  proved require are_alike_for(a, b, ticket.wholesaler)
  claim result and are_alike_for(a, b, ticket.wholesaler)

  answer(() => login.release_unsent(edit a, ticket))
    == answer(() => login.release_unsent(edit b, ticket))
}

// **A message or a gap is accepted or refused alike.**
pub fn frames_agree(edit a: State, edit b: State, wholesaler: Text, frame: Frame) -> Bool
    fails nothing {
  proved require are_alike_for(a, b, wholesaler)
  claim result and are_alike_for(a, b, wholesaler)

  are_same = answer(() => incoming.receive(edit a, wholesaler, frame))
    == answer(() => incoming.receive(edit b, wholesaler, frame))
  proof counting.counts_agree(
    a.received,
    b.received,
    wholesaler,
    (old a).next_in(wholesaler),
    a.next_in(wholesaler),
  )
  are_same
}

// **A page has the same messages and gaps.**
pub fn pages_agree(
  a: State,
  b: State,
  wholesaler: Text,
  span: Span,
  mark: Mark,
  now: Moment,
) -> Bool fails nothing {
  proved require are_alike_for(a, b, wholesaler)
  claim result

  proof replay.ignores_other_sessions(
    a.sent,
    b.sent,
    wholesaler,
    span.first,
    span.last + 1,
    mark,
    now,
  )
  replay.frames(a.sent, wholesaler, span, mark, now)
    == replay.frames(b.sent, wholesaler, span, mark, now)
}
