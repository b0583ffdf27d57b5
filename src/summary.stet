// A wholesaler's line in the reply to `SESSIONS`.
import ./state { State }

pub data Summary { wholesaler: Text, unanswered: Int, unreceived: Int, missing: Int, held: Int }

pub fn Summary.line(self, is_online: Bool) -> Text {
  connection = if is_online { "online" } else { "offline" }
  "{@wholesaler} {connection} {@unanswered} {@unreceived} {@missing} {@held}\n"
}

// The store counts rows without visiting them.
pub fn summarize(state: State, wholesaler: Text) -> Summary {
  session = state.session(wholesaler)
  holes = session.arrivals.missing(1, session.first_unused())
  Summary {
    wholesaler,
    unanswered: state.open_orders.count_under(wholesaler)
      - state.open_answers.count_under(wholesaler),
    unreceived: state.open_answers.all()
      .under(wholesaler)
      .from((wholesaler, session.receipt))
      .count(),
    missing: holes.sum(span => span.last - span.first + 1),
    held: session.held,
  }
}
