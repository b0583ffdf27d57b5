// The one way to change the saved state.
import error
import tasks
import server/rules
import server/saved_state
import ./state { State, database }

// Like `database.change`, but fails if the change needs a row that can't be read. The store stops
// the whole task at such a row, so each change has a task of its own.
pub fn save<T: Copy + Owned, E: Copy + Owned>(change: saved_state.Edit<State, T, E>) -> T {
  tasks.isolated(() => database.change(rules.no_caller(), change)) catch tasks.StopReport(stop) {
    fail failure_of(stop)
  }
}

// Nothing is saved of a change that the store gave up on while working it out.
fn failure_of(stop: tasks.StopReport) -> error.Error {
  if not stop.in_change or stop.code is none {
    error.outcome_unknown("a change was stopped: {stop.reason}", :stopped, :store)
  } else if stop.code == tasks.damaged_row_code {
    error.failed("saved rows can't be read because they're damaged", :damaged, :store)
  } else {
    error.failed("saved rows can't be read just now", :slow, :store)
  }
}

// Whether a change failed for a row that it couldn't read, and so has saved nothing.
pub fn is_unreadable(failure: error.Error) -> Bool {
  failure.had_no_effect() and failure.cause is :damaged | :slow
}
