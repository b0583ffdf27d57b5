// The stored data, and the rules that every change to it has to follow.
import server/saved_state
import server/store
import ./messages { Message, NextNumber, Number }

// A wholesaler's session, which outlives its connections.
pub data Session { logins: Int = 0, next_out: NextNumber = 1, next_in: NextNumber = 1 }

// One direction of every session, by wholesaler and number.
pub type Journal = store.Table<(Text, Int), Message, store.OnDisk>

pub type State {
  pub sessions: store.Table<Text, Session> = store.Table(),
  pub sent: Journal = store.Table(),
  // The number of each sent message, by wholesaler and the key that the office gave it.
  pub sent_keys: store.Table<(Text, Text), Number, store.OnDisk> = store.Table(),
}

pub State is store.Tables

pub const database = saved_state.Database<State>.new()

pub fn State.session(self, wholesaler: Str) -> Session { @sessions.get(wholesaler) else Session {} }

pub State is saved_state.Stored {
  // This runs after every change, and nothing is saved if a rule is broken.
  fn rules(before: State, after: State, edit tx: saved_state.Tx) {
    numbers_rise = after.sessions.all_changes(before.sessions, (wholesaler, _, _) => {
      was = before.session(wholesaler)
      now = after.session(wholesaler)
      now.next_out >= was.next_out and now.next_in >= was.next_in
    })

    tx.guard_rule("a session's numbers never go back", numbers_rise)

    journal_is_fixed = after.sent.all_old_rows(before.sent, _ => false)
    tx.guard_rule("a journaled message is never changed or removed", journal_is_fixed)
  }
}
