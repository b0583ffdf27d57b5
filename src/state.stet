// The stored data, and the rules that every change to it has to follow.
import server/saved_state
import server/store
import ./arrivals { Arrivals }
import ./counting { count_between }
import ./endings { Ending }
import ./messages { Message, NextNumber, Number }

const max_jump = 1_000_000  // How many of a wholesaler's numbers one line may use up.

// A wholesaler's session, which outlives its connections.
pub data Session {
  logins: Int = 0,
  next_out: NextNumber = 1,
  arrivals: Arrivals = Arrivals(),
  held: Size = 0,  // How many messages have come early, and are waiting for a lower number.
  announced: NextNumber = 1,  // The `out` that was last saved from a login or a heartbeat.
  receipt: NextNumber = 1,  // The highest `in` that has been saved. Lower answers are received.
  // The first message that was numbered while the wholesaler was offline, since its last login. No
  // connection has carried that one, or any after it.
  first_unsent: Number? = none,
} where (first_unsent else 0) < next_out

// The highest `in` that could be true.
pub fn Session.max_in(self) -> NextNumber { @first_unsent else @next_out }

// Whether one of the wholesaler's numbers has arrived, or is below an `out` that it has announced.
pub spec fn Session.has_used(self, number: Int) -> Bool {
  @arrivals.includes(number) or number < @announced
}

pub fn Session.first_unused(self) -> NextNumber {
  // It's one past the highest used number, or 1.
  claim result == 1 or @has_used(result - 1)
  claim every number: Int {
    if @has_used(number) { number < result }
  }

  max(@arrivals.end, @announced)
}

// Whether the first unused number may be moved up to this one by a single line. The limit is
// README.md's, and not the code's.
pub spec fn Session.is_in_reach(self, next: Int) -> Bool { next - @first_unused() <= 1_000_000 }

// Refuses a line that would use every number below `next`, if that's too far ahead to be true.
pub fn Session.refuse_jump(self, next: NextNumber) {
  claim succeeds == @is_in_reach(next)

  if next > @first_unused() + max_jump { fail Ending.jumped(@first_unused()) }
}

// One direction of every session, by wholesaler and number.
pub type Journal = store.Table<(Text, Int), Message, store.OnDisk>

// A place in the office's queue, which refers to a received message.
pub data Entry { wholesaler: Text, number: Int }

pub type State {
  pub sessions: store.Table<Text, Session> = store.Table(),
  pub sent: Journal = store.Table(),
  // The number of each sent message, by wholesaler and the key that the office gave it.
  pub sent_keys: store.Table<(Text, Text), Number, store.OnDisk> = store.Table(),
  // This is also the buffer for early arrivals, which are journaled but not yet queued.
  pub received: Journal = store.Table(),
  // All that has ever been queued, by an id that counts from 1.
  pub queue: store.Table<Int, Entry, store.OnDisk> = store.Table(),
  // The queue's ids, by wholesaler. It lacks those that were acknowledged under a build that didn't
  // have this table.
  pub queue_by_name: store.Table<(Text, Int), (), store.OnDisk> = store.Table(),
  // The number of the office's answer to each order, by wholesaler and the order's number.
  pub answers: store.Table<(Text, Int), Number, store.OnDisk> = store.Table(),
  // The open orders, so that finding them doesn't take a walk through the journal. This and the
  // next also have any closed ones that are yet to be swept.
  pub open_orders: store.Table<(Text, Int), (), store.OnDisk> = store.Table(),
  // Those of them that have an answer, by wholesaler and the answer's number.
  pub open_answers: store.Table<(Text, Int), Number, store.OnDisk> = store.Table(),
  // It has one row. If that were a plain field, each change to it would wake every connection.
  progress: store.Table<Text, Size> = store.Table(),
  // How far each wholesaler's items have been acknowledged, after fetches that named it.
  progress_by_name: store.Table<Text, Size> = store.Table(),
  // Whether the three tables of orders and answers cover the whole journal. An older build's don't.
  pub follows_orders: Bool = false,
}

pub State is store.Tables

pub const database = saved_state.Database<State>.new()

pub fn State.new() -> State { State {} }

pub fn State.session(self, wholesaler: Str) -> Session { @sessions.get(wholesaler) else Session {} }

// The lowest number that the server hasn't had from this wholesaler.
pub fn State.next_in(self, wholesaler: Str) -> NextNumber { @session(wholesaler).arrivals.next() }

// The office has acknowledged every wholesaler's items up to and including this id.
pub fn State.acknowledged(self) -> Size { @progress.get("acknowledged") else 0 }

pub fn State.set_acknowledged(edit self, id: Size) { @progress.put("acknowledged", id) }

// The office has acknowledged this wholesaler's items up to and including this id.
pub fn State.acknowledged_for(self, wholesaler: Str) -> Size {
  max(@acknowledged(), @progress_by_name.get(wholesaler) else 0)
}

pub fn State.set_acknowledged_for(edit self, wholesaler: Str, id: Size) {
  @progress_by_name.put(wholesaler, id)
}

// Whether an item has this id, and hasn't been acknowledged.
pub spec fn State.is_waiting(self, id: Int) -> Bool {
  @queue.row(id) is some(entry) and id > @acknowledged_for(entry.wholesaler)
}

// ## The rules for every change

pub State is saved_state.Stored {
  // This runs after every change, and nothing is saved if a rule is broken. That goes for
  // `keeps_rule` and `guard_rule` alike. But `keeps_rule` has a result, and a `proved require` of
  // it has the prover show that no change can break the rule. So use that pair if the proof
  // succeeds.
  fn rules(before: State, after: State, edit tx: saved_state.Tx) {
    session_rules(before, after, edit tx)
    history_rule(before, after, edit tx)
    queue_rules(before, after, edit tx)
    answer_rule(before, after, edit tx)
    acknowledgment_rule(before, after, edit tx)

    // These never run. Only tests may skip their proof, as package.stet says.
    if not tx.skips_proof {
      proved require if before.has_all_sent() { after.has_all_sent() }
      proved require if before.has_sound_queue() { after.has_sound_queue() }
      proved require if before.has_sound_index() { after.has_sound_index() }
      proved require if before.has_sound_buffers() { after.has_sound_buffers() }
      proved require if before.has_sound_queue() and before.has_sound_orders() {
        after.has_sound_orders()
      }
    }
  }
}

fn session_rules(before: State, after: State, edit tx: saved_state.Tx) {
  numbers_rise = after.sessions.all_changes(before.sessions, (wholesaler, _, _) => {
    after.session(wholesaler).next_out >= before.session(wholesaler).next_out
      and after.next_in(wholesaler) >= before.next_in(wholesaler)
  })

  kept_numbers_rise = tx.keeps_rule("a session's numbers never go back", numbers_rise)
  proved require kept_numbers_rise

  receipts_hold = after.sessions.all_changes(before.sessions, (wholesaler, _, _) => {
    was = before.session(wholesaler)
    receipt = after.session(wholesaler).receipt
    receipt == was.receipt or was.receipt < receipt <= was.max_in()
  })

  kept_receipts_hold =
    tx.keeps_rule("a receipt only moves forward, over what's been sent", receipts_hold)
  proved require kept_receipts_hold

  max_in_rises = after.sessions.all_changes(before.sessions, (wholesaler, _, _) => {
    after.session(wholesaler).max_in() >= before.session(wholesaler).max_in()
  })

  kept_max_in_rises = tx.keeps_rule("an `in` never becomes too high", max_in_rises)
  proved require kept_max_in_rises

  first_unused_rises = after.sessions.all_changes(before.sessions, (wholesaler, _, _) => {
    after.session(wholesaler).first_unused() >= before.session(wholesaler).first_unused()
  })

  kept_first_unused_rises =
    tx.keeps_rule("the first unused number never goes back", first_unused_rises)
  proved require kept_first_unused_rises
}

fn history_rule(before: State, after: State, edit tx: saved_state.Tx) {
  history_is_fixed = after.sent.all_old_rows(before.sent, _ => false)
    and after.sent_keys.all_old_rows(before.sent_keys, _ => false)
    and after.received.all_old_rows(before.received, _ => false)
    and after.queue.all_old_rows(before.queue, _ => false)
    and after.answers.all_old_rows(before.answers, _ => false)
  kept_history_is_fixed =
    tx.keeps_rule("what's journaled or queued is never changed or removed", history_is_fixed)
  proved require kept_history_is_fixed
}

// Between them, these keep each wholesaler's part of the queue equal to its journal, up to the
// first number that's missing. They're only guarded, since the changes' claims don't say enough to
// prove them. What's proved in their place is that every change keeps `has_sound_queue`.
fn queue_rules(before: State, after: State, edit tx: saved_state.Tx) {
  is_in_time = after.received.all_changes(before.received, ((wholesaler, number), _, _) => {
    number >= before.next_in(wholesaler)
  })

  tx.guard_rule("no message is journaled after its turn has passed", is_in_time)

  is_in_turn = after.queue.all_new_values(
    before.queue,
    entry => entry,
    entry => {
      before.next_in(entry.wholesaler) <= entry.number < after.next_in(entry.wholesaler)
    },
  )
  tx.guard_rule("a message is only queued as its turn comes", is_in_turn)

  all_are_queued = after.sessions.all_changes(before.sessions, (wholesaler, _, _) => {
    queues_what_fell_due(before, after, wholesaler)
  })

  tx.guard_rule("the messages whose turn has come are queued once, in order", all_are_queued)
}

fn queues_what_fell_due(before: State, after: State, wholesaler: Text) -> Bool {
  queued = after.queue.all()
    .after(before.queue.size())
    .values()
    .filter(entry => entry.wholesaler == wholesaler)
  due = after.received.all()
    .from((wholesaler, before.next_in(wholesaler)))
    .before((wholesaler, after.next_in(wholesaler)))
  queued.map(entry => entry.number) == due.keys().map(key => key.1)
}

fn answer_rule(before: State, after: State, edit tx: saved_state.Tx) {
  is_only_answer = after.sent.all_changes(before.sent, ((wholesaler, number), _, message) => {
    if message?.answered_order() is some(order) {
      not before.answers.has((wholesaler, order))
        and after.answers.get((wholesaler, order)) == some(number)
    } else {
      true
    }
  })

  kept_is_only_answer = tx.keeps_rule("an order is never given a second answer", is_only_answer)
  proved require kept_is_only_answer
}

// This is only guarded. A proof starts from any stored rows at all, and in those an acknowledgment
// could already be past the queue's end.
fn acknowledgment_rule(before: State, after: State, edit tx: saved_state.Tx) {
  is_in_queue = before.acknowledged() <= after.acknowledged() <= after.queue.size()
    and after.progress_by_name.all_changes(before.progress_by_name, (name, _, _) => {
      before.acknowledged_for(name) <= after.acknowledged_for(name) <= after.queue.size()
    })

  tx.guard_rule("acknowledgments only move forward, over what's been queued", is_in_queue)
}

// ## What's true of every saved state
// A new server starts out with these, and `rules` has every change keep them.

// **Each session's journal has just the numbers that it has given out.**
pub spec fn State.has_all_sent(self) -> Bool {
  every wholesaler: Text {
    every number: Int {
      (@sent.row((wholesaler, number)) is not none) == (1 <= number < @session(wholesaler).next_out)
    }
  }
}

// **The queue has each wholesaler's messages once and in order,** from the first up to the first
// number that's missing, and has nothing else.
pub spec fn State.has_sound_queue(self) -> Bool {
  ids_are_unbroken = every id: Int {
    (@queue.row(id) is not none) == (1 <= id <= @queue.count_in(:all))
  }

  all_were_due = every id: Int {
    if @queue.row(id) is some(entry) {
      @received.row((entry.wholesaler, entry.number)) is not none
        and entry.number < @next_in(entry.wholesaler)
    }
  }

  none_is_left_out = every wholesaler: Text {
    every number in 1..@next_in(wholesaler) {
      if @received.row((wholesaler, number)) is not none { @has_queued(wholesaler, number) }
    }
  }

  are_in_order = every id: Int {
    every earlier_id in 1..id {
      if @queue.row(earlier_id) is some(earlier)
          and @queue.row(id) is some(later)
          and earlier.wholesaler == later.wholesaler {
        earlier.number < later.number
      }
    }
  }

  ids_are_unbroken and all_were_due and none_is_left_out and are_in_order
}

pub spec fn State.has_queued(self, wholesaler: Text, number: Int) -> Bool {
  any id: Int {
    @queue.row(id) is some(entry) and entry.wholesaler == wholesaler and entry.number == number
  }
}

// **Each waiting item can be found under its own wholesaler's name,** and under no other.
pub spec fn State.has_sound_index(self) -> Bool {
  all_are_indexed = every id: Int {
    if id > @acknowledged() and @queue.row(id) is some(entry) {
      @queue_by_name.row((entry.wholesaler, id)) is not none
        and @sessions.row(entry.wholesaler) is not none
    }
  }

  all_are_real = every wholesaler: Text {
    every id: Int {
      if @queue_by_name.row((wholesaler, id)) is not none {
        @queue.row(id) is some(entry) and entry.wholesaler == wholesaler
      }
    }
  }

  all_are_indexed and all_are_real
}

// **A session's count of held messages is right,** and it knows that each message has arrived.
pub spec fn State.has_sound_buffers(self) -> Bool {
  every wholesaler: Text { @has_sound_buffer(wholesaler) }
}

pub spec fn State.has_sound_buffer(self, wholesaler: Text) -> Bool {
  session = @session(wholesaler)
  session.held
      == count_between(@received, wholesaler, session.arrivals.next(), messages.max_number + 1)
    and every number: Int {
      if @received.row((wholesaler, number)) is not none { session.arrivals.includes(number) }
    }
}

// Whether this is one of the wholesaler's orders, and its turn to be queued has come.
pub spec fn State.has_order(self, wholesaler: Text, number: Int) -> Bool {
  number < @next_in(wholesaler) and @received.row((wholesaler, number)) is some(:order(_))
}

// Whether the office's message with this number confirms or declines the order.
pub spec fn State.has_answer(self, wholesaler: Text, order: Int, number: Int) -> Bool {
  @sent.row((wholesaler, number)) is some(:confirmation(named, _) | :decline(named, _))
    and named == order
}

// An order is open until its wholesaler has received an answer to it. This only reads the journals
// and the session, and not the tables that are kept to find such orders quickly.
pub spec fn State.is_open(self, wholesaler: Text, order: Int) -> Bool {
  @has_order(wholesaler, order) and every number: Int {
    if @has_answer(wholesaler, order, number) { number >= @session(wholesaler).receipt }
  }
}

// **The tables of orders and answers agree with the journals.**
pub spec fn State.has_sound_orders(self) -> Bool { @has_sound_answers() and @has_sound_lists() }

// `answers` has the first answer to each order, and nothing else.
pub spec fn State.has_sound_answers(self) -> Bool {
  every wholesaler: Text {
    every order: Int {
      recorded = @answers.row((wholesaler, order))
      is_real = if recorded is some(first) {
        @has_order(wholesaler, order) and @has_answer(wholesaler, order, first)
      }

      is_real and every number: Int {
        if @has_answer(wholesaler, order, number) { recorded is some(first) and first <= number }
      }
    }
  }
}

// An order only leaves `open_orders` along with its answer, once that has been received.
pub spec fn State.has_sound_lists(self) -> Bool {
  orders_are_listed = every wholesaler: Text {
    every order: Int {
      is_in_open_orders = @open_orders.row((wholesaler, order)) is not none
      if @answers.row((wholesaler, order)) is some(answer) {
        is_in_open_orders == (@open_answers.row((wholesaler, answer)) is not none)
          and (is_in_open_orders or answer < @session(wholesaler).receipt)
      } else {
        is_in_open_orders == @has_order(wholesaler, order)
      }
    }
  }

  answers_are_real = every wholesaler: Text {
    every number: Int {
      if @open_answers.row((wholesaler, number)) is some(order) {
        @answers.row((wholesaler, order)) is some(answer) and answer == number
      }
    }
  }

  orders_are_listed and answers_are_real
}

pub proof fn new_state_is_sound() {
  claim State().has_all_sent() and State().has_sound_queue() and State().has_sound_buffers()
  claim State().has_sound_index() and State().has_sound_orders()
}
