// Handles a wholesaler's connection. It takes turns at sending and receiving, so that a long resend
// in one direction doesn't hold up the other.
import error
import tasks
import server/config
import server/listener { Connection }
import server/store
import ./arrivals { Arrivals }
import ./changes
import ./connections { max_line_size }
import ./endings { Ending }
import ./incoming
import ./login { Position, Ticket }
import ./messages { Frame, NextNumber }
import ./outbox { Outbox, Page }
import ./presence { Online }
import ./protocol { Request }
import ./replay
import ./state { Session, database }
import ./sweeping

const batch_size = 256  // How many frames are received in one turn.

// How much a wholesaler can write while it isn't reading what it's sent.
const max_unread_input = 8 << 20

// How often a write that's waiting for its reader looks for a newer login.
const takeover_check_interval = 100ms

// What the server knows about one connection. None of it has to be saved, since the next login
// compares numbers again.
unique type Link {
  ticket: Ticket,
  online: Online,
  outbox: Outbox,
  // Every lower number that the server is missing has been asked for.
  next_unasked: NextNumber = 1,
}

pub fn talk(edit connection: Connection, tokens: config.Tokens) {
  // **A connection only acts for the owner of its token.** The prover doesn't follow calls all the
  // way down, so `log_in`, `trade`, `ask_for_missing` and `send` each claim their own part of this.
  claim before login.log_in(_, name, _) { is_signed_in(name) }
  claim before Ticket.session(ticket, _) { is_signed_in(ticket.wholesaler) }
  claim before login.record_heartbeat(_, ticket, _) { is_signed_in(ticket.wholesaler) }
  claim before login.release_unsent(_, ticket) { is_signed_in(ticket.wholesaler) }
  claim before incoming.receive_all(_, name, _) { is_signed_in(name) }
  claim before replay.frames(_, name, _, _, _) { is_signed_in(name) }

  // **Every write is one that a takeover cuts short.**
  claim never uses Connection.send except [Link.send]
  claim never uses Connection.send_while_reading except [Link.send]

  var link = log_in(edit connection, tokens)
  if connections.ending_of(() => link.trade(edit connection)) is some(ending) {
    link.send(edit connection, ending.line())
  }
}

spec fn is_signed_in(name: Str) -> Bool {
  any connections.authenticate(_, _, _) returned owner { owner == name }
}

fn log_in(edit connection: Connection, tokens: config.Tokens) -> Link {
  // These are steps toward `talk`'s claims on the token's owner.
  claim before Ticket.session(ticket, _) { is_signed_in(ticket.wholesaler) }
  claim if succeeds { is_signed_in(result.ticket.wholesaler) }

  connection.mark_idle()
  request = protocol.parse_login(connection.read_line(max_line_size)) else fail Ending.malformed
  name = connections.authenticate(connection, request.token, tokens)
  (ticket, session) = changes.save((state, _) => login.log_in(edit state, name, request.position))

  var link = Link { ticket, online: Online(ticket), outbox: Outbox(session.next_out) }
  sweeping.sweep(name)
  link.send(edit connection, "WELCOME {session.next_out} {session.arrivals.next()}\n")
  link.ask_for_missing(edit connection, session.arrivals, 1, request.position.next_out)
  link
}

fn Link.trade(edit self, edit connection: Connection) {
  // These are steps toward `talk`'s claims on the token's owner.
  claim before Ticket.session(ticket, _) { ticket.wholesaler == old @ticket.wholesaler }
  claim before login.record_heartbeat(_, ticket, _) { ticket.wholesaler == old @ticket.wholesaler }
  claim before login.release_unsent(_, ticket) { ticket.wholesaler == old @ticket.wholesaler }
  claim before incoming.receive_all(_, name, _) { name == old @ticket.wholesaler }
  claim before replay.frames(_, name, _, _, _) { name == old @ticket.wholesaler }

  loop {
    @send_page(edit connection)
    line = @next_line(edit connection) else continue
    @handle_request(edit connection, protocol.parse_request(line) else fail Ending.malformed)
  }
}

// ## Requests

// Waits for a line, but returns none as soon as there may be something to send.
fn Link.next_line(self, edit connection: Connection) -> List<u8>? {
  news = database.watch(state => {
    session = @ticket.session(state) catch _ { return true }
    session.next_out > @outbox.next_new
  })

  connection.mark_idle()
  connection.read_line_or(max_line_size, news.key, () => news.is_due() or @outbox.has_resends())
}

fn Link.handle_request(edit self, edit connection: Connection, request: Request) {
  // **A heartbeat isn't answered until it has been accepted.**
  claim before Link.send(_, _, _) {
    if request is :heartbeat(position) { Link.accept_heartbeat(theirs: position) returned _ }
  }

  match request {
    :frame(first) => {
      frames = read_batch(edit connection, first)
      @receive_batch(edit connection, frames)
    }
    :heartbeat(theirs) => {
      session = @accept_heartbeat(theirs)
      @send(edit connection, "HEARTBEAT {@outbox.next_new} {session.arrivals.next()}\n")
      @ask_for_missing(edit connection, session.arrivals, 1, theirs.next_out)
    }
    :resend(span) => @outbox.add_resend(span)
    :logout => {
      @finish_resends(edit connection)
      fail Ending.logout
    }
  }
}

// Returns the session as it is on disk.
fn Link.accept_heartbeat(self, theirs: Position) -> Session {
  // **A heartbeat is only accepted if it passes a comparison with its own session.**
  claim if succeeds { login.compare(theirs: theirs) returned _ }
  claim before login.compare(compared, _) {
    any Ticket.session(_, _) returned own { identical(compared, own) }
  }

  // **By then, its `out` is the first unused number.**
  claim if succeeds { result.first_unused() == theirs.next_out }

  // **Its receipt has been taken too,** unless a change failed.
  claim if succeeds and changes.save never failed { result.receipt >= theirs.next_in }

  session = @ticket.session(database.state())
  login.compare(session, theirs)
  has_new_out = theirs.next_out > session.first_unused()
  if not has_new_out and theirs.next_in <= session.receipt { return session }

  saved = changes.save((state, _) => {
    login.record_heartbeat(edit state, @ticket, theirs)
  }) catch error.Error(failure) {
    // Only a receipt may be dropped. The next heartbeat or login gives it again.
    if has_new_out or not is_out_of_room(failure) { fail failure }
    return session
  }

  sweeping.sweep(@ticket.wholesaler)
  saved
}

// To the journal, a limit on the size of its file is as good as a full disk.
fn is_out_of_room(failure: error.Error) -> Bool { failure.cause is :full | :too_large }

// ## Receiving messages and gaps

// Adds the frames that have already arrived behind the first, so that they share a write to disk.
fn read_batch(edit connection: Connection, first: Frame) -> List<Frame> {
  var frames: List<Frame> = [first]
  while frames.size < batch_size {
    size = connection.buffered().first_items(max_line_size).find('\n') else break
    line = connection.buffered()[..size]
    some(:frame(frame)) = protocol.parse_request(line.strip_suffix("\r") else line) else break
    frames.push(frame)
    connection.skip(size + 1)
  }

  frames
}

fn Link.receive_batch(edit self, edit connection: Connection, frames: [Frame]) {
  @save_and_ask(edit connection, frames) catch error.Error(failure) {
    if not changes.is_unreadable(failure) { fail failure }
    @retry_up_to_damaged_row(edit connection, frames)
  }
}

// None of the batch was saved, since one of its frames needs a row that can't be read. The lines
// before that one still count and get their replies, so each frame now has a change of its own.
fn Link.retry_up_to_damaged_row(edit self, edit connection: Connection, frames: [Frame]) {
  @finish_resends(edit connection)
  for frame in frames { @save_and_ask(edit connection, [frame]) }
}

// Saves the frames, and asks for any numbers that they show to be missing.
fn Link.save_and_ask(edit self, edit connection: Connection, frames: [Frame]) {
  arrivals = @save_frames(frames)
  @ask_for_missing(edit connection, arrivals, @next_unasked, arrivals.end)
}

// Saves the frames in one change, and returns all that has then arrived.
fn Link.save_frames(self, frames: [Frame]) -> Arrivals {
  // **A connection that's been replaced can't add to the session.**
  claim before incoming.receive_all(state, name, batch) {
    @ticket.is_current(state) and name == @ticket.wholesaler and batch == frames
  }

  // **The connection only goes on if all of its frames were accepted.**
  claim if succeeds { incoming.receive_all returned none }

  // The ending comes out as a result, since a failure would discard the good frames before it.
  (ending, session) = changes.save((state, _) => {
    @ticket.fail_if_replaced(state)
    refusal = incoming.receive_all(edit state, @ticket.wholesaler, frames)
    (refusal, state.session(@ticket.wholesaler))
  })

  if ending is some(reason) { fail reason }
  session.arrivals
}

// Asks for what hasn't arrived, of the numbers from `start` up to but not including `stop`.
fn Link.ask_for_missing(
  edit self,
  edit connection: Connection,
  arrivals: Arrivals,
  start: NextNumber,
  stop: NextNumber,
) {
  // This is a step toward `talk`'s claims on the token's owner, since `send` checks the ticket.
  claim before Ticket.session(ticket, _) { ticket.wholesaler == old @ticket.wholesaler }

  requests = arrivals.missing(start, stop).map(span => "RESEND {span.first} {span.last}\n")
  @send(edit connection, requests.join(""))
  @next_unasked = max(start, stop)
}

// ## Sending

fn Link.finish_resends(edit self, edit connection: Connection) {
  while @outbox.has_resends() { @send_page(edit connection) }
}

// Sends the outbox's next page, if it has one.
fn Link.send_page(edit self, edit connection: Connection) {
  // **A page that leaves the outbox is written to the connection,** whole and with its own mark.
  claim before replay.frames(_, _, span, mark, _) {
    any Outbox.next_page(_, _) returned taken { taken == some(Page { span, mark }) }
  }

  claim before replay.frames(journal, _, _, _, _) {
    any Ticket.session(_, state) returned _ { identical(journal, state.sent) }
  }

  claim before Link.send(_, _, text) {
    any replay.frames(_, _, _, _, _) returned made { text == lines_of(made) }
  }

  claim if succeeds and Outbox.next_page returned some(_) { Link.send.calls.size == 1 }

  // **It only has numbers that a later login may count,** even after a crash.
  claim before Outbox.next_page(_, stop) {
    any Link.sendable_session(_) returned saved { stop <= saved.max_in() }
  }

  page = @outbox.next_page(@sendable_session().next_out) else return
  now = Clock.now()
  frames = store.read_state(database.state(), state => {
    @ticket.fail_if_replaced(state)
    replay.frames(state.sent, @ticket.wholesaler, page.span, page.mark, now)
  })

  @send(edit connection, lines_of(frames))
}

// Returns the session as it is on disk, once that calls none of its messages unsent. This only
// takes a write if a `SEND` has raced the login.
fn Link.sendable_session(self) -> Session {
  claim if succeeds { result.first_unsent is none }

  session = @ticket.session(database.state())
  if session.first_unsent is none { return session }
  changes.save((state, _) => login.release_unsent(edit state, @ticket))
}

fn lines_of(frames: [Frame]) -> Text { frames.map(frame => frame.line()).join("") }

// Gives up if the wholesaler logs in again while this waits for it to read. Otherwise one
// wholesaler's stalled connections could take every slot.
fn Link.send(self, edit connection: Connection, lines: Str) {
  // This is a step toward `talk`'s claims on the token's owner, for the check for a takeover.
  claim before Ticket.session(ticket, _) { ticket.wholesaler == @ticket.wholesaler }

  // The lines are written once, as they were given.
  claim before Connection.send_while_reading(_, bytes, _) { bytes == lines.bytes }
  claim if succeeds { Connection.send_while_reading returned _ }
  claim Connection.send_while_reading.calls.size <= 1

  tasks.cancel_when(
    // With a plain send, two sides that both resend before they read would wait for each other.
    () => connection.send_while_reading(lines, max_unread_input),
    () => wait_for_takeover(@ticket),
  )
}

// It sleeps first, so that a connection that's been replaced can still be told so.
fn wait_for_takeover(ticket: Ticket) {
  while tasks.sleep(takeover_check_interval) is :woke {
    ticket.fail_if_replaced(database.state()) catch _ { return }
  }
}
