// Handles a wholesaler's connection. It takes turns at sending and receiving, so that a long resend
// in one direction doesn't hold up the other.
import server/config
import server/listener { Connection }
import server/rules
import server/store
import ./arrivals { Arrivals }
import ./connections { max_line_size }
import ./endings { Ending }
import ./incoming
import ./login { Ticket }
import ./messages { Frame, Mark, NextNumber, Span }
import ./protocol { Request }
import ./replay
import ./state { database }

const page_size = 256   // How many numbers are sent in one turn.
const batch_size = 256  // How many frames are received in one turn.
const max_waiting_resends = 10_000

// How much a wholesaler can write while it isn't reading what it's sent.
const max_unread_input = 8 << 20

// What the server knows about one connection. None of it has to be saved, since the next login
// compares numbers again.
type Link {
  ticket: Ticket,
  // The wholesaler has been told of all lower numbers, so those can only be sent as repeats.
  next_new: NextNumber,
  resends: Deque<Span> = Deque(),
  // Every lower number that the server is missing has been asked for.
  next_unasked: NextNumber = 1,
}

pub fn talk(edit connection: Connection, tokens: config.Tokens) {
  var link = log_in(edit connection, tokens)
  loop {
    // Resends go first, or the wholesaler would have to hold the new messages until they were done.
    if link.resends.is_empty() {
      link.send_new(edit connection)
    } else {
      link.resend(edit connection)
    }

    line = link.next_line(edit connection) else continue
    link.handle(edit connection, protocol.parse_request(line) else fail Ending.malformed)
  }
}

fn log_in(edit connection: Connection, tokens: config.Tokens) -> Link {
  connection.mark_idle()
  request = protocol.parse_login(connection.read_line(max_line_size)) else fail Ending.malformed
  name = connections.authenticate(connection, request.token, tokens)
  (ticket, session) = database.change(rules.no_caller(), (state, _) => {
    login.log_in(edit state, name, request.position)
  })

  send(edit connection, "WELCOME {session.next_out} {session.arrivals.next()}\n")
  var link = Link { ticket, next_new: session.next_out }
  link.ask_for_missing(edit connection, session.arrivals, 1, request.position.next_out)
  link
}

// ## Receiving

// Waits for a line, but returns none as soon as there may be something to send.
fn Link.next_line(self, edit connection: Connection) -> List<u8>? {
  news = database.watch(state => {
    session = @ticket.session(state) catch _ { return true }
    session.next_out > @next_new
  })

  connection.mark_idle()
  connection.read_line_or(max_line_size, news.key, () => news.is_due() or not @resends.is_empty())
}

fn Link.handle(edit self, edit connection: Connection, request: Request) {
  match request {
    :frame(frame) => {
      arrivals = @receive(read_batch(edit connection, frame))
      @ask_for_missing(edit connection, arrivals, @next_unasked, arrivals.end)
    }
    :heartbeat(theirs) => {
      session = @ticket.session(database.state())
      login.compare(session, theirs)
      send(edit connection, "HEARTBEAT {@next_new} {session.arrivals.next()}\n")
      @ask_for_missing(edit connection, session.arrivals, 1, theirs.next_out)
    }
    :resend(span) => @add_resend(span)
    :logout => {
      while not @resends.is_empty() { @resend(edit connection) }
      fail Ending.logout
    }
  }
}

// Adds the frames that have already arrived behind the first, so that they share a write to disk.
fn read_batch(edit connection: Connection, first: Frame) -> List<Frame> {
  var frames: List<Frame> = [first]
  while frames.size < batch_size {
    size = connection.buffered().first_items(max_line_size).find('\n') else break
    line = connection.buffered()[..size]
    some(:frame(frame)) = protocol.parse_request(line.strip_suffix("\r") else line) else break
    frames.push(frame)
    connection.skip(size + 1)
  }

  frames
}

fn Link.receive(self, frames: [Frame]) -> Arrivals {
  // The ending comes out as a result, since a failure would discard the good frames before it.
  (ending, session) = database.change(rules.no_caller(), (state, _) => {
    _ = @ticket.session(state)
    refusal = incoming.receive_all(edit state, @ticket.wholesaler, frames)
    (refusal, state.session(@ticket.wholesaler))
  })

  if ending is some(reason) { fail reason }
  session.arrivals
}

// Asks for what hasn't arrived, of the numbers from `start` up to but not including `stop`.
fn Link.ask_for_missing(
  edit self,
  edit connection: Connection,
  arrivals: Arrivals,
  start: NextNumber,
  stop: NextNumber,
) {
  requests = arrivals.missing(start, stop).map(span => "RESEND {span.first} {span.last}\n")
  send(edit connection, requests.join(""))
  @next_unasked = max(start, stop)
}

// ## Sending

// Sends a page of what the office has posted since the login, if there's any left.
fn Link.send_new(edit self, edit connection: Connection) {
  next_out = @ticket.session(database.state()).next_out
  if @next_new == next_out { return }
  @next_new = @send_page(edit connection, Span { first: @next_new, last: next_out - 1 }, :new)
}

// A number that's journaled but not yet sent is refused too. It would go out as new after its
// repeat, and the wholesaler would have to end the session.
fn Link.add_resend(edit self, span: Span) {
  if span.last >= @next_new { fail Ending.too_high(@next_new) }
  if @resends.size >= max_waiting_resends { fail Ending.busy }
  @resends.push_back(span)
}

// Sends a page of the oldest resend that's waiting.
fn Link.resend(edit self, edit connection: Connection) {
  span = @resends.pop_front() else return
  next = @send_page(edit connection, span, :repeat)
  if next <= span.last { @resends.push_front(Span { first: next, last: span.last }) }
}

// Sends the start of the span, and returns the first number that it didn't reach.
fn Link.send_page(self, edit connection: Connection, span: Span, mark: Mark) -> NextNumber {
  page = Span { first: span.first, last: min(span.last, span.first + page_size - 1) }
  now = Clock.now()
  frames = store.read_state(database.state(), state => {
    _ = @ticket.session(state)
    replay.frames(state.sent, @ticket.wholesaler, page, mark, now)
  })

  send(edit connection, frames.map(frame => frame.line()).join(""))
  page.last + 1
}

// With a plain send, two sides that both resend before they read would wait for each other.
fn send(edit connection: Connection, lines: Str) {
  connection.send_while_reading(lines, max_unread_input)
}
