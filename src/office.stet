// Handles a connection from the office, which gets one reply to each command.
import server/config
import server/listener { Connection }
import server/store
import ./changes
import ./connections { max_line_size }
import ./endings { Ending }
import ./messages { Message }
import ./office_queue { Item, Scope, Shown }
import ./orders
import ./outgoing { SendKey }
import ./presence { Presence }
import ./protocol { Command }
import ./refusals { Refusal }
import ./state { database }
import ./summary

pub fn talk(edit connection: Connection, tokens: config.Tokens, wholesalers: [Text]) {
  // **Nothing is fetched, acknowledged, posted or listed until the token has been accepted.**
  claim before office_queue.fetch(_, _) { connections.authenticate returned _ }
  claim before office_queue.acknowledge(_, _, _) { connections.authenticate returned _ }
  claim before outgoing.post(_, _, _, _, _) { connections.authenticate returned _ }
  claim before orders.list_open(_, _, _) { connections.authenticate returned _ }
  claim before summary.summarize(_, _) { connections.authenticate returned _ }

  // **An acknowledgment is judged by the latest fetch on its own connection.**
  claim before run(_, _, _, seen) { is_latest(seen) }
  claim never uses office_queue.acknowledge except [run]

  connection.mark_idle()
  token =
    protocol.parse_office_login(connection.read_line(max_line_size)) else fail Ending.malformed
  _ = connections.authenticate(connection, token, tokens)
  connection.send("WELCOME\n")

  var shown = Shown {}
  loop {
    connection.mark_idle()  // A shutdown doesn't wait for a connection that is between commands.
    command = protocol.parse_command(connection.read_line(max_line_size)) else fail Ending.malformed
    reply = run(edit connection, command, wholesalers, edit shown) catch Refusal(refusal) {
      refusal.line()
    }

    connection.send(reply)
  }
}

spec fn is_latest(shown: Shown) -> Bool {
  (wait_for_items never called and shown.ids.is_empty())
    or (last wait_for_items(_, scope, _) returned items
      and shown.scope == scope
      and shown.ids == items.map(item => item.id))
}

fn run(
  edit connection: Connection,
  command: Command,
  wholesalers: [Text],
  edit shown: Shown,
) -> Text {
  // **Just what the office asked for is fetched, acknowledged, posted or listed.**
  claim before office_queue.fetch(_, scope) { command is :fetch(_, asked) and scope == asked }
  claim before office_queue.acknowledge(_, id, seen) {
    command == :acknowledge(id) and identical(seen, old shown)
  }

  claim before outgoing.post(_, name, key, message, _) { command == :send(name, key, message) }
  claim before orders.list_open(_, name, after) {
    command is :open(asked, cursor) and name == asked and after == cursor
  }

  if command.wholesaler() is some(name) and not wholesalers.has(name) {
    fail Refusal.unknown_wholesaler
  }

  match command {
    :send(wholesaler, key, message) => run_send(wholesaler, key, message)
    :fetch(wait, scope) => run_fetch(edit connection, scope, 1s * wait, edit shown)
    :acknowledge(id) => run_acknowledge(id, shown)
    :open(wholesaler, after) => run_open(wholesaler, after)
    :sessions => run_sessions(wholesalers)
    :logout => fail Ending.logout
  }
}

// ## The commands
// Each returns its reply.

fn run_send(wholesaler: Text, key: SendKey, message: Message) -> Text {
  is_online = Presence.is_online(wholesaler)
  number =
    changes.save((state, _) => outgoing.post(edit state, wholesaler, key, message, is_online))
  "SENT {number}\n"
}

fn run_fetch(
  edit connection: Connection,
  scope: Scope,
  timeout: Duration,
  edit shown: Shown,
) -> Text {
  items = wait_for_items(edit connection, scope, timeout)
  shown = Shown(scope, items)
  counted_reply("ITEMS", items.map(item => item.line()))
}

// The office's next command ends the wait, and so does a shutdown.
fn wait_for_items(edit connection: Connection, scope: Scope, timeout: Duration) -> List<Item> {
  claim if succeeds {
    any office_queue.fetch(_, asked) returned found { asked == scope and found == result }
  }

  deadline = Clock.monotonic() + timeout
  var may_wait = true
  loop {
    (items, last_id) = store.read_state(database.state(), state => {
      (office_queue.fetch(state, scope), state.queue.size())
    })

    if not items.is_empty() or not may_wait or Clock.monotonic() >= deadline { return items }

    // A watch can fall due with nothing to fetch, and then the wait goes on.
    news = database.watch(state => office_queue.has_items_after(state, scope, last_id))
    connection.mark_idle()
    time_left = deadline - Clock.monotonic()
    may_wait =
      connection.wait_for_input_or(news.key, time_left, () => news.is_due()) is :condition_met
  }
}

fn run_acknowledge(id: Size, shown: Shown) -> Text {
  changes.save((state, tx) => {
    tx.allow_when_full()  // Or a full disk would hide every item past the first page.
    office_queue.acknowledge(edit state, id, shown)
  })

  "ACKED {id}\n"
}

fn run_open(wholesaler: Text, after: Int) -> Text {
  open = store.read_state(database.state(), state => orders.list_open(state, wholesaler, after))
  counted_reply("ORDERS", open.map(order => order.line()))
}

fn run_sessions(wholesalers: [Text]) -> Text {
  summaries = store.read_state(database.state(), state => {
    wholesalers.map(name => summary.summarize(state, name))
  })

  counted_reply("SESSIONS", summaries.map(it => it.line(Presence.is_online(it.wholesaler))))
}

fn counted_reply(heading: Str, lines: [Text]) -> Text { "{heading} {lines.size}\n{lines.join("")}" }
