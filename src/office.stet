// Handles a connection from the office, which gets one reply to each command.
import server/config
import server/listener { Connection }
import server/rules
import server/store
import ./connections { max_line_size }
import ./endings { Ending }
import ./office_queue
import ./orders
import ./outgoing { SendKey }
import ./presence { Presence }
import ./protocol { Command }
import ./refusals { Refusal }
import ./state { database }
import ./summary

pub fn talk(edit connection: Connection, tokens: config.Tokens, wholesalers: [Text]) {
  // **Nothing is fetched, acknowledged, posted or listed until the token has been accepted.**
  claim before office_queue.fetch(_) { connections.authenticate returned _ }
  claim before office_queue.acknowledge(_, _, _) { connections.authenticate returned _ }
  claim before outgoing.post(_, _, _, _) { connections.authenticate returned _ }
  claim before orders.list_open(_, _, _) { connections.authenticate returned _ }
  claim before summary.summarize(_, _) { connections.authenticate returned _ }

  // **The office can't acknowledge past an item that was fetched on this connection.**
  claim before office_queue.acknowledge(_, _, shown) { shown == 0 or was_fetched_last(shown) }

  connection.mark_idle()
  token =
    protocol.parse_office_login(connection.read_line(max_line_size)) else fail Ending.malformed
  _ = connections.authenticate(connection, token, tokens)
  connection.send("WELCOME\n")

  var last_shown = 0  // The id of the last item that this connection has fetched.
  loop {
    connection.mark_idle()  // A shutdown doesn't wait for a connection that is between commands.
    command = protocol.parse_command(connection.read_line(max_line_size)) else fail Ending.malformed
    reply = run(edit connection, command, wholesalers, edit last_shown) catch Refusal(refusal) {
      refusal.line()
    }

    connection.send(reply)
  }
}

// Whether this is the id of the last item of some fetch so far.
spec fn was_fetched_last(id: Int) -> Bool {
  any office_queue.fetch(_) returned items { items.last()?.id == some(id) }
}

fn run(
  edit connection: Connection,
  command: Command,
  wholesalers: [Text],
  edit last_shown: Int,
) -> Text {
  // **Just what the office asked for is acknowledged, posted or listed.**
  claim before office_queue.acknowledge(_, id, shown) {
    command == :acknowledge(id) and shown == old last_shown
  }

  claim before outgoing.post(_, name, key, message) { command == :send(name, key, message) }
  claim before orders.list_open(_, name, after) {
    command is :open(asked, cursor) and name == asked and after == cursor
  }

  claim last_shown == old last_shown or was_fetched_last(last_shown)

  match command {
    :send(wholesaler, key, message) => {
      if not wholesalers.has(wholesaler) { fail Refusal.unknown_wholesaler }
      number = database.change(rules.no_caller(), (state, _) => {
        outgoing.post(edit state, wholesaler, key, message)
      })

      "SENT {number}\n"
    }
    :fetch(wait) => {
      wait_for_items(edit connection, 1s * wait)
      items = store.read_state(database.state(), state => office_queue.fetch(state))
      if items.last() is some(last) { last_shown = last.id }
      "ITEMS {items.size}\n{items.map(item => item.line()).join("")}"
    }
    :acknowledge(id) => {
      database.change(rules.no_caller(), (state, tx) => {
        tx.allow_when_full()  // Or a full disk would hide every item past the first page.
        office_queue.acknowledge(edit state, id, last_shown)
      })

      "ACKED {id}\n"
    }
    :open(wholesaler, after) => {
      if not wholesalers.has(wholesaler) { fail Refusal.unknown_wholesaler }
      open = store.read_state(database.state(), state => orders.list_open(state, wholesaler, after))
      "ORDERS {open.size}\n{open.map(order => order.line()).join("")}"
    }
    :sessions => {
      summaries = store.read_state(database.state(), state => {
        wholesalers.map(name => summary.summarize(state, name))
      })

      lines = summaries.map(it => it.line(Presence.is_online(it.wholesaler)))
      "SESSIONS {lines.size}\n{lines.join("")}"
    }
    :logout => fail Ending.logout
  }
}

// The office's next command ends the wait, and so does a shutdown.
fn wait_for_items(edit connection: Connection, timeout: Duration) {
  news = database.watch(state => office_queue.has_items(state))
  connection.mark_idle()
  _ = connection.wait_for_input_or(news.key, timeout, () => news.is_due())
}
