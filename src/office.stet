// Handles a connection from the office, which gets one reply to each command.
import server/config
import server/listener { Connection }
import server/rules
import ./connections { max_line_size }
import ./endings { Ending }
import ./messages { Message }
import ./outgoing { Refusal, SendKey }
import ./protocol
import ./state { database }

pub fn talk(edit connection: Connection, tokens: config.Tokens, wholesalers: [Text]) {
  connection.mark_idle()
  token =
    protocol.parse_office_login(connection.read_line(max_line_size)) else fail Ending.malformed
  _ = connections.authenticate(connection, token, tokens)
  connection.send("WELCOME\n")

  loop {
    connection.mark_idle()  // A shutdown doesn't wait for a connection that is between commands.
    command = protocol.parse_command(connection.read_line(max_line_size)) else fail Ending.malformed
    reply = match command {
      :send(wholesaler, key, message) => send(
        wholesalers, wholesaler, key, message,
      ) catch Refusal(refusal) {
        "REFUSED {refusal.word}\n"
      }
      :logout => fail Ending.logout
    }

    connection.send(reply)
  }
}

fn send(wholesalers: [Text], wholesaler: Text, key: SendKey, message: Message) -> Text {
  if not wholesalers.has(wholesaler) { fail Refusal.unknown_wholesaler }
  number = database.change(rules.no_caller(), (state, _) => {
    outgoing.post(edit state, wholesaler, key, message)
  })

  "SENT {number}\n"
}
