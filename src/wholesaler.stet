// Handles a wholesaler's connection.
import server/config
import server/listener { Connection }
import server/rules
import ./connections { max_line_size }
import ./endings { Ending }
import ./login
import ./protocol
import ./state { database }

pub fn talk(edit connection: Connection, tokens: config.Tokens) {
  connection.mark_idle()
  request = protocol.parse_login(connection.read_line(max_line_size)) else fail Ending.malformed
  name = connections.authenticate(connection, request.token, tokens)
  session = database.change(rules.no_caller(), (state, _) => {
    login.log_in(edit state, name, request.position)
  })

  connection.send("WELCOME {session.next_out} {session.next_in}\n")

  connection.mark_idle()
  if connection.read_line(max_line_size) == "LOGOUT" { fail Ending.logout }
  fail Ending.malformed
}
