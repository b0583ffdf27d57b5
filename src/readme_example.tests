// Plays the example in README.md, so that it stays true.
import server/scenarios { connect_to }
import ./scenes { office_port, send, with_server }

with scenarios

const readme: [u8] = embed "../README.md"

test "the example in README.md runs as shown, from an empty journal" {
  page = readme.utf8_lossy()
  clients = ["office", "ann"]
  var unread: List<List<Text>> = [[], []], checked = 0
  with_server(() => {
    connect_to("office", office_port)
    for line in page.lines() {
      for at, client in clients {
        if line.strip_prefix("    {client}> ") is some(typed) {
          expect unread[at] == []
          unread[at] = send(client, [typed])
        } else if line.strip_prefix("    {client}< ") is some(shown) {
          if unread[at].is_empty() { unread[at] = send(client, []) }
          expect unread[at].remove(0) == shown
          checked += 1
        }
      }
    }
  })

  expect checked > 0 and unread == [[], []]
}
