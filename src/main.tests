// Starting and stopping the server.
import server/scenarios { checkpoint, send_sigterm }
import ./scenes { log_in, send, token, with_server }

with scenarios

test "the server doesn't start if a wholesaler has the office's token, or a name with a space" {
  with_server(() => {
    send_sigterm()
    since = checkpoint()
    setting = each("OFFICE_TOKEN={token("ann")}", "WHOLESALERS=van dijk:{token("ann")}")
    scenarios.start([setting])
    expect since.exit_codes() == [2]
  })
}

test "a shutdown says goodbye, and doesn't wait for an idle client" {
  with_server(() => {
    _ = log_in("ann", 1, 1)
    since = checkpoint()
    send_sigterm()
    expect since.exit_codes() == [0]
    expect checkpoint().at - since.at < 1000
    expect send("ann", []) == ["BYE shutdown", "(closed)"]
  })
}
