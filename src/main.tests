// Starting and stopping the server.
import server/scenarios { checkpoint, send_sigterm, start, start_command }
import ./scenes { ask, log_in, log_in_office, send, token, with_server }

with scenarios

test "the server doesn't start if a wholesaler has the office's token, or a name with a space" {
  with_server(() => {
    send_sigterm()
    since = checkpoint()
    setting = each("OFFICE_TOKEN={token("ann")}", "WHOLESALERS=van dijk:{token("ann")}")
    scenarios.start([setting])
    expect since.exit_codes() == [2]
  })
}

test "a shutdown says goodbye, and doesn't wait for an idle client" {
  with_server(() => {
    _ = log_in("ann", 1, 1)
    since = checkpoint()
    send_sigterm()
    expect since.exit_codes() == [0]
    expect checkpoint().at - since.at < 1000
    expect send("ann", []) == ["BYE shutdown", "(closed)"]
  })
}

test "a shutdown doesn't wait out a fetch, which gets just the goodbye" {
  with_server(() => {
    log_in_office()
    expect ask("FETCH 60") == []
    since = checkpoint()
    send_sigterm()
    expect since.exit_codes() == [0]
    expect checkpoint().at - since.at < 1000
    expect send("office", []) == ["BYE shutdown", "(closed)"]
  })
}

test "a second server can't share the journal, and with DATA_THERE a start has to find it" {
  with_server(autostart: false, () => {
    start(["DATA=data"])
    second = start_command("--listen 127.0.0.1:7002 --office 127.0.0.1:7003")
    expect second.wait_for_exit(60s) == 3
    log_in_office()
    expect ask("SEND ann k ORDER buckets") == ["SENT 1"]
    send_sigterm()

    since = checkpoint()
    start(["DATA_THERE=1", "DATA=missing"])
    expect since.exit_codes() == [2]

    start(["DATA_THERE=1", "DATA=data"])
    expect log_in("ann", 1, 1) == ["WELCOME 2 1"]
  })
}
