// A disk that fills up as a real one does, so the store still has the room that it set aside.
import server/scenarios { main_host, wait }
import ./scenes { ask, log_in, log_in_office, queued, send, send_orders, with_server }

with scenarios

// Bo orders until nothing more can be saved.
fn fill_disk() {
  wait(10s)  // The store sets its room aside in this time.
  main_host().edit_disk(disk => { disk.free_bytes = 20_000 })
  _ = log_in("bo", 1, 1)
  for number in 1..=1_000 {
    reply = send("bo", ["NEW {number} ORDER {"x".repeat(1_000)}", "HEARTBEAT {number + 1} 1"])
    if reply == ["BYE down", "(closed)"] { return }
    expect reply == ["HEARTBEAT 1 {number + 1}"]
  }

  panic("the disk didn't fill")
}

test "when the disk is full, the office can still take every order that was accepted" {
  with_server(() => {
    // That's more than one fetch shows, and the heartbeat tells Ann that she can forget them.
    _ = log_in("ann", 1, 1)
    send_orders("ann", 300)
    expect send("ann", ["HEARTBEAT 301 1"]) == ["HEARTBEAT 1 301"]
    fill_disk()

    log_in_office()
    fetch = each("FETCH 0", "FETCH 0 ann")
    for id in 1..=300 by 10 {
      expect ask(fetch)[1..11] == List.filled_by(10, i => "{id + i} ann {id + i} ORDER roses")
      expect send("office", ["ACK {id + 9}"]) == ["ACKED {id + 9}"]

      // A wholesaler that keeps reconnecting mustn't use up the room.
      expect log_in("ann", 301, 1) == ["BYE down", "(closed)"]
    }
  })
}

test "when the disk is full, receipts are answered, and leave the office its room" {
  with_server(() => {
    log_in_office()
    _ = log_in("ann", 1, 1)
    for number in 1..=30 {
      _ = send("ann", ["NEW {number} ORDER roses"])
      expect ask("SEND ann {number} DECLINE {number} no") == ["SENT {number}"]
    }

    _ = send("ann", [])
    fill_disk()

    _ = queued()
    for number in 1..=30 {
      expect send("ann", ["HEARTBEAT 31 {number + 1}"]) == ["HEARTBEAT 31 31"]
      expect ask("ACK {number}") == ["ACKED {number}"]
    }

    expect ask("OPEN ann 0")[0] == "ORDERS 30"
  })
}
