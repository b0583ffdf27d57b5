import tasks
import server/scenarios { power_loss, set_disk_fault, start }
import ./scenes { log_in, log_in_office, with_server }

with scenarios

fn ask(command: Str) -> List<Text> { scenes.send("office", [command]) }

test "each wholesaler's messages are numbered from 1, through a power failure" {
  with_server(() => {
    log_in_office()
    expect ask("SEND ann a ORDER buckets") == ["SENT 1"]
    expect ask("SEND bo a ORDER trolleys") == ["SENT 1"]
    expect ask("SEND eve a ORDER trolleys") == ["REFUSED unknown-wholesaler"]

    power_loss()
    start([])
    log_in_office()
    expect ask("SEND ann b ORDER buckets") == ["SENT 2"]
    expect log_in("ann", 1, 1) == ["WELCOME 3 1"]
  })
}

test "a message that's sent again under its key keeps its number" {
  with_server(() => {
    log_in_office()
    for _ in 0..2 { expect ask("SEND ann a ORDER buckets") == ["SENT 1"] }
    expect ask("SEND ann a ORDER trolleys") == ["REFUSED key-reused"]
    expect ask("SEND ann b ORDER trolleys") == ["SENT 2"]
  })
}

test "a message that can't be journaled gets no number" {
  with_server(() => {
    log_in_office()
    set_disk_fault(:full)
    expect ask("SEND ann a ORDER buckets") == ["BYE down", "(closed)"]

    set_disk_fault(:ok)
    log_in_office()
    expect ask("SEND ann b ORDER trolleys") == ["SENT 1"]
  })
}

test "desks that send at once get different numbers, unless they use the same key" {
  with_server(() => {
    for desk in 0..3 { log_in_office("desk-{desk}") }
    replies = simulate(only: [], () => {
      tasks.map_index(3, desk => scenes.send("desk-{desk}", ["SEND ann {desk % 2} ORDER x"])[0])
    })

    expect replies[..2].sorted() == ["SENT 1", "SENT 2"] and replies[2] == replies[0]
  })
}
