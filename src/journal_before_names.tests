// A journal that was written by the last build whose `FETCH` took no name. The room that the store
// sets aside is left out.
//
// Four items were queued, of which the third is Bo's, and the first was acknowledged. Bo's order 3
// is held.
import server/scenarios { start }
import ./scenes {
  ask, log_in, log_in_office, restart_after, send, start_with_wholesalers, with_server,
}

with scenarios

const journal = embed "../test/journal_before_names/"

fn expect_old_items() {
  log_in_office()
  items = ["2 ann 2 ORDER 60 lilies", "3 bo 1 ORDER 5 palms", "4 ann 3 DECLINE 7 no room"]
  expect ask("FETCH 0") == ["ITEMS 3", items[0], items[1], items[2]]
  expect ask("FETCH 0 ann") == ["ITEMS 2", items[0], items[2]]
  expect ask("FETCH 0 bo") == ["ITEMS 1", items[1]]
}

test "an old journal's waiting items can be fetched and acknowledged by name" {
  with_server(journal, () => {
    expect_old_items()
    _ = log_in("bo", 4, 1)
    _ = send("bo", ["GAP 2 2"])

    log_in_office()
    expect ask("FETCH 0 bo") == ["ITEMS 2", "3 bo 1 ORDER 5 palms", "5 bo 3 ORDER 9 ferns"]
    expect ask("ACK 5") == ["ACKED 5"]
    expect ask("FETCH 0") == ["ITEMS 2", "2 ann 2 ORDER 60 lilies", "4 ann 3 DECLINE 7 no room"]
  })
}

test "the items of a wholesaler that has no token at the first start are found too" {
  with_server(journal, autostart: false, () => {
    start_with_wholesalers(["bo"])
    log_in_office()
    expect ask("FETCH 0 ann") == ["REFUSED unknown-wholesaler"]
    start_with_wholesalers(["ann", "bo"])
    expect_old_items()
  })
}

test "whatever fails in the first start on an old queue, a later one finishes the job" {
  with_server(journal, autostart: false, () => {
    simulate(() => start([]))
    restart_after(:power_loss)
    expect_old_items()
  })
}
