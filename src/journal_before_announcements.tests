// A journal that was written by a build that neither saved announcements nor limited jumps. Its one
// message is Ann's `NEW 20270108 ORDER 60 lilies`. The room that the store sets aside is left out.
import server/scenarios
import ./scenes { log_in, log_in_office, send, with_server }

with scenarios

const journal = embed "../test/journal_before_announcements/"

test "an old journal opens, and its session keeps the numbers that have arrived" {
  with_server(journal, () => {
    expect log_in("ann", 20270108, 1) == ["BYE too-low 20270109", "(closed)"]
    expect log_in("ann", 20270109, 1) == ["WELCOME 1 1", "RESEND 1 20270107"]
    expect send("ann", ["GAP 1 20270107", "HEARTBEAT 20270109 1"]) == ["HEARTBEAT 1 20270109"]
    log_in_office()
    expect send("office", ["FETCH 0"]) == ["ITEMS 1", "1 ann 20270108 ORDER 60 lilies"]
  })
}
