// Journals whose table file is damaged or can't be read, wherever that is.
import net
import sim
import server/rules
import server/saved_state
import server/saved_state_disk
import server/scenarios { checkpoint, connect_to, main_host, send_sigterm, start }
import ./scenes {
  ask, log_in, log_in_office, login_line, office_port, send, send_all, token, wholesalers_port,
  with_server,
}
import ./state { database }

with scenarios

type Files = Map<Text, List<u8>>

const down: List<Text> = ["BYE down", "(closed)"]

// Moves every row of a stopped server's journal into one table file, which otherwise takes
// megabytes of trade. Returns the journal, without the room that the store sets aside.
fn compacted(is_upgraded: Bool) -> Files {
  main_host().run_function(() => compact(is_upgraded) catch _ { panic("the store failed") })
  var files = main_host().edit_disk(disk => copy disk.files)
  files.retain((path, _) => path.starts_with("data/") and not path.ends_with("room"))
  files
}

fn compact(is_upgraded: Bool) {
  with saved_state.Store = saved_state_disk.open_in(database, "data") {
    if not is_upgraded {
      database.change(rules.no_caller(), (state, tx) => {
        tx.skip_proof()
        state.follows_orders = false
        state.queue_by_name.remove(("ann", state.queue.size()))
      })
    }

    database.erase_removed_data()
    saved_state_disk.close_engine()
  }
}

fn table_path(files: Files) -> Text {
  files.keys().first_where(path => path.ends_with(".table")) else panic("there's no table file")
}

fn table_bytes(files: Files) -> List<u8> {
  files.get(table_path(files)) else panic("there's no table file")
}

fn flipped(files: Files, at: Int) -> Files {
  var damaged = copy files, bytes = table_bytes(files)
  bytes[at] ^= 1
  damaged[table_path(files)] = bytes
  damaged
}

// The server isn't started yet.
fn with_journal(files: Files, scene: fn()) {
  sim.allow_panics(1_000)  // That's how the store stops a task at a row that it can't read.
  pairs = files.entry_list()
  with_server(pairs.map(it => (it.key.trim_prefix("data/"), it.value[..])), autostart: false, scene)
}

// Long rows give each table parts of the file to itself.
fn long(number: Int) -> Text { number.zero_pad(64) }

// Bo has sent 400 orders. Ann has sent orders 1 to 200, and 202 is held. Her first 199 are
// confirmed.
fn traded(is_upgraded: Bool = true) -> Files {
  var files = Files()
  with_server(() => {
    for (name, count) in [("bo", 400), ("ann", 200)] {
      _ = log_in(name, 1, 1)
      _ = send_all(name, List.filled_by(count, i => "NEW {i + 1} ORDER {long(i + 1)}"))
    }

    _ = send("ann", ["NEW 202 ORDER lilies"])
    log_in_office()
    for order in 1..=199 {
      expect ask("SEND ann {long(order)} CONFIRM {order} {long(order)}") == ["SENT {order}"]
    }

    _ = send("ann", [])
    send_sigterm()
    files = compacted(is_upgraded)
  })

  files
}

// What's written to one connection, all at once. The opening needs nothing from the table file.
data Call { port: net.Port, opening: List<Text>, replies: List<Text>, lines: List<Text> }

fn from_office(line: Text) -> Call {
  Call {
    port: office_port,
    opening: ["LOGIN {token("office")}", "ACK 0"],
    replies: ["WELCOME", "REFUSED not-fetched"],
    lines: [line],
  }
}

fn from_ann(receipt: Int, lines: List<Text>) -> Call {
  Call {
    port: wholesalers_port,
    opening: [login_line("ann", 203, receipt), "HEARTBEAT 203 {receipt + 30}"],
    replies: ["WELCOME 200 201", "RESEND 201 201", "HEARTBEAT 200 201", "RESEND 201 201"],
    lines,
  }
}

// No call's answer depends on whether an earlier one's lines were done.
fn calls() -> List<Call> {
  [
    from_office("SESSIONS"),
    from_office("OPEN ann 0"),
    from_office("FETCH 0"),
    from_office("FETCH 0 ann"),
    from_office("FETCH 1 bo"),
    from_office("SEND ann {long(100)} CONFIRM 100 {long(100)}"),
    from_office("SEND ann other DECLINE 100 no"),
    from_ann(30, ["RESEND 1 199"]),
    from_ann(90, ["REPEAT 100 ORDER {long(100)}"]),
    from_ann(150, ["REPEAT 201 ORDER roses", "HEARTBEAT 203 1"]),
    from_office("SEND ann k200 CONFIRM 200 yes"),
  ]
}

fn Call.make(self) -> List<Text> {
  connect_to("caller", @port)
  send_all("caller", @opening + @lines + ["LOGOUT"])
}

fn sound_answers(files: Files) -> List<List<Text>> {
  var answers = List<List<Text>>()
  with_journal(files, () => {
    start([])
    answers = calls().map(call => call.make())
  })

  expect answers.all(answer => answer.has("BYE logout"))
  answers
}

// Returns the places of the calls that got `BYE down`.
fn expect_right_or_down(answers: [List<Text>]) -> List<Int> {
  var failed = List<Int>()
  for at, call in calls() {
    since = checkpoint()
    answer = call.make()
    if answer == answers[at] { continue }
    expect answer == call.replies + down
    expect since.was_logged("can't use the journal: saved rows can't be read")
    failed.push(at)
  }

  failed
}

fn can_open_store() -> Bool {
  main_host().run_function(() => {
    {
      with saved_state.Store = saved_state_disk.open_in(database, "data") {
        saved_state_disk.close_engine()
      }
    } catch _ {
      return false
    }

    true
  })
}

// Returns false if the server exited at once, as it does when it needs a damaged row to start.
fn try_to_start() -> Bool {
  since = checkpoint()
  start([])
  if scenarios.program_is_running() { return true }
  expect since.exit_codes() == [4] and since.was_logged("damaged")
  false
}

test "wherever a bit is flipped, a line gets its right answer or BYE down, and no start panics" {
  set_time_limit(120s)
  files = traded()
  answers = sound_answers(files)
  var failed = Set<Int>()
  for at in 0..table_bytes(files).size by 500 {
    with_journal(flipped(files, at), () => {
      if not try_to_start() {
        expect not can_open_store()
        return
      }

      failed.extend(expect_right_or_down(answers))
      send_sigterm()
      expect try_to_start()
    })
  }

  // Each call has met damage, apart from the last two, whose rows the store reads as it opens.
  for at in 0..calls().size - 2 { expect failed.has(at) }
}

test "if the table file can't be read at all, a line gets its right answer or BYE down" {
  files = traded()
  answers = sound_answers(files)
  with_journal(files, () => {
    start([])
    main_host().edit_disk(disk => { disk.files[table_path(files)] = [] })
    expect not expect_right_or_down(answers).is_empty()
  })
}

test "an upgrade that meets a damaged row exits with code 4, and doesn't panic" {
  files = traded(is_upgraded: false)
  for at in 0..table_bytes(files).size by 1_000 {
    with_journal(flipped(files, at), () => { _ = try_to_start() })
  }
}

test "the lines before a damaged repeat count and are answered, and those after it don't count" {
  var files = Files(), repeats = List<Text>()
  with_server(() => {
    _ = log_in("ann", 1, 1)
    details = List.filled_by(300, i => if i + 1 == 150 { "marigolds" } else { long(i + 1) })
    _ = send_all("ann", List.filled_by(300, i => "NEW {i + 1} ORDER {details[i]}"))
    send_sigterm()
    files = compacted(is_upgraded: true)
  })

  at = table_bytes(files).find_bytes("marigolds") else panic("the order isn't in the table file")
  with_journal(flipped(files, at), () => {
    start([])
    log_in_office()
    for number in 1..=300 {
      expect ask("SEND ann {number} ORDER buckets") == ["SENT {number}"]
      repeats.push("REPEAT {number} ORDER buckets")
    }

    // Messages that come together share a change, and a long resend takes turns with later lines.
    (earlier, replies, counts): (List<Text>, List<Text>, Str) = each(
      (["NEW 301 ORDER roses", "NEW 303 ORDER ferns"], ["RESEND 302 302"], "301 0 1 1"),
      (["RESEND 1 300"], copy repeats, "300 0 0 0"),
    )
    expect log_in("ann", 301, 1) == ["WELCOME 301 301"]
    expect send_all("ann", earlier + ["REPEAT 150 ORDER marigolds", "NEW 302 ORDER lilies"])
      == replies + down
    expect ask("SESSIONS")[1] == "ann offline {counts}"
  })
}
