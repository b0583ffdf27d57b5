// Tries the built server with a bit flipped in a table file that it wrote itself.
import io
import tasks
import ./harness { Traded, log_in, log_in_office, timed, with_server }

fn main() {
  timed("a damaged order", () => damage_one_order("damaged"))
  timed("damage in a sweep", () => damage_closed_orders("swept"))
}

const roses_count = 20_000  // This many orders are enough for the store to write a table file.

fn roses(number: Int) -> Text { "ORDER {"roses-{number.zero_pad(6)}-".pad_end(1_000, 'x')}" }

// Ann sends `roses_count` orders to an empty journal. Returns the table file's path.
fn fill_table_file(folder: Path) -> Path {
  var ann = log_in("ann")
  orders = List.filled_by(roses_count, i => "NEW {i + 1} {roses(i + 1)}")
  ann.send(orders + ["HEARTBEAT {roses_count + 1} 1"])
  ann.expect_line("HEARTBEAT 1 {roses_count + 1}")
  for _ in 0..20 {
    name = io.list_names("{folder}/store").first_where(it => it.ends_with(".table"))
    _ = tasks.sleep(3s)  // The store finishes the file in this time.
    if name is some(found) { return "{folder}/store/{found}" }
  }

  panic("the store wrote no table file")
}

fn flip_bit(file: Path, find: fn([u8]) -> Int?) {
  var bytes = io.read(file)
  at = find(bytes) else panic("the table file lacks that text")
  bytes[at] ^= 1
  io.save(file, bytes)
}

// The damage is in the rows that Ann's receipt would sweep away.
fn damage_closed_orders(folder: Path) {
  confirmed = 12_000
  file = with_server(folder, () => {
    table_file = fill_table_file(folder)
    var ann = log_in("ann", Traded { from_wholesaler: roses_count }), office = log_in_office()
    for order in 1..=confirmed {
      office.send(["SEND ann {order} CONFIRM {order} yes"])
      office.expect_line("SENT {order}")
      ann.expect_line("NEW {order} CONFIRM {order} yes")
      if order % 1_000 == 0 { ann.send(["GAP 1 1"]) }  // Or a slow disk would get her dropped.
    }

    table_file
  })

  flip_bit(file, bytes => bytes.size * 72 / 100)
  traded = Traded { from_wholesaler: roses_count, from_office: confirmed }
  for _ in 0..2 {
    with_server(folder, () => {
      for next_in in [confirmed + 1, 1] { _ = log_in("ann", traded, next_in) }

      var office = log_in_office()
      office.send(["OPEN ann {confirmed}", "OPEN ann 0"])
      office.expect_line("ORDERS 256")
      for order in confirmed + 1..=confirmed + 256 {
        office.expect_line("{order} unanswered {roses(order)}")
      }

      office.expect_line("BYE down")
      _ = log_in("w0")
    })
  }
}

fn damage_one_order(folder: Path) {
  file = with_server(folder, () => fill_table_file(folder))
  sound = io.read(file)
  flip_bit(file, bytes => bytes.find_bytes("roses-005000-"))
  with_server(folder, () => {
    var office = log_in_office()
    office.send(["SEND w0 k2 ORDER buckets", "SEND ann k1 CONFIRM 5000 yes"])
    for line in ["SENT 1", "BYE down"] { office.expect_line(line) }
    var ann = log_in("ann", Traded { from_wholesaler: roses_count })
    ann.send(["REPEAT 5000 {roses(5_000)}"])
    ann.expect_line("BYE down")
    office = log_in_office()
    office.send(["OPEN ann 4999"])
    office.expect_line("BYE down")
  })

  io.save(file, sound)
  with_server(folder, () => {
    var office = log_in_office()
    office.send(["SEND ann k1 CONFIRM 5000 yes"])
    office.expect_line("SENT 1")
    for at, item in office.take_items(roses_count) {
      if item != "{at + 1} ann {at + 1} {roses(at + 1)}" { panic("item {at + 1} is wrong") }
    }
  })
}
