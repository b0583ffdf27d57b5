// Any run of orders, fetches and acknowledgments at two desks, against a model that remembers each
// desk's latest page. The model calls none of the server's code.
import server/scenarios
import ./scenes { log_in, log_in_office, restart_after, send, send_orders, with_server }

with scenarios

type Who = ann | bo
type Desk = front | back

// An acknowledgment names an id near the last one that its desk was shown.
type Slip = Int where -3 <= it <= 2

type Step =
  | orders(Who, are_many: Bool)
  | fetch(Desk, Who?)
  | acknowledge(Desk, Slip)
  | take_page(Desk, Who?)
  | glance_and_take(Desk, glanced: Who?, taken: Who?)
  | reconnect(Desk)
  | reconnect_and_repeat(Desk)
  | power_fails

type Steps = List<Step> where it.size <= 25

data Queued { id: Int, who: Who, number: Int, is_taken: Bool = false }

data Model {
  items: List<Queued> = [],
  pages: List<List<Int>> = [[], []],
  last_shown: [Int; 2] = [0, 0],
}

fn Model.order(edit self, who: Who, count: Size) {
  first = @items.count(item => item.who == who) + 1
  for number in first..first + count { @items.push(Queued { id: @items.size + 1, who, number }) }
  _ = log_in(who.name, first, 1)
  send_orders(who.name, count, first)
}

// Returns the ids that were shown.
fn Model.expect_page(self, connection: Str, who: Who?) -> List<Int> {
  waiting = @items.filter(item => not item.is_taken and (who is none or who == some(item.who)))
  page = waiting.first_items(256)
  command = if who is some(one) { "FETCH 0 {one.name}" } else { "FETCH 0" }
  expect send(connection, [command])
    == ["ITEMS {page.size}"] + page.map(it => "{it.id} {it.who.name} {it.number} ORDER roses")
  page.map(item => item.id)
}

fn Model.fetch(edit self, desk: Desk, who: Who?) {
  page = @expect_page(desk.name, who)
  if page.last() is some(id) { @last_shown[Int(desk)] = id }
  @pages[Int(desk)] = page
}

fn Model.acknowledge(edit self, desk: Desk, slip: Slip) {
  id = max(@last_shown[Int(desk)] + slip, 0)
  reply = send(desk.name, ["ACK {id}"])
  page = @pages[Int(desk)]
  if page.has(id) {
    expect reply == ["ACKED {id}"]
    for shown in page {
      if shown <= id { @items[shown - 1].is_taken = true }
    }
  } else {
    expect reply == ["REFUSED not-fetched"]
  }
}

fn Model.reconnect(edit self, desk: Desk) {
  log_in_office(desk.name)
  @pages[Int(desk)] = []
}

fn Model.play(edit self, step: Step) {
  match step {
    :orders(who, are_many) => @order(who, if are_many { 255 } else { 1 })
    :fetch(desk, who) => @fetch(desk, who)
    :acknowledge(desk, slip) => @acknowledge(desk, slip)
    :take_page(desk, who) => {
      @fetch(desk, who)
      @acknowledge(desk, 0)
    }
    :glance_and_take(desk, glanced, taken) => {
      @fetch(desk, glanced)
      @play(:take_page(desk, taken))
    }
    :reconnect(desk) => @reconnect(desk)
    :reconnect_and_repeat(desk) => {
      @reconnect(desk)
      @acknowledge(desk, 0)
    }
    :power_fails => {
      restart_after(:power_loss)
      log_in_office("observer")
      for desk in Desk.all { @reconnect(desk) }
    }
  }
}

test "after any steps, an item is shown until a desk acknowledges it from its latest page" (
  steps: Steps,
) {
  set_time_limit(120s)
  with_server(() => {
    var model = Model {}
    for who in Who.all[..] + Who.all { model.order(who, 1) }
    for desk in Desk.all { model.reconnect(desk) }
    log_in_office("observer")
    for step in steps {
      model.play(step)
      _ = model.expect_page("observer", none)
    }
  })
}
