// A wholesaler that sends any numbers at all, right or wrong, and a model of which lines end its
// connection. The model is written from the protocol's rules, and calls none of the server's code.
import server/scenarios
import ./scenes { log_in, log_in_on, restart_after, send, with_server }

with scenarios

// What the server has accepted from Ann.
data Model { outs: List<Int> = [], orders: List<Int> = [], gaps: List<(Int, Int)> = [] }

fn Model.first_unused(self) -> Int {
  used = @outs.map(out => out - 1) + @orders + @gaps.map(gap => gap.1)
  (used.max() else 0) + 1
}

fn Model.has_arrived(self, number: Int) -> Bool {
  @orders.has(number) or @gaps.any(gap => gap.0 <= number <= gap.1)
}

fn Model.is_jump(self, last_used: Int) -> Bool { last_used + 1 - @first_unused() > 1_000_000 }

// Each of the next three returns the reason for refusing a line, or else takes it in.

fn Model.announce(edit self, out: Int, is_too_high: Bool) -> Text? {
  if out < @first_unused() { return "too-low {@first_unused()}" }
  if is_too_high { return "too-high 1" }
  if @is_jump(out - 1) { return "jumped {@first_unused()}" }
  @outs.push(out)
  none
}

fn Model.order(edit self, number: Int, is_repeat: Bool) -> Text? {
  if @has_arrived(number) and not is_repeat { return "too-low {@first_unused()}" }
  if @has_arrived(number) and not @orders.has(number) { return "conflict {number}" }
  if @is_jump(number) { return "jumped {@first_unused()}" }
  @orders.push(number)
  none
}

fn Model.skip(edit self, first: Int, last: Int) -> Text? {
  if @is_jump(last) { return "jumped {@first_unused()}" }
  @gaps.push((first, last))
  none
}

// Numbers are drawn where the answers change, near the first unused one or a million past it.
type Few = Int where -3 <= it <= 3
type Offset = near(Few) | far(Few) | highest

fn Model.number(self, offset: Offset) -> Int {
  match offset {
    :near(few) => max(@first_unused() + few, 1)
    :far(few) => @first_unused() + 1_000_000 + few
    :highest => 1_000_000_000_000_000
  }
}

type Step =
  | login(Offset, is_too_high: Bool)
  | heartbeat(Offset, is_too_high: Bool)
  | order(Offset, is_repeat: Bool)
  | gap(Offset, Offset)
  | restart(loses_power: Bool)

type Steps = List<Step> where it.size <= 20

// The office sends nothing here, so an `in` of 2 is too high.
fn next_in(is_too_high: Bool) -> Int {
  if is_too_high { 2 } else { 1 }
}

fn refusal_in(reply: [Text]) -> Text? { copy try reply.first()?.strip_prefix("BYE ") }

// Takes a step in both the server and the model, and returns whether Ann is still connected.
fn Model.play(edit self, step: Step) -> Bool {
  (reply, refusal) = match step {
    :login(offset, is_too_high) => {
      out = @number(offset)
      (log_in("ann", out, next_in(is_too_high)), @announce(out, is_too_high))
    }
    :heartbeat(offset, is_too_high) => {
      out = @number(offset)
      (send("ann", ["HEARTBEAT {out} {next_in(is_too_high)}"]), @announce(out, is_too_high))
    }
    :order(offset, is_repeat) => {
      number = @number(offset)
      mark = if is_repeat { "REPEAT" } else { "NEW" }
      (send("ann", ["{mark} {number} ORDER roses"]), @order(number, is_repeat))
    }
    :gap(one_end, other_end) => {
      first = min(@number(one_end), @number(other_end))
      last = max(@number(one_end), @number(other_end))
      (send("ann", ["GAP {first} {last}"]), @skip(first, last))
    }
    :restart(loses_power) => {
      restart_after(if loses_power { :power_loss } else { :kill })
      return false
    }
  }

  expect refusal_in(reply) == refusal
  refusal is none
}

// A login that's one too low shows the server's first unused number, and changes nothing.
fn Model.expect_same_first_unused(self) {
  unused = @first_unused()
  if unused == 1 { return }
  expect log_in_on("old copy", "ann", unused - 1, 1) == ["BYE too-low {unused}", "(closed)"]
}

test "whatever numbers a wholesaler sends, the server uses up just those that it accepts" (
  steps: Steps,
) {
  with_server(() => {
    var model = Model {}, is_connected = false
    for step in steps {
      if not is_connected { expect model.play(:login(:near(0), false)) }
      is_connected = model.play(step)
      model.expect_same_first_unused()
    }

    expect model.play(:login(:near(0), false))
  })
}
