// Decides which numbers a connection is sent next, and whether they're marked as repeats.
import ./endings { Ending }
import ./messages { Mark, NextNumber, Span }

const page_size = 256  // How many numbers are sent in one turn.
const max_waiting_resends = 10_000

pub data Page { span: Span, mark: Mark }

pub type Outbox {
  // The wholesaler has been told of all lower numbers, so those can only be sent as repeats.
  pub readonly next_new: NextNumber,
  resends: Deque<Span> = Deque(),
}
  claim every span in @resends { span.last < @next_new }

pub fn Outbox.new(next_new: NextNumber) -> Outbox { Outbox { next_new } }

// The numbers that have been asked for and not yet resent, in the order that they were asked for.
spec fn Outbox.owed(self) -> [Int] { @resends.items().flat_map(span => numbers(span)) }

spec fn numbers(span: Span) -> [Int] { range_list(span.first, span.last + 1) }

pub fn Outbox.has_resends(self) -> Bool {
  claim result == (@owed().size > 0)

  not @resends.is_empty()
}

// A number that's journaled but not yet sent is refused too. It would go out as new after its
// repeat, and the wholesaler would have to end the session.
pub fn Outbox.add_resend(edit self, span: Span) {
  claim succeeds == (span.last < @next_new and old @resends.size < 10_000)
  claim if succeeds { @owed() == (old self).owed() + numbers(span) }
  claim @next_new == old @next_new

  if span.last >= @next_new { fail Ending.too_high(@next_new) }
  if @resends.size >= max_waiting_resends { fail Ending.busy }
  @resends.push_back(span)
}

// Takes the next page to send, from a journal that has the numbers below `next_out`. Resends go
// first, or the wholesaler would have to hold the new messages until they were done.
pub fn Outbox.next_page(edit self, next_out: NextNumber) -> Page? {
  spec owed = (old self).owed()

  // **The pages of repeats join up to just what was asked for,** before anything new is sent.
  claim if owed.size > 0 {
    result is some(page)
      and page.mark == :repeat
      and numbers(page.span) + @owed() == owed
      and @next_new == old @next_new
  }

  // **The new pages join up too,** until they reach the journal's end.
  claim if owed.size == 0 {
    @owed().size == 0
      and if result is some(page) {
        page.mark == :new and page.span.first == old @next_new and page.span.last + 1 == @next_new
      } else {
        @next_new == old @next_new and @next_new == next_out
      }
  }

  // **A number that the wholesaler may have had always has a repeat mark,** or it would be too low.
  claim if result is some(page) and page.span.first < old @next_new { page.mark == :repeat }

  // **No page goes past the journal's end,** where `replay.frames` would panic.
  claim if old @next_new <= next_out {
    @next_new <= next_out and if result is some(page) { page.span.last < next_out }
  }

  if @resends.pop_front() is some(asked) {
    span = first_page(asked)
    if span.last < asked.last {
      @resends.push_front(Span { first: span.last + 1, last: asked.last })
    }

    return Page { span, mark: :repeat }
  }

  if @next_new == next_out { return none }
  span = first_page(Span { first: @next_new, last: next_out - 1 })
  @next_new = span.last + 1
  Page { span, mark: :new }
}

fn first_page(span: Span) -> Span {
  Span { first: span.first, last: min(span.last, span.first + page_size - 1) }
}
