// Keeps track of which of a wholesaler's numbers have arrived, whether in a message or in a gap.
import server/store
import ./messages { NextNumber, Number, Span }

// Every number below `end` has arrived, apart from those in the holes, which are in order.
pub type Arrivals { pub readonly end: NextNumber = 1, pub readonly holes: List<Span> = [] }

pub Arrivals is store.Row

pub fn Arrivals.new() -> Arrivals { Arrivals {} }

pub fn Arrivals.has(self, number: Number) -> Bool {
  number < @end and not @holes.any(hole => hole.first <= number <= hole.last)
}

// The lowest number that hasn't arrived.
pub fn Arrivals.next(self) -> NextNumber {
  if @holes.is_empty() { @end } else { @holes[0].first }
}

pub fn Arrivals.add(edit self, span: Span) {
  var left = List<Span>()
  for hole in @holes {
    if hole.first < span.first {
      left.push(Span { first: hole.first, last: min(hole.last, span.first - 1) })
    }

    if span.last < hole.last {
      left.push(Span { first: max(hole.first, span.last + 1), last: hole.last })
    }
  }

  if @end < span.first { left.push(Span { first: @end, last: span.first - 1 }) }
  @holes = left
  @end = max(@end, span.last + 1)
}

// The numbers that haven't arrived, of those from `start` up to but not including `stop`.
pub fn Arrivals.missing(self, start: NextNumber, stop: NextNumber) -> List<Span> {
  var found = List<Span>()
  for hole in @holes {
    first = max(hole.first, start)
    last = min(hole.last, stop - 1)
    if first <= last { found.push(Span { first, last }) }
  }

  if max(@end, start) < stop { found.push(Span { first: max(@end, start), last: stop - 1 }) }
  found
}
