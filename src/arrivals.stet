// Keeps track of which of a wholesaler's numbers have arrived, whether in a message or in a gap.
import server/store
import ./messages { NextNumber, Number, Span }

// Every number below `end` has arrived, apart from those in the holes, which are in order.
pub type Arrivals { pub readonly end: NextNumber = 1, pub readonly holes: List<Span> = [] }
  claim every hole in @holes { hole.last < @end - 1 }
  // allow(slow-guard): a saved session has at most a thousand holes
  claim every i in 0..@holes.size {
    every j in 0..i { @holes[j].last < @holes[i].first }
  }

pub Arrivals is store.Row

pub fn Arrivals.new() -> Arrivals { Arrivals {} }

spec fn is_in(spans: [Span], number: Int) -> Bool {
  any span in spans { span.first <= number <= span.last }
}

pub spec fn Arrivals.includes(self, number: Int) -> Bool {
  number < @end and not is_in(@holes, number)
}

pub fn Arrivals.has(self, number: Number) -> Bool {
  claim result == @includes(number)

  number < @end and not @holes.any(hole => hole.first <= number <= hole.last)
}

// The lowest number that hasn't arrived.
pub fn Arrivals.next(self) -> NextNumber {
  claim not @includes(result)
  claim every number in 1..result { @includes(number) }

  if @holes.is_empty() { @end } else { @holes[0].first }
}

pub fn Arrivals.add(edit self, span: Span) {
  claim every number: Int {
    @includes(number) == ((old self).includes(number) or span.first <= number <= span.last)
  }

  claim @holes.size <= old @holes.size + 1

  var left = List<Span>()
  for at, hole in @holes {
    // Only a hole that has the whole span inside it is split in two.
    invariant left.size <= at
      or (left.size == at + 1 and at > 0 and span.last < @holes[at - 1].last)

    if hole.first < span.first {
      left.push(Span { first: hole.first, last: min(hole.last, span.first - 1) })
    }

    if span.last < hole.last {
      left.push(Span { first: max(hole.first, span.last + 1), last: hole.last })
    }
  }

  if @end < span.first { left.push(Span { first: @end, last: span.first - 1 }) }
  @holes = left
  @end = max(@end, span.last + 1)
}

// The numbers that haven't arrived, of those from `start` up to but not including `stop`.
pub fn Arrivals.missing(self, start: NextNumber, stop: NextNumber) -> List<Span> {
  claim every number: Int {
    is_in(result, number) == (start <= number < stop and not @includes(number))
  }

  var found = List<Span>()
  for hole in @holes {
    first = max(hole.first, start)
    last = min(hole.last, stop - 1)
    if first <= last { found.push(Span { first, last }) }
  }

  if max(@end, start) < stop { found.push(Span { first: max(@end, start), last: stop - 1 }) }
  found
}
