type Small = Int where 1 <= it <= 12

test "arrivals agree with a plain set of numbers" (
  pairs: List<(Small, Small)>,
  start: Small,
  stop: Small,
) {
  var arrivals = Arrivals(), model = Set<Int>()
  for (a, b) in pairs {
    span = Span { first: min(a, b), last: max(a, b) }
    arrivals.add(span)
    for number in span.first..=span.last { model.add(number) }

    absent = List.filled_by(13, i => i + 1).filter(number => not model.has(number))
    expect arrivals.next() == absent[0]
    for number in 1..=13 { expect arrivals.has(number) == model.has(number) }

    listed = arrivals.missing(start, stop)
      .flat_map(hole => List.filled_by(hole.last - hole.first + 1, i => hole.first + i))
    expect listed == absent.filter(number => start <= number < stop)
  }
}

test "the very last number can arrive" {
  last = messages.max_number
  var arrivals = Arrivals()
  arrivals.add(Span { first: last, last })
  expect arrivals.missing(1, last + 1) == [Span { first: 1, last: last - 1 }]

  arrivals.add(Span { first: 1, last })
  expect arrivals.next() == last + 1
}
