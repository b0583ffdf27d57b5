// For proofs: how many messages a part of a journal has, and what a change does to that.
import ./messages { NextNumber }
import ./state { Journal }

// How many messages a wholesaler has from `start` up to but not including `stop`.
pub spec fn count_between(
  journal: Journal,
  wholesaler: Text,
  start: NextNumber,
  stop: NextNumber,
) -> Int {
  claim result >= 0

  if stop <= start { return 0 }
  last = if journal.row((wholesaler, stop - 1)) is none { 0 } else { 1 }
  count_between(journal, wholesaler, start, stop - 1) + last
}

pub proof fn counts_list(
  journal: Journal,
  wholesaler: Text,
  start: NextNumber,
  stop: NextNumber,
  numbers: [Int],
) {
  require every i in 0..numbers.size {
    every j in 0..i { numbers[j] < numbers[i] }
  }

  require every number in numbers {
    start <= number < stop and journal.row((wholesaler, number)) is not none
  }

  require every number in start..stop {
    if journal.row((wholesaler, number)) is not none { numbers.has(number) }
  }

  claim count_between(journal, wholesaler, start, stop) == numbers.size

  if start < stop {
    if numbers.last() == some(stop - 1) {
      counts_list(journal, wholesaler, start, stop - 1, numbers[..numbers.size - 1])
    } else {
      counts_list(journal, wholesaler, start, stop - 1, numbers)
    }
  }
}

pub proof fn counts_agree(
  a: Journal,
  b: Journal,
  wholesaler: Text,
  start: NextNumber,
  stop: NextNumber,
) {
  require every number in start..stop { a.row((wholesaler, number)) == b.row((wholesaler, number)) }
  claim count_between(a, wholesaler, start, stop) == count_between(b, wholesaler, start, stop)
}

pub proof fn counts_insert(
  a: Journal,
  b: Journal,
  wholesaler: Text,
  start: NextNumber,
  stop: NextNumber,
  added: NextNumber,
) {
  require every number in start..stop {
    number == added or a.row((wholesaler, number)) == b.row((wholesaler, number))
  }

  require a.row((wholesaler, added)) is none or b.row((wholesaler, added)) is not none
  claim count_between(b, wholesaler, start, stop)
    == count_between(a, wholesaler, start, stop)
      + if start <= added < stop
          and a.row((wholesaler, added)) is none
          and b.row((wholesaler, added)) is not none {
            1
          } else {
            0
          }
}

pub proof fn counts_add_up(
  journal: Journal,
  wholesaler: Text,
  start: NextNumber,
  middle: NextNumber,
  stop: NextNumber,
) {
  require start <= middle <= stop
  claim count_between(journal, wholesaler, start, stop)
    == count_between(journal, wholesaler, start, middle)
      + count_between(journal, wholesaler, middle, stop)
}
