import ./samples { Quarter, closed_all_day, flat, flat_but }

test "a time may fall by a quarter hour in a quarter hour, and no more" {
  expect is_in_order(flat_but(100, [(32, 1000)]))
  expect not is_in_order(flat_but(100, [(32, 1001)]))
  expect corrected(flat_but(100, [(32, 1001)])) == flat_but(100, [(32, 1000)])
}

test "a correction carries back through earlier quarters and over midnight" {
  given = flat_but(100, [(94, 9000), (95, 9000), (0, 9000)])
  expect corrected(given) == flat_but(100, [(94, 2800), (95, 1900), (0, 1000)])
}

test "a closure stays, and counts as time spent waiting" {
  given = flat_but(100, [(10, 5000), (11, none), (12, none)])
  expect corrected(given) == flat_but(100, [(10, 2800), (11, none), (12, none)])
}

test "a day with nothing to compare is left alone" {
  var once_open = closed_all_day()
  expect corrected(once_open) == once_open
  once_open[40] = 65535
  expect corrected(once_open) == once_open
  expect corrected(flat(0)) == flat(0) and corrected(flat(65535)) == flat(65535)
}

test "each corrected time is the best of all waits" (
  usual: Seconds,
  changes: List<(Quarter, Seconds?)>,
) {
  given = flat_but(usual, changes)
  fixed = corrected(given)
  for q in 0..96 {
    var options = List<Int>()
    for wait in 0..96 {
      if given[(q + wait) % 96] is some(time) { options.push(wait * 900 + Int(time)) }
    }

    expect fixed[q].map(time => Int(time)) == if given[q] is none { none } else { options.min() }
  }
}
