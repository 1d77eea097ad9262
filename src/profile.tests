import ./samples { Quarter, closed_all_day, flat, flat_but }

test "a street twice as long shares the shape, with twice the base" {
  shape = shape_of(flat_but(100, [(32, 250)]))
  expect fit(shape, flat_but(200, [(32, 500)]), 0) == Fit { base: 500, error: 0 }
}

test "a time may be off by the tolerance, and no more" {
  shape = shape_of(flat(1))
  expect fit(shape, flat_but(100, [(7, 110)]), 5) == Fit { base: 105, error: 5 }
  expect fit(shape, flat_but(100, [(7, 111)]), 5) is none
}

test "closed quarters don't count against a shape" {
  shape = shape_of(flat_but(100, [(32, 250)]))
  expect fit(shape, flat_but(100, [(32, none)]), 0) == Fit { base: 250, error: 0 }
  expect fit(shape, closed_all_day(), 0) is not none
}

test "a shape within the tolerance is refused if a later entry would leave earlier" {
  shape = shape_of(flat_but(100, [(32, 1003)]))
  street = flat_but(106, [(32, 1006)])
  expect base_range(shape, street, 5) is not none
  expect fit(shape, street, 5) is none
}

test "a lower base is taken if that keeps the order, even where only rounding does" {
  shape = shape_of(flat_but(100, [(32, 1003)]))
  expect fit(shape, flat_but(100, [(32, 1000)]), 5) == Fit { base: 1000, error: 0 }
}

test "a day that opens or closes a quarter isn't faithful, whatever the tolerance" {
  expect faithful_error(flat(9), flat_but(9, [(3, none)]), 65535) is none
  expect faithful_error(flat_but(9, [(3, none)]), flat(9), 65535) is none
}

test "every corrected day fits its own shape exactly" (given: Day) {
  times = day.corrected(given)
  expect fit(shape_of(times), times, 0)?.error == 0
}

// A corrected jam falls as steeply as the order allows, so a small error there can break the order.
fn jammed(usual: Int, at: Quarter, closed_for: Int, jam: Seconds) -> Day {
  var times = flat_but(Seconds(usual), [(at, jam)])
  for q in at + 1..=at + closed_for { times[q % quarters] = none }
  day.corrected(times)
}

type Nudge = Int where -12 <= it <= 12
type Closure = Int where 0 <= it <= 40

test "a day is refused only if no base would do" (
  usual: u8,
  nudge: Nudge,
  at: Quarter,
  closed_for: Closure,
  jam: Seconds,
  tolerance: u8,
) {
  shape = shape_of(jammed(12 + Int(usual), at, closed_for, jam))
  times = jammed(12 + Int(usual) + nudge, at, closed_for, jam)
  if fit(shape, times, tolerance) is not none { return }
  for base in 0..=65535 {
    stored = expand(shape, Seconds(base), closures_of(times))
    expect faithful_error(stored, times, tolerance) is none
  }
}

test "the range has just the bases that are within the tolerance" (
  usual: u8,
  changes: List<(Quarter, u8?)>,
  shares: List<(Quarter, u16)>,
  tolerance: u8,
) {
  times = flat_but(usual, changes.map(((q, time)) => (q, time.map(seconds => Seconds(seconds)))))
  var shape = [u16(40_000); quarters]
  for (q, share) in shares { shape[q] = share }
  range = base_range(shape, times, tolerance)
  for base in 0..1000 {
    stored = expand(shape, Seconds(base), closures_of(times))
    is_close = every q in 0..quarters {
      (Int(stored[q] else 0) - Int(times[q] else 0)).abs() <= tolerance
    }

    expect is_close == (range is some((low, high)) and low <= base <= high)
  }
}
