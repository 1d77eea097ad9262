import ./allowance { Percent }
import ./samples { Quarter, allowing, closed_all_day, flat, flat_but }

test "a street twice as long shares the shape, with twice the base" {
  shape = shape_of(flat_but(100, [(32, 250)]))
  expect fit(shape, flat_but(200, [(32, 500)]), allowing(0)) == Fit { base: 500, error: 0 }
}

test "a time may be off by the tolerance, and no more" {
  shape = shape_of(flat(1))
  expect fit(shape, flat_but(100, [(7, 110)]), allowing(5)) == Fit { base: 105, error: 5 }
  expect fit(shape, flat_but(100, [(7, 111)]), allowing(5)) is none
}

test "each time has its own allowance, which goes by the table's time and not the stored one" {
  shape = shape_of(flat(1))
  expect fit(shape, flat_but(540, [(7, 660)]), allowing(2, 10)) == Fit { base: 594, error: 66 }
  expect fit(shape, flat_but(540, [(7, 661)]), allowing(2, 10)) is none
  expect fit(shape, flat_but(540, [(7, 660)]), allowing(2, 10, limit: 65)) is none
}

test "a stored time may be anywhere in its allowance, and nowhere else" {
  (time, limit, low, high) = each((15, 65535, 13, 17), (609, 65535, 549, 669), (609, 20, 589, 629))
  allowance = allowing(2, 10, Seconds(limit))
  for stored in 0..1000 {
    error = faithful_error(flat(Seconds(stored)), flat(Seconds(time)), allowance)
    expect (error is not none) == (low <= stored <= high)
  }
}

test "closed quarters don't count against a shape" {
  shape = shape_of(flat_but(100, [(32, 250)]))
  expect fit(shape, flat_but(100, [(32, none)]), allowing(0)) == Fit { base: 250, error: 0 }
  expect fit(shape, closed_all_day(), allowing(0)) is not none
}

test "a shape within the tolerance is refused if a later entry would leave earlier" {
  shape = shape_of(flat_but(100, [(32, 1003)]))
  street = flat_but(106, [(32, 1006)])
  expect base_range(shape, street, _ => 5) is not none
  expect fit(shape, street, allowing(5)) is none
}

test "a lower base is taken if that keeps the order, even where only rounding does" {
  shape = shape_of(flat_but(100, [(32, 1003)]))
  expect fit(shape, flat_but(100, [(32, 1000)]), allowing(5)) == Fit { base: 1000, error: 0 }
}

test "a day that opens or closes a quarter isn't faithful, whatever the tolerance" {
  expect faithful_error(flat(9), flat_but(9, [(3, none)]), allowing(65535)) is none
  expect faithful_error(flat_but(9, [(3, none)]), flat(9), allowing(65535)) is none
}

test "every corrected day fits its own shape exactly" (given: Day) {
  times = day.corrected(given)
  expect fit(shape_of(times), times, allowing(0))?.error == 0
}

// A corrected jam falls as steeply as the order allows, so a small error there can break the order.
fn jammed(usual: Int, at: Quarter, closed_for: Int, jam: Seconds) -> Day {
  var times = flat_but(Seconds(usual), [(at, jam)])
  for q in at + 1..=at + closed_for { times[q % quarters] = none }
  day.corrected(times)
}

type Nudge = Int where -12 <= it <= 12
type Closure = Int where 0 <= it <= 40

test "a day is refused only if no base would do" (
  usual: u8,
  nudge: Nudge,
  at: Quarter,
  closed_for: Closure,
  jam: Seconds,
  tolerance: u8,
  percent: Percent,
  limit: u8?,
) {
  // Most percents would let any of these days fit, so a small one and none are tried too.
  allowance =
    allowing(tolerance, each(0, percent % 8, percent), limit.map(n => Seconds(n)) else 65535)
  shape = shape_of(jammed(12 + Int(usual), at, closed_for, jam))
  times = jammed(12 + Int(usual) + nudge, at, closed_for, jam)
  if fit(shape, times, allowance) is not none { return }
  for base in 0..=65535 {
    stored = expand(shape, Seconds(base), closures_of(times))
    expect faithful_error(stored, times, allowance) is none
  }
}

test "the range has just the bases that are within reach" (
  usual: u8,
  changes: List<(Quarter, u8?)>,
  shares: List<(Quarter, u16)>,
  tolerance: u8,
  percent: Percent?,
) {
  allowance = allowing(tolerance, percent else 0)
  times = flat_but(usual, changes.map(((q, time)) => (q, time.map(seconds => Seconds(seconds)))))
  var shape = [u16(40_000); quarters]
  for (q, share) in shares { shape[q] = share }
  range = base_range(shape, times, time => allowance.at(time))
  for base in 0..1000 {
    stored = expand(shape, Seconds(base), closures_of(times))
    is_close = every q in 0..quarters {
      (Int(stored[q] else 0) - Int(times[q] else 0)).abs() <= allowance.at(times[q] else 0)
    }

    expect is_close == (range is some((low, high)) and low <= base <= high)
  }
}
