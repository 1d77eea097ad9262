import random
import ./allowance { Allowance, Percent }
import ./samples { Quarter, allowing, flat, flat_but }
import ./profile
import ./rain

fn window(early: Size, late: Size) -> Window { Window { early, late } }

test "the reckonings part by each street's own margin" {
  route = [flat(100), flat(60)]
  expect windows(route, 10, [5, 5]) == [window(10, 10), window(105, 115), window(160, 180)]
  expect windows(route, 10, [0, 7]) == [window(10, 10), window(110, 110), window(163, 177)]
  expect windows(route, 10, [0, 0]) == [window(10, 10), window(110, 110), window(170, 170)]
  expect windows([], 10, []) == [window(10, 10)]
}

test "the early one never leaves a street before entering it, even after a wait" {
  expect windows([flat(2)], 10, [5])[1] == window(10, 17)
  expect windows([flat_but(2, [(0, none)])], 10, [5])[1] == window(900, 907)
}

test "each reckoning goes by the street's time when it gets there, and a wait brings them together" {
  expect windows([flat(100), flat_but(0, [(1, 1800)])], 0, [5, 5])[2] == window(280, 320)
  expect windows([flat(100), flat(100), flat_but(60, [(0, none)])], 0, [5, 5, 5])[3]
    == window(955, 965)
}

test "a closing counts if it's after the early reckoning, and no later than the late one" {
  street = flat_but(60, [(1, none), (2, none)])
  expect first_closing(street, window(899, 900)) == 900
  expect first_closing(street, each(window(890, 899), window(900, 910), window(900, 900))) is none
}

test "staying closed or reopening isn't closing" {
  expect first_closing(flat_but(60, [(1, none), (2, none)]), window(900, 3000)) is none
}

test "a street closes at midnight only if it was open before" {
  expect first_closing(flat_but(60, [(0, none)]), window(86_399, 86_400)) == 86_400
  expect first_closing(flat_but(60, [(95, none), (0, none)]), window(86_399, 86_400)) is none
}

test "a window of many days gives the earliest closing, even a whole day on" {
  expect first_closing(flat_but(60, [(1, none), (3, none)]), window(0, 1_000_000)) == 900
  expect first_closing(flat_but(60, [(1, none)]), window(900, 1_000_000)) == 87_300
  expect first_closing(flat(60), window(0, 1 << 50)) is none
}

test "the first street that's too near to call is named, though a later one closes sooner" {
  route = [flat(1000), flat_but(0, [(2, none)]), flat_but(0, [(1, none)])]
  reached = windows(route, 0, [1000, 1000, 1000])
  expect first_closing(route[2], reached[2]) == 900
  expect first_too_near(route, reached) == Closing { position: 1, time: 1800 }
}

// A street in the table and in the file. It has jams and closures in the first two hours, and most
// of its stored times are off by the whole allowance.
fn wanted_and_stored(allowance: Allowance, edit rng: random.Rng) -> (Day, Day) {
  var given = flat(Seconds(rng.below(400)))
  for q in 0..8 {
    if rng.below(4) == 0 {
      given[q] = if rng.below(3) == 0 { Seconds(rng.below(2000)) } else { none }
    }
  }

  wanted = day.corrected(given)
  direction = rng.below(3) - 1
  var stored = copy wanted
  for edit time in stored {
    time = time.map(seconds => Seconds(max(Int(seconds) + direction * allowance.at(seconds), 0)))
  }

  // A percent makes a steep fall steeper still, which no file may do.
  stored = day.corrected(stored)
  expect profile.faithful_error(stored, wanted, allowance) is not none
  (wanted, stored)
}

// Whether a courier who came at one of these times would miss a closing that the other would meet.
fn closes_between(street: Day, one: Int, other: Int) -> Bool {
  any second in min(one, other)..max(one, other) {
    street[second / 900 % 96] is not none and street[(second + 1) / 900 % 96] is none
  }
}

test "the table's own trip stays in the windows, and is never surprised without a warning" (
  seed: u64,
  tolerance: u8,
  percent: Percent,
  rain_percent: Percent,
) {
  var rng = random.new(seed)
  usual = allowing(tolerance, each(0, percent))
  allowances = List.filled_by(5, _ => {
    if rng.below(4) == 0 { Allowance { ..usual, limit: Seconds(rng.below(30)) } } else { usual }
  })

  streets = allowances.map(allowance => wanted_and_stored(allowance, edit rng))
  slower = each(0, rain_percent)
  wanted = streets.map(pair => rain.slowed(pair.0, slower))
  stored = streets.map(pair => rain.slowed(pair.1, slower))
  margins = List.filled_by(5, i => rain.raised(allowances[i].margin(streets[i].0), slower))
  for start in 0..1800 by 37 {
    reached = windows(stored, start, margins)
    is_warned = first_too_near(stored, reached) is not none
    told = crossing.cross_all(stored, start)
    for i, real in crossing.cross_all(wanted, start) {
      expect reached[i + 1].early <= real.leave <= reached[i + 1].late
      expect is_warned or not closes_between(wanted[i], real.arrive, told[i].arrive)
    }

    expect is_warned
      == any i in 0..5 { closes_between(stored[i], reached[i].early, reached[i].late) }
  }
}
