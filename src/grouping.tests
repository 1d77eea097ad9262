import random
import ./day { Day }
import ./samples { allowing, flat, flat_but, targets_of }

fn held_to(times: Day, tolerance: Seconds) -> Target {
  Target { times, allowance: allowing(tolerance) }
}

test "streets of one shape share it, and one that it would misstate keeps its own times" {
  days = [
    flat_but(100, [(32, 200)]),
    flat_but(60, [(70, 600)]),
    flat_but(300, [(32, 600), (1, none)]),
  ]
  grouping = group(targets_of(days, 5), 255)
  expect grouping.profiles.size == 1
  expect grouping.storage == [:shared(0, 200), :own, :shared(0, 600)]
}

test "identical streets share a profile, even with a time that was corrected before a closure" {
  var given = flat_but(72, [(62, 65535)])
  for q in 63..95 { given[q] = none }
  times = day.corrected(given)
  expect group(targets_of([times, times], each(0, 5)), 255).profiles.size == 1
}

test "a street that was corrected shares the profile of one that's two seconds quicker" {
  profiles = [profile.shape_of(flat_but(60, [(70, 960)]))]
  expect choose(profiles, held_to(flat_but(62, [(70, 962)]), 5)) == :shared(0, 960)
}

test "with no room for profiles, every street keeps its own times" {
  expect group(targets_of([flat(9), flat(9)], 5), 0)
    == Grouping { profiles: [], storage: [:own, :own] }
}

test "a street takes the closest profile, and not the first that would do" {
  street = flat_but(10, [(32, 16)])
  profiles = [profile.shape_of(flat(1)), profile.shape_of(street), profile.shape_of(street)]
  expect choose(profiles[..1], held_to(street, 5)) == :shared(0, 11)
  expect choose(profiles, held_to(street, 5)) == :shared(1, 16)
}

test "a closer profile is passed over if it breaks a quick time's allowance" {
  // The first is some 50 seconds off in the jam. The second is 24 off at night, where 10 are
  // allowed.
  times = flat_but(100, [(32, 900)])
  profiles = [
    profile.shape_of(flat_but(100, [(32, 950)])),
    profile.shape_of(flat_but(100, [(3, 124), (32, 900)])),
  ]
  expect choose(profiles, held_to(times, 60)) is :shared(1, _)
  expect choose(profiles, Target { times, allowance: allowing(0, percent: 10) }) is :shared(0, _)
}

test "of two streets that are alike, the one with a limit can be the exception" {
  bumpy = Target { times: flat_but(600, [(32, 640)]), allowance: allowing(0, percent: 10) }
  bridge = Target { ..bumpy, allowance: allowing(0, percent: 10, limit: 19) }
  profiles = [profile.shape_of(flat(1))]
  expect choose(profiles, bumpy) == :shared(0, 600) and choose(profiles, bridge) == :own
}

test "of profiles that fit equally well, a street takes the first" {
  shape = profile.shape_of(flat(1))
  expect choose([shape, shape], held_to(flat_but(10, [(32, 16)]), 3)) == :shared(0, 13)
}

test "a profile with fewer than two streets is dropped" {
  profiles = [[u16(1); 96], [u16(2); 96], [u16(3); 96]]
  expect still_shared(profiles, [:shared(0, 1), :shared(2, 1), :own, :shared(2, 1)])
    == [profiles[2]]
}

type Small = Seconds where it <= 5

// Days that differ in two quarters, by so little that most of them fit more than one profile.
fn close_days(seed: u64) -> List<Day> {
  var days = List<Day>(), rng = random.new(seed)
  for _ in 0..12 {
    days.push(flat_but(100, [(1, Seconds(100 + rng.below(12))), (2, Seconds(100 + rng.below(12)))]))
  }

  days
}

test "no other profile fits a street better than its own" (seed: u64, tolerance: Small) {
  days = close_days(seed)
  profiles = days[1..].map(times => profile.shape_of(times))
  errors = profiles.filter_map(shape => profile.fit(shape, days[0], allowing(tolerance))?.error)
  if choose(profiles, held_to(days[0], tolerance)) is :shared(number, base) {
    stored = profile.expand(profiles[number], base, [false; 96])
    error = profile.faithful_error(stored, days[0], allowing(tolerance)) else panic("it was chosen")
    expect errors.all(other => error <= other)
  } else {
    expect errors.is_empty()
  }
}

test "a profile that its streets desert for a closer one is dropped, and they all choose again" {
  first: List<Seconds> = [106, 107, 108, 110, 107, 110, 103, 110, 101, 108, 103, 111]
  second: List<Seconds> = [103, 103, 101, 100, 105, 111, 109, 110, 102, 111, 101, 111]
  days = List.filled_by(12, i => flat_but(100, [(1, first[i]), (2, second[i])]))
  grouping = group(targets_of(days, 2), 255)
  expect grouping.profiles.size == search.find_profiles(targets_of(days, 2), 255).size - 1
  expect grouping.storage == days.map(times => choose(grouping.profiles, held_to(times, 2)))
}
