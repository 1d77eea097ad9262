import random
import ./samples { flat, flat_but }

test "streets of one shape share it, and one that it would misstate keeps its own times" {
  days = [
    flat_but(100, [(32, 200)]),
    flat_but(60, [(70, 600)]),
    flat_but(300, [(32, 600), (1, none)]),
  ]
  grouping = group(days, 5, 255)
  expect grouping.profiles.size == 1
  expect grouping.storage == [:shared(0, 200), :own, :shared(0, 600)]
}

test "identical streets share a profile, even with a time that was corrected before a closure" {
  var given = flat_but(72, [(62, 65535)])
  for q in 63..95 { given[q] = none }
  times = day.corrected(given)
  expect group([times, times], each(0, 5), 255).profiles.size == 1
}

test "a street that was corrected shares the profile of one that's two seconds quicker" {
  profiles = [profile.shape_of(flat_but(60, [(70, 960)]))]
  expect choose(profiles, flat_but(62, [(70, 962)]), 5) == :shared(0, 960)
}

test "with no room for profiles, every street keeps its own times" {
  expect group([flat(9), flat(9)], 5, 0) == Grouping { profiles: [], storage: [:own, :own] }
}

test "a street takes the closest profile, and not the first that would do" {
  street = flat_but(10, [(32, 16)])
  profiles = [profile.shape_of(flat(1)), profile.shape_of(street), profile.shape_of(street)]
  expect choose(profiles[..1], street, 5) == :shared(0, 11)
  expect choose(profiles, street, 5) == :shared(1, 16)
}

test "of profiles that fit equally well, a street takes the first" {
  shape = profile.shape_of(flat(1))
  expect choose([shape, shape], flat_but(10, [(32, 16)]), 3) == :shared(0, 13)
}

test "a profile with fewer than two streets is dropped" {
  profiles = [[u16(1); 96], [u16(2); 96], [u16(3); 96]]
  expect still_shared(profiles, [:shared(0, 1), :shared(2, 1), :own, :shared(2, 1)])
    == [profiles[2]]
}

type Small = Seconds where it <= 5

// Days that differ in two quarters, by so little that most of them fit more than one profile.
fn close_days(seed: u64) -> List<Day> {
  var days = List<Day>(), rng = random.new(seed)
  for _ in 0..12 {
    days.push(flat_but(100, [(1, Seconds(100 + rng.below(12))), (2, Seconds(100 + rng.below(12)))]))
  }

  days
}

test "no other profile fits a street better than its own" (seed: u64, tolerance: Small) {
  days = close_days(seed)
  profiles = days[1..].map(times => profile.shape_of(times))
  errors = profiles.filter_map(shape => profile.fit(shape, days[0], tolerance)?.error)
  if choose(profiles, days[0], tolerance) is :shared(number, base) {
    stored = profile.expand(profiles[number], base, [false; 96])
    error = profile.faithful_error(stored, days[0], tolerance) else panic("it was chosen")
    expect errors.all(other => error <= other)
  } else {
    expect errors.is_empty()
  }
}

test "a profile that its streets desert for a closer one is dropped, and they all choose again" {
  first: List<Seconds> = [106, 107, 108, 110, 107, 110, 103, 110, 101, 108, 103, 111]
  second: List<Seconds> = [103, 103, 101, 100, 105, 111, 109, 110, 102, 111, 101, 111]
  days = List.filled_by(12, i => flat_but(100, [(1, first[i]), (2, second[i])]))
  grouping = group(days, 2, 255)
  expect grouping.profiles.size == search.find_profiles(days, 2, 255).size - 1
  expect grouping.storage == days.map(times => choose(grouping.profiles, times, 2))
}
