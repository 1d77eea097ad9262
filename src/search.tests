import ./day { Seconds }
import ./samples { Quarter, allowing, flat, flat_but, rush_hour, targets_of }

fn streets_peaking_at(peaks: [Quarter], each_has: Int, noise: Int) -> List<Day> {
  var days = List<Day>(), rng = random.new(7)
  for peak in peaks {
    for _ in 0..each_has {
      days.push(rush_hour(100 + rng.below(400), peak, noise, edit rng))
    }
  }

  days
}

fn count_fitting(days: [Day], profiles: [Profile], tolerance: Seconds) -> Int {
  targets_of(days, tolerance).count(target => profiles.any(shape => fits(shape, target)))
}

test "finds each shape under noise that keeps any two streets apart" {
  days = streets_peaking_at([32, 50, 72], 40, noise: 4)
  profiles = find_profiles(targets_of(days, 5), 255)
  expect profiles.size == 3 and count_fitting(days, profiles, 5) == 120
}

test "with room for one profile, the most common shape gets it" {
  days = streets_peaking_at([32], 3, noise: 1) + streets_peaking_at([72], 20, noise: 1)
  expect count_fitting(days, find_profiles(targets_of(days, 5), 1), 5) == 20
}

test "streets that are all unlike get no profile" {
  expect find_profiles(targets_of(streets_peaking_at([10, 30, 50, 70], 1, noise: 0), 5), 255)
    .is_empty()
  expect find_profiles([], 255).is_empty()
}

test "twins are found among strangers, even with no tolerance" {
  twin = flat_but(77, [(5, 977), (6, none)])
  days = streets_peaking_at([32], 30, noise: 50) + [twin, twin, flat(0), flat(0)]
  expect count_fitting([twin, flat(0)], find_profiles(targets_of(days, 0), 255), 0) == 2
}

test "a percent finds shapes under noise that grows with the street" {
  var rng = random.new(7)
  days = List.filled_by(60, i => rush_hour(100 + 50 * i, 32 + i % 2 * 40, 4 + 2 * i, edit rng))
  targets = days.map(times => Target { times, allowance: allowing(0, percent: 6) })
  profiles = find_profiles(targets, 255)
  expect profiles.size == 2 and targets.all(target => profiles.any(shape => fits(shape, target)))
}
