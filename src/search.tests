import ./samples { Quarter, flat, flat_but, rush_hour }

fn streets_peaking_at(peaks: [Quarter], each_has: Int, noise: Int) -> List<Day> {
  var days = List<Day>(), rng = random.new(7)
  for peak in peaks {
    for _ in 0..each_has {
      days.push(rush_hour(100 + rng.below(400), peak, noise, edit rng))
    }
  }

  days
}

fn count_fitting(days: [Day], profiles: [Profile], tolerance: Seconds) -> Int {
  days.count(times => profiles.any(shape => fits(shape, times, tolerance)))
}

test "finds each shape under noise that keeps any two streets apart" {
  days = streets_peaking_at([32, 50, 72], 40, noise: 4)
  profiles = find_profiles(days, 5, 255)
  expect profiles.size == 3 and count_fitting(days, profiles, 5) == 120
}

test "with room for one profile, the most common shape gets it" {
  days = streets_peaking_at([32], 3, noise: 1) + streets_peaking_at([72], 20, noise: 1)
  expect count_fitting(days, find_profiles(days, 5, 1), 5) == 20
}

test "streets that are all unlike get no profile" {
  expect find_profiles(streets_peaking_at([10, 30, 50, 70], 1, noise: 0), 5, 255).is_empty()
  expect find_profiles([], 5, 255).is_empty()
}

test "twins are found among strangers, even with no tolerance" {
  twin = flat_but(77, [(5, 977), (6, none)])
  days = streets_peaking_at([32], 30, noise: 50) + [twin, twin, flat(0), flat(0)]
  expect count_fitting([twin, flat(0)], find_profiles(days, 0, 255), 0) == 2
}
