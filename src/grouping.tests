import ./samples { flat, flat_but }

test "streets of one shape share it, and one that it would misstate keeps its own times" {
  days = [
    flat_but(100, [(32, 200)]),
    flat_but(60, [(70, 600)]),
    flat_but(300, [(32, 600), (1, none)]),
  ]
  grouping = group(days, 5, 255)
  expect grouping.profiles.size == 1
  expect grouping.storage == [:shared(0, 200), :own, :shared(0, 600)]
}

test "with no room for profiles, every street keeps its own times" {
  expect group([flat(9), flat(9)], 5, 0) == Grouping { profiles: [], storage: [:own, :own] }
}

test "a street takes the closest profile, and not the first that would do" {
  street = flat_but(10, [(32, 16)])
  profiles = [profile.shape_of(flat(1)), profile.shape_of(street), profile.shape_of(street)]
  expect choose(profiles[..1], street, 5) == :shared(0, 11)
  expect choose(profiles, street, 5) == :shared(1, 16)
}

test "a profile with fewer than two streets is dropped" {
  profiles = [[u16(1); 96], [u16(2); 96], [u16(3); 96]]
  expect still_shared(profiles, [:shared(0, 1), :shared(2, 1), :own, :shared(2, 1)])
    == [profiles[2]]
}
