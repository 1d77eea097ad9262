import ./samples { closed_all_day, flat, flat_but }

test "the smallest and the largest correction each get a line, in the table's order" {
  streets = [
    Street { name: "Moda", times: flat_but(100, [(0, 1001), (95, 1902)]) },
    Street { name: "Düz", times: flat_but(100, [(32, 1000)]) },
    Street { name: "Bahariye", times: flat_but(0, [(41, 65535)]) },
  ]
  expect report(streets) == """
    corrected Moda at 00:00: 1001s -> 1000s
    corrected Moda at 23:45: 1902s -> 1900s
    corrected Bahariye at 10:15: 65535s -> 900s
    Corrected 3 times on 2 streets, where entering later meant leaving earlier.

    """
}

test "a table's only correction is reported, even if it's of one second" {
  expect report([Street { name: "Moda", times: flat_but(100, [(32, 1001)]) }]) == """
    corrected Moda at 08:00: 1001s -> 1000s
    Corrected 1 time on 1 street, where entering later meant leaving earlier.

    """
}

test "a table that's in order has nothing to report" {
  streets = [
    Street { name: "a", times: flat(65535) },
    Street { name: "b", times: closed_all_day() },
  ]
  expect report(streets[..each(0..=2)]) == "No times needed correcting.\n"
}
