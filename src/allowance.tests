import ./samples { allowing, closed_all_day, flat_but }

test "an allowance is the larger of the tolerance and the percent, rounded down" {
  allowance = allowing(2, percent: 10)
  expect [0, 15, 29, 30, 609].map(time => allowance.at(Seconds(time))) == [2, 2, 2, 3, 60]
  expect allowing(0, percent: 100).at(65535) == 65535
}

test "a limit lowers an allowance, even below the tolerance, and never raises one" {
  expect allowing(2, percent: 10, limit: 20).at(609) == 20
  expect allowing(2, percent: 10, limit: 20).at(15) == 2
  expect allowing(2, percent: 10, limit: 0).at(each(15, 609)) == 0
}

test "a margin goes by the slowest time, or by 0 if the street never opens" {
  times = flat_but(100, [(each(0, 40, 95), 609), (41, none)])
  expect allowing(2, percent: 10).margin(times) == 60
  expect allowing(2, percent: 10, limit: 20).margin(times) == 20
  expect allowing(2, percent: 10).margin(closed_all_day()) == 2
  expect allowing(2, percent: 10, limit: 1).margin(closed_all_day()) == 1
}
