import ./day { Seconds }
import ./samples { Quarter, closed_all_day, flat, flat_but }

test "between quarter hours the time runs in a straight line, rounded down" {
  street = flat_but(100, [(1, 190)])
  expect cross(street, 450) == Crossing { arrive: 450, enter: 450, leave: 595 }
  expect cross(street, 899)?.leave == 899 + 189
  expect cross(street, 901)?.leave == 901 + 189
}

test "the last quarter runs into the next day's first" {
  expect cross(flat_but(100, [(0, 200)]), 86_400 - 450)?.leave == 86_400 - 450 + 150
}

test "a courier waits out a closure, even overnight, but one who got in drives on" {
  street = flat_but(100, [(95, none), (0, none), (1, 400)])
  expect cross(street, 85_500) == Crossing { arrive: 85_500, enter: 87_300, leave: 87_700 }
  expect cross(street, 85_499) == Crossing { arrive: 85_499, enter: 85_499, leave: 85_698 }
}

test "each street of a route is timed from when the one before is left" {
  route = [flat(900), flat_but(10, [(1, none), (2, 70)])]
  expect cross_all(route, 0).map(crossing => crossing.leave) == [900, 1870]
  expect cross_all([flat(5), closed_all_day()], 0) fails NeverOpen { position: 1 }
}

test "setting off a second later never ends a route earlier" (
  usual: Seconds,
  changes: List<(Quarter, Seconds?)>,
  around: Quarter,
) {
  street = day.corrected(flat_but(usual, changes))
  route = [street, street, street]
  var previous = 0
  for start in around * 900..=(around + 2) * 900 {
    end = cross_all(route, start)[2].leave
    expect previous <= end
    previous = end
  }
}

data Sketch { usual: Seconds, changes: List<(Quarter, Seconds?)> }

type Route = List<Sketch> where 1 <= it.size <= 6

test "nor on a route of different streets, with one that's about to close" (
  sketches: Route,
  around: Quarter,
) {
  var route: List<Day> = [flat_but(300, [((around + 1) % 96, none)])]
  for sketch in sketches {
    var street = flat_but(sketch.usual, sketch.changes)
    street[around] = street[around] else sketch.usual  // It opens at least once.
    route.push(day.corrected(street))
  }

  var previous = cross_all(route, around * 900)
  for start in around * 900..=(around + 3) * 900 by 10 {
    crossings = cross_all(route, start)
    expect every i in 0..route.size { previous[i].leave <= crossings[i].leave }
    previous = crossings
  }
}
