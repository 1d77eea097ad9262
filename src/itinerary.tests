import ./samples { flat, flat_but }

// Streets a, b and c, from midnight.
fn trip_of(days: [Day], margins: [Seconds]) -> Itinerary {
  names = ["a", "b", "c"]
  legs = List.filled_by(3, i => Leg { name: names[i], times: days[i], margin: margins[i] })
  plan(legs, 0) catch _ { panic("they're open") }
}

fn three_streets(margins: [Seconds] = [5, 5, 5]) -> Itinerary {
  trip_of([flat(100), flat(100), flat(100)], margins)
}

fn last_line(text: Str) -> Text { text.lines().last() else "" }

test "any street of the route can show that the file came from another table" {
  position = each(0..3)
  var originals: List<Day> = [flat(100), flat(100), flat(100)]

  // The route is over by noon, so its own times can't give these away.
  originals[position] = flat_but(100, [(48, each(some(Seconds(94)), some(Seconds(106)), none))])
  name = ["a", "b", "c"][position]
  expect last_line(three_streets().comparison(originals, Leeway(5)))
    == "The file wasn't packed from this table: {name} differs by more than packing allows."
}

test "times that are off by just the tolerance get no warning" {
  originals = [flat(95), flat(105), flat(105)]
  expect three_streets().comparison(originals, Leeway(5)) == """
    street  wait  enter     drive  leave     original  difference
    a          -  00:00:00  1m40s  00:01:40  00:01:35         +5s
    b          -  00:01:40  1m40s  00:03:20  00:03:20          0s
    c          -  00:03:20  1m40s  00:05:00  00:05:05         -5s
    Total: 5m00s, arriving at 00:05:00.
    By the original table: 5m05s, arriving at 00:05:05 (difference -5s).

    """
}

test "a time is held to the leeway for the table's time, and to its own street's margin" {
  // The file has 100, which is within 10% of 91 to 111.
  (margin, low, high) = each((50, 91, 111), (10, 91, 110), (4, 96, 104), (0, 100, 100))
  for noon in 80..120 {
    originals = [flat(100), flat_but(100, [(48, Seconds(noon))]), flat(100)]
    leeway = Leeway(2, percent: 10)
    text = three_streets([0, Seconds(margin), 99]).comparison(originals, leeway)
    expect last_line(text).contains(": b differs") == not (low <= noon <= high)
  }
}

test "only the first street that differs is named" {
  text = three_streets().comparison([flat(100), flat(9), flat(9)], Leeway(5))
  expect text.count("wasn't packed") == 1 and last_line(text).contains(": b differs")
}

test "a correction on any street of the route adds the total by the corrected table" {
  var originals: List<Day> = [flat(100), flat(100), flat(100)]
  originals[each(0..3)] = flat_but(100, [(48, 1001)])
  trip = trip_of(originals.map(times => day.corrected(times)), [0, 0, 0])
  expect last_line(trip.comparison(originals, Leeway(0)))
    == "By the corrected table: 5m00s, arriving at 00:05:00 (difference 0s)."
}

test "a wait or a difference of one second is shown" {
  leg = Leg { name: "a", times: flat_but(100, [(0, none)]), margin: 5 }
  original = flat_but(99, [(0, none)])
  expect plan([leg], 899).comparison([original], Leeway(5)) == """
    street  wait  enter     drive  leave     original  difference
    a         1s  00:15:00  1m40s  00:16:40  00:16:39         +1s
    Total: 1m41s, arriving at 00:16:40.
    By the original table: 1m40s, arriving at 00:16:39 (difference +1s).

    """
}
