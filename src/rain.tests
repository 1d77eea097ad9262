import ./crossing { cross_all }
import ./samples { Quarter, closed_all_day, flat, flat_but }

test "a time is raised by the percent, rounded up, and held to 65535" {
  expect [0, 1, 100, 101].map(time => raised(Seconds(time), 20)) == [0, 2, 120, 122]
  expect [32767, 32768, 65535].map(time => raised(Seconds(time), 100)) == [65534, 65535, 65535]
  expect raised(65535, 0) == 65535
}

test "every open quarter is slowed, and closures stay" {
  expect slowed(flat_but(100, [(0, 101), (40, none), (95, 0)]), 20)
    == flat_but(120, [(0, 122), (40, none), (95, 0)])
  expect slowed(closed_all_day(), 20) == closed_all_day()
  expect slowed(flat(40_000), 100) == flat(65535)
}

test "a slowed time is cut only if a courier could beat it by waiting" {
  expect slowed(flat_but(100, [(32, 850)]), 20) == flat_but(120, [(32, 1020)])
  expect slowed(flat_but(100, [(32, each(851, 1000))]), 20) == flat_but(120, [(32, 1020)])
  expect slowed(flat_but(100, [(32, 849)]), 20) == flat_but(120, [(32, 1019)])
}

test "the cut carries back over midnight and across a closure" {
  dry = flat_but(100, [(95, 2800), (0, none), (1, 1000)])
  expect slowed(dry, 100) == flat_but(200, [(95, 2900), (0, none), (1, 1100)])
}

test "each slowed time is the best of all waits, and at 0 none changes" (
  usual: Seconds,
  changes: List<(Quarter, Seconds?)>,
  percent: Percent,
) {
  dry = day.corrected(flat_but(usual, changes))
  expect slowed(dry, 0) == dry
  for q, time in slowed(dry, percent) {
    var options = List<Int>()
    for wait in 0..96 {
      drive = Int(dry[(q + wait) % 96] else continue)
      options.push(wait * 900 + min(drive + (drive * percent + 99) / 100, 65535))
    }

    expect time.map(seconds => Int(seconds)) == if dry[q] is none { none } else { options.min() }
  }
}

test "in the rain no route ends earlier, and setting off later doesn't end it earlier either" (
  usual: Seconds,
  changes: List<(Quarter, Seconds?)>,
  around: Quarter,
  percent: Percent,
) {
  // The first street has a jam that clears as fast as a day allows, and the last is about to close.
  dry: List<Day> = [
    day.corrected(flat_but(100, [(around, 1000)])),
    day.corrected(flat_but(usual, changes + [(around, some(usual))])),
    flat_but(60, [((around + 2) % 96, none)]),
  ]

  wet = dry.map(times => slowed(times, percent))
  var previous = cross_all(wet, around * 900)
  for start in around * 900..=(around + 2) * 900 by 10 {
    (in_rain, when_dry) = (cross_all(wet, start), cross_all(dry, start))
    expect every i in 0..3 {
      max(when_dry[i].leave, previous[i].leave) <= in_rain[i].leave
    }

    previous = in_rain
  }
}
