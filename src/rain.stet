// How much longer a street takes in the rain.
import ./allowance { Percent }
import ./day { Day, Seconds, in_order, quarters, wait_between }

// A time or a margin, raised by the percent, rounded up and held to 65535.
pub fn raised(time: Seconds, percent: Percent) -> Seconds {
  claim 100 * (Int(result) - 1) < (100 + percent) * time
  claim (100 + percent) * time <= 100 * result or result == 65535

  Seconds(min((Int(time) * (100 + Int(percent))).ceil_div(100), 65535))
}

// Raising a steep fall makes it steeper, until a later entry would leave earlier. So the raised
// times are corrected, which changes none that a courier couldn't beat by waiting.
pub fn slowed(dry: Day, percent: Percent) -> Day {
  claim in_order(result)
  claim if percent == 0 and in_order(dry) { result == dry }
  claim every q in 0..quarters { (result[q] is none) == (dry[q] is none) }

  // Each time is the raised one, unless waiting for a later quarter's raised time is quicker.
  claim every q in 0..quarters {
    if result[q] is some(time) and dry[q] is some(was) { time <= raised(was, percent) }
  }

  claim every q in 0..quarters {
    if result[q] is some(time) {
      any later in 0..quarters {
        dry[later] is some(drive) and Int(time) == wait_between(q, later) + raised(drive, percent)
      }
    }
  }

  day.corrected(all_raised(dry, percent))
}

fn all_raised(dry: Day, percent: Percent) -> Day {
  var wet: Day = [none; quarters]
  for q in 0..quarters {
    if dry[q] is some(time) { wet[q] = raised(time, percent) }
  }

  wet
}

// The line that keeps a slowed route from being taken for a dry one.
pub fn heading(percent: Percent) -> Text {
  claim if percent == 0 { result.is_empty() } else { result == "Slowed by {percent}%.\n" }

  if percent == 0 { "" } else { "Slowed by {percent}%.\n" }
}
