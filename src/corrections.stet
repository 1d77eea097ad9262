// Lists and words the changes that correcting a table makes.
import ./clock
import ./day { Day, Seconds, quarters }
import ./timetable { Street }

pub data Correction { quarter: Int, was: Seconds, now: Seconds }

pub fn of_day(given: Day) -> List<Correction> {
  // Every change is listed, and nothing else is.
  claim every q in 0..quarters {
    day.corrected(given)[q] == given[q] or any change in result { change.quarter == q }
  }

  claim every change in result {
    0 <= change.quarter < quarters
      and change.was != change.now
      and given[change.quarter] == change.was
      and day.corrected(given)[change.quarter] == change.now
  }

  fixed = day.corrected(given)
  var changes = List<Correction>()
  for quarter in 0..quarters {
    if given[quarter] is some(was) and fixed[quarter] is some(now) and was != now {
      changes.push(Correction { quarter, was, now })
    }
  }

  changes
}

// A line for each correction, in the table's order, and then their count.
pub fn report(streets: [Street]) -> Text {
  var lines = "", time_count = 0, street_count = 0
  for street in streets {
    changes = of_day(street.times)
    for change in changes {
      at = clock.quarter_text(change.quarter)
      lines.add("corrected {street.name} at {at}: {change.was}s -> {change.now}s\n")
    }

    time_count += changes.size
    if not changes.is_empty() { street_count += 1 }
  }

  if time_count == 0 { return "No times needed correcting.\n" }
  times = time_count.with_noun("time", "times")
  places = street_count.with_noun("street", "streets")
  lines + "Corrected {times} on {places}, where entering later meant leaving earlier.\n"
}
