// Lists and words the changes that correcting a table makes.
import ./clock
import ./day { Day, Seconds, quarters }
import ./timetable { Street }

pub data Correction { quarter: Int, was: Seconds, now: Seconds }

// The quarters whose times correcting changes, from the earliest.
spec fn changed_quarters(given: Day) -> [Int] {
  range_list(0, 96).filter(q => day.corrected(given)[q] != given[q])
}

// The report's line about one of those quarters.
spec fn line_for(street: Street, q: Int) -> [u8] {
  if not (0 <= q < 96) { return [] }
  was = street.times[q] else 0
  now = day.corrected(street.times)[q] else 0
  "corrected {street.name} at ".bytes + clock.quarter_spelling(q) + ": {was}s -> {now}s\n".bytes
}

spec fn lines_for(street: Street) -> [u8] {
  changed_quarters(street.times).flat_map(q => line_for(street, q))
}

spec fn counted(count: Int, noun: [u8]) -> [u8] {
  decimal_with_commas(count) + " " + noun + if count == 1 { "" } else { "s" }
}

// All that has to be printed about a table: a line for each time that changes, and their count.
pub spec fn full_report(streets: [Street]) -> [u8] {
  times = streets.sum(street => changed_quarters(street.times).size)
  places = streets.count(street => changed_quarters(street.times).size > 0)
  streets.flat_map(street => lines_for(street))
    + if times == 0 {
      "No times needed correcting.\n"
    } else {
      "Corrected "
        + counted(times, "time")
        + " on "
        + counted(places, "street")
        + ", where entering later meant leaving earlier.\n"
    }
}

pub fn of_day(given: Day) -> List<Correction> {
  // Every change is listed, and nothing else is.
  claim result.map(change => change.quarter) == changed_quarters(given)
  claim every change in result {
    0 <= change.quarter < quarters
      and change.was != change.now
      and given[change.quarter] == change.was
      and day.corrected(given)[change.quarter] == change.now
  }

  fixed = day.corrected(given)
  var changes = List<Correction>()
  for quarter in 0..quarters {
    if given[quarter] is some(was) and fixed[quarter] is some(now) and was != now {
      changes.push(Correction { quarter, was, now })
    }
  }

  changes
}

// A line for each correction, in the table's order, and then their count.
pub fn report(streets: [Street]) -> Text {
  claim result.bytes == full_report(streets)

  var lines = "", time_count = 0, street_count = 0
  for row, street in streets {
    invariant lines.bytes == streets[..row].flat_map(each => lines_for(each))
    invariant time_count == streets[..row].sum(each => changed_quarters(each.times).size)
    invariant street_count == streets[..row].count(each => changed_quarters(each.times).size > 0)

    changes = of_day(street.times)
    spec earlier = lines.bytes
    for i, change in changes {
      invariant lines.bytes
        == earlier + changed_quarters(street.times)[..i].flat_map(q => line_for(street, q))

      at = clock.quarter_text(change.quarter)
      lines.add("corrected {street.name} at {at}: {change.was}s -> {change.now}s\n")
    }

    time_count += changes.size
    if not changes.is_empty() { street_count += 1 }
  }

  if time_count == 0 { return "No times needed correcting.\n" }
  times = time_count.with_noun("time", "times")
  places = street_count.with_noun("street", "streets")
  lines + "Corrected {times} on {places}, where entering later meant leaving earlier.\n"
}
