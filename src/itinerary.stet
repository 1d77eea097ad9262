// A timed route, as it's shown to people.
import unicode
import ./allowance { Allowance, Leeway }
import ./clock { duration_text, time_text }
import ./crossing { Crossing }
import ./day { Day, Seconds }
import ./profile { is_faithful }
import ./reckoning { Closing, Window }

// One street of a route: its times, and the most that any of them may be off.
pub data Leg { name: Text, times: Day, margin: Seconds }

pub type Itinerary {
  pub readonly legs: List<Leg>,
  pub readonly start: Size,
  crossings: List<Crossing>,
  windows: List<Window>,
  too_near: Closing?,
}
  claim crossing.is_timing(@crossings, days_of(@legs), @start)
  claim @windows == reckoning.windows(days_of(@legs), @start, margins_of(@legs))
  claim @too_near == reckoning.first_too_near(days_of(@legs), @windows)

pub data ClosedAllDay { name: Text }

fn days_of(legs: [Leg]) -> List<Day> {
  claim result.size == legs.size and every i in 0..legs.size { result[i] == legs[i].times }

  legs.map(leg => leg.times)
}

fn margins_of(legs: [Leg]) -> List<Seconds> {
  claim result.size == legs.size and every i in 0..legs.size { result[i] == legs[i].margin }

  legs.map(leg => leg.margin)
}

pub fn plan(take legs: List<Leg>, start: Size) -> Itinerary {
  claim if succeeds { result.legs == old legs and result.start == start }
  claim fails == any leg in old legs { crossing.never_opens(leg.times) }

  days = days_of(legs)
  crossings = cross_legs(legs, days, start)
  windows = reckoning.windows(days, start, margins_of(legs))
  too_near = reckoning.first_too_near(days, windows)
  Itinerary { legs, start, crossings, windows, too_near }
}

// Times the legs by these days, which may be a table's and not their own.
fn cross_legs(legs: [Leg], days: [Day], start: Size) -> List<Crossing> {
  claim if succeeds { crossing.is_timing(result, days, start) }
  claim fails == any times in days { crossing.never_opens(times) }

  crossing.cross_all(days, start) catch closed {
    fail ClosedAllDay { name: legs[closed.position].name }
  }
}

pub fn Itinerary.report(self) -> Text {
  claim result.ends_with(@outcome())

  unicode.format_table(@rows(), [:left, :right, :left, :right]) + @outcome()
}

// Sets this trip beside the same one by the original table. Each runs on its own clock, so a
// difference includes what was carried over from the streets before.
pub fn Itinerary.comparison(self, originals: [Day], leeway: Leeway) -> Text {
  require originals.size == @legs.size
  claim if succeeds { result.contains(@outcome()) }
  claim if succeeds { result.ends_with(@mismatch_warning(originals, leeway)) }

  original = cross_legs(@legs, originals, @start)
  var rows = @rows()
  rows[0].append(["original", "difference"])
  for i, timed in original {
    rows[i + 1].append([time_text(timed.leave), difference_text(@crossings[i].leave - timed.leave)])
  }

  var text = unicode.format_table(rows, [:left, :right, :left, :right, :left, :left, :right])
  text.add(@outcome())
  text.add("By the original table: {@versus(original)}.\n")

  // Otherwise a correction would look like an error of the packing.
  fixed = originals.map(times => day.corrected(times))
  if fixed != originals {
    text.add("By the corrected table: {@versus(cross_legs(@legs, fixed, @start))}.\n")
  }

  text + @mismatch_warning(originals, leeway)
}

// The total, and then any warning that a closing could overturn it.
fn Itinerary.outcome(self) -> Text {
  claim result.ends_with(@closing_warning())

  "Total: {@total_text(@crossings)}.\n" + @closing_warning()
}

// Empty, unless the file can't tell whether the courier gets into some street before it closes.
fn Itinerary.closing_warning(self) -> Text {
  claim if reckoning.windows(days_of(@legs), @start, margins_of(@legs)) returns reached {
    end = reached[@legs.size]
    if reckoning.first_too_near(days_of(@legs), reached) is some(near) {
      result
        == "Too near to call: {@legs[near.position].name} closes at {time_text(near.time)}. The route may end from {time_text(end.early)} to {time_text(end.late)}.\n"
    } else {
      result.is_empty()
    }
  }

  closing = @too_near else return ""
  end = @windows[@legs.size]
  "Too near to call: {@legs[closing.position].name} closes at {time_text(closing.time)}. "
    + "The route may end from {time_text(end.early)} to {time_text(end.late)}.\n"
}

// Whether packing the original could have stored this leg's times. The margin stands in for the
// street's limit, which the file doesn't keep.
spec fn could_come_from(leg: Leg, original: Day, leeway: Leeway) -> Bool {
  is_faithful(leg.times, day.corrected(original), Allowance { leeway, limit: leg.margin })
}

// Empty, unless a street shows that the file came from another table. It names the first that does.
fn Itinerary.mismatch_warning(self, originals: [Day], leeway: Leeway) -> Text {
  require originals.size == @legs.size
  claim result.is_empty()
    == every i in 0..@legs.size { could_come_from(@legs[i], originals[i], leeway) }

  claim result.is_empty() or any i in 0..@legs.size {
    result
        == "The file wasn't packed from this table: {@legs[i].name} differs by more than packing allows.\n"
      and not could_come_from(@legs[i], originals[i], leeway)
      and every k in 0..i { could_come_from(@legs[k], originals[k], leeway) }
  }

  for i, leg in @legs {
    allowance = Allowance { leeway, limit: leg.margin }
    if profile.faithful_error(leg.times, day.corrected(originals[i]), allowance) is none {
      return "The file wasn't packed from this table: {leg.name} differs by more than packing allows.\n"
    }
  }

  ""
}

fn Itinerary.versus(self, other: [Crossing]) -> Text {
  "{@total_text(other)} (difference {difference_text(@end(@crossings) - @end(other))})"
}

fn difference_text(seconds: Int) -> Text {
  sign = if seconds > 0 { "+" } else if seconds < 0 { "-" } else { "" }
  "{sign}{duration_text(seconds.abs())}"
}

// A row of headings, and then a row for each street.
fn Itinerary.rows(self) -> List<List<Text>> {
  var rows: List<List<Text>> = [["street", "wait", "enter", "drive", "leave"]]
  for i, timed in @crossings {
    wait = if timed.enter == timed.arrive { "-" } else { duration_text(timed.enter - timed.arrive) }
    drive = duration_text(timed.leave - timed.enter)
    rows.push([@legs[i].name, wait, time_text(timed.enter), drive, time_text(timed.leave)])
  }

  rows
}

// These two take the trip's own crossings, or those by a table.
fn Itinerary.end(self, crossings: [Crossing]) -> Int { crossings.last()?.leave else @start }

fn Itinerary.total_text(self, crossings: [Crossing]) -> Text {
  end = @end(crossings)
  "{duration_text(end - @start)}, arriving at {time_text(end)}"
}
