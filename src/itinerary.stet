// A timed route, as it's shown to people.
import unicode
import ./allowance { Allowance, Leeway }
import ./clock { duration_text, time_text }
import ./crossing { Crossing }
import ./day { Day, Seconds }
import ./profile { is_faithful }
import ./reckoning

pub type Itinerary {
  pub readonly names: List<Text>,
  pub readonly days: List<Day>,
  pub readonly start: Size,
  crossings: List<Crossing>,
}
  claim @names.size == @days.size and crossing.is_timing(@crossings, @days, @start)

pub data ClosedAllDay { name: Text }

pub fn plan(names: [Text], days: [Day], start: Size) -> Itinerary {
  require names.size == days.size
  claim if succeeds {
    result.names == names and result.days == days and result.start == start
  }

  claim fails == any times in days { crossing.never_opens(times) }

  crossings = crossing.cross_all(days, start) catch closed {
    fail ClosedAllDay { name: names[closed.position] }
  }

  Itinerary { names, days, start, crossings }
}

pub fn Itinerary.report(self, margins: [Seconds]) -> Text {
  require margins.size == @names.size
  claim result.ends_with(@outcome(margins))

  unicode.format_table(@rows(), [:left, :right, :left, :right]) + @outcome(margins)
}

// Sets this trip beside the same one by the original table. Each runs on its own clock, so a
// difference includes what was carried over from the streets before.
pub fn Itinerary.comparison(self, originals: [Day], leeway: Leeway, margins: [Seconds]) -> Text {
  require originals.size == @names.size, margins.size == @names.size
  claim if succeeds { result.contains(@outcome(margins)) }
  claim if succeeds {
    result.ends_with(@mismatch_warning(originals, leeway, margins))
  }

  original = plan(@names, originals, @start)
  var rows = @rows()
  rows[0].append(["original", "difference"])
  for i, leg in original.crossings {
    rows[i + 1].append([time_text(leg.leave), difference_text(@crossings[i].leave - leg.leave)])
  }

  var text = unicode.format_table(rows, [:left, :right, :left, :right, :left, :left, :right])
  text.add(@outcome(margins))
  text.add("By the original table: {@versus(original)}.\n")

  // Otherwise a correction would look like an error of the packing.
  fixed = originals.map(times => day.corrected(times))
  if fixed != originals {
    text.add("By the corrected table: {@versus(plan(@names, fixed, @start))}.\n")
  }

  text + @mismatch_warning(originals, leeway, margins)
}

// The total, and then any warning that a closing could overturn it.
fn Itinerary.outcome(self, margins: [Seconds]) -> Text {
  claim result.ends_with(@closing_warning(margins))

  "Total: {@total_text()}.\n" + @closing_warning(margins)
}

// Empty, unless the file can't tell whether the courier gets into some street before it closes.
fn Itinerary.closing_warning(self, margins: [Seconds]) -> Text {
  claim if reckoning.windows(@days, @start, margins) returns reached {
    end = reached[@days.size]
    if reckoning.first_too_near(@days, reached) is some(near) {
      result
        == "Too near to call: {@names[near.position]} closes at {time_text(near.time)}. The route may end from {time_text(end.early)} to {time_text(end.late)}.\n"
    } else {
      result.is_empty()
    }
  }

  windows = reckoning.windows(@days, @start, margins)
  closing = reckoning.first_too_near(@days, windows) else return ""
  end = windows[@days.size]
  "Too near to call: {@names[closing.position]} closes at {time_text(closing.time)}. "
    + "The route may end from {time_text(end.early)} to {time_text(end.late)}.\n"
}

// Whether packing the original could have stored this day. The margin stands in for the street's
// limit, which the file doesn't keep.
spec fn could_come_from(stored: Day, original: Day, leeway: Leeway, margin: Seconds) -> Bool {
  is_faithful(stored, day.corrected(original), Allowance { leeway, limit: margin })
}

// Empty, unless a street shows that the file came from another table. It names the first that does.
fn Itinerary.mismatch_warning(self, originals: [Day], leeway: Leeway, margins: [Seconds]) -> Text {
  require originals.size == @names.size, margins.size == @names.size
  claim result.is_empty()
    == every i in 0..@names.size { could_come_from(@days[i], originals[i], leeway, margins[i]) }

  claim result.is_empty() or any i in 0..@names.size {
    result
        == "The file wasn't packed from this table: {@names[i]} differs by more than packing allows.\n"
      and not could_come_from(@days[i], originals[i], leeway, margins[i])
      and every k in 0..i { could_come_from(@days[k], originals[k], leeway, margins[k]) }
  }

  for i, name in @names {
    allowance = Allowance { leeway, limit: margins[i] }
    if profile.faithful_error(@days[i], day.corrected(originals[i]), allowance) is none {
      return "The file wasn't packed from this table: {name} differs by more than packing allows.\n"
    }
  }

  ""
}

fn Itinerary.versus(self, other: Itinerary) -> Text {
  "{other.total_text()} (difference {difference_text(@end() - other.end())})"
}

fn difference_text(seconds: Int) -> Text {
  sign = if seconds > 0 { "+" } else if seconds < 0 { "-" } else { "" }
  "{sign}{duration_text(seconds.abs())}"
}

// A row of headings, and then a row for each street.
fn Itinerary.rows(self) -> List<List<Text>> {
  var rows: List<List<Text>> = [["street", "wait", "enter", "drive", "leave"]]
  for i, leg in @crossings {
    wait = if leg.enter == leg.arrive { "-" } else { duration_text(leg.enter - leg.arrive) }
    drive = duration_text(leg.leave - leg.enter)
    rows.push([@names[i], wait, time_text(leg.enter), drive, time_text(leg.leave)])
  }

  rows
}

fn Itinerary.end(self) -> Int { @crossings.last()?.leave else @start }

fn Itinerary.total_text(self) -> Text {
  "{duration_text(@end() - @start)}, arriving at {time_text(@end())}"
}
