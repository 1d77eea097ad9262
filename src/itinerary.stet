// A timed route, as it's shown to people.
import unicode
import ./clock { duration_text, time_text }
import ./crossing { Crossing }
import ./day { Day, Seconds }
import ./profile

// There's a day and a crossing for each name.
pub type Itinerary { names: List<Text>, days: List<Day>, start: Size, crossings: List<Crossing> }

pub data ClosedAllDay { name: Text }

pub fn plan(names: [Text], days: [Day], start: Size) -> Itinerary {
  require names.size == days.size

  crossings = crossing.cross_all(days, start) catch closed {
    fail ClosedAllDay { name: names[closed.position] }
  }

  Itinerary { names, days, start, crossings }
}

pub fn Itinerary.report(self) -> Text {
  unicode.format_table(@rows(), [:left, :right, :left, :right]) + "Total: {@total_text()}.\n"
}

// Sets this trip beside the same one by the original table. Each runs on its own clock, so a
// difference includes what was carried over from the streets before.
pub fn Itinerary.comparison(self, originals: [Day], tolerance: Seconds) -> Text {
  original = plan(@names, originals, @start)
  var rows = @rows()
  rows[0].append(["original", "difference"])
  for i, leg in original.crossings {
    rows[i + 1].append([time_text(leg.leave), difference_text(@crossings[i].leave - leg.leave)])
  }

  var text = unicode.format_table(rows, [:left, :right, :left, :right, :left, :left, :right])
  text.add("Total: {@total_text()}.\n")
  text.add("By the original table: {@versus(original)}.\n")

  // Otherwise a correction would look like an error of the packing.
  fixed = originals.map(times => day.corrected(times))
  if fixed != originals {
    text.add("By the corrected table: {@versus(plan(@names, fixed, @start))}.\n")
  }

  for i, name in @names {
    if profile.faithful_error(@days[i], fixed[i], tolerance) is none {
      text.add(
        "The file wasn't packed from this table: {name} differs by more than packing allows.\n"
      )
      break
    }
  }

  text
}

fn Itinerary.versus(self, other: Itinerary) -> Text {
  "{other.total_text()} (difference {difference_text(@end() - other.end())})"
}

fn difference_text(seconds: Int) -> Text {
  sign = if seconds > 0 { "+" } else if seconds < 0 { "-" } else { "" }
  "{sign}{duration_text(seconds.abs())}"
}

// A row of headings, and then a row for each street.
fn Itinerary.rows(self) -> List<List<Text>> {
  var rows: List<List<Text>> = [["street", "wait", "enter", "drive", "leave"]]
  for i, leg in @crossings {
    wait = if leg.enter == leg.arrive { "-" } else { duration_text(leg.enter - leg.arrive) }
    drive = duration_text(leg.leave - leg.enter)
    rows.push([@names[i], wait, time_text(leg.enter), drive, time_text(leg.leave)])
  }

  rows
}

fn Itinerary.end(self) -> Int { @crossings.last()?.leave else @start }

fn Itinerary.total_text(self) -> Text {
  "{duration_text(@end() - @start)}, arriving at {time_text(@end())}"
}
