// A timed route, as it's shown to people.
import unicode
import ./clock { duration_text, time_text }
import ./crossing { Crossing }
import ./day { Day }

// There's a crossing for each name.
pub type Itinerary { names: List<Text>, start: Size, crossings: List<Crossing> }

pub data ClosedAllDay { name: Text }

pub fn plan(names: [Text], days: [Day], start: Size) -> Itinerary {
  require names.size == days.size

  crossings = crossing.cross_all(days, start) catch closed {
    fail ClosedAllDay { name: names[closed.position] }
  }

  Itinerary { names, start, crossings }
}

pub fn Itinerary.report(self) -> Text {
  unicode.format_table(@rows(), [:left, :right, :left, :right]) + "Total: {@total_text()}.\n"
}

// A row of headings, and then a row for each street.
fn Itinerary.rows(self) -> List<List<Text>> {
  var rows: List<List<Text>> = [["street", "wait", "enter", "drive", "leave"]]
  for i, leg in @crossings {
    wait = if leg.enter == leg.arrive { "-" } else { duration_text(leg.enter - leg.arrive) }
    drive = duration_text(leg.leave - leg.enter)
    rows.push([@names[i], wait, time_text(leg.enter), drive, time_text(leg.leave)])
  }

  rows
}

fn Itinerary.end(self) -> Int { @crossings.last()?.leave else @start }

fn Itinerary.total_text(self) -> Text {
  "{duration_text(@end() - @start)}, arriving at {time_text(@end())}"
}
