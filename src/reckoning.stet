// How early and how late a courier may really be along a route, given that each stored time may be
// off by the tolerance, and the closings that fall in between.
import ./crossing { cross }
import ./day { Day, Seconds, quarter_seconds, quarters }

// When the early and the late reckoning get to one point of the route.
pub data Window { early: Size, late: Size }

// The street at this position in the route closes at this time.
pub data Closing { position: Size, time: Int }

// Returns a window for reaching each street, and then one for leaving the last. Every street has to
// open at some time.
pub fn windows(route: [Day], start: Size, tolerance: Seconds) -> List<Window> {
  var all: List<Window> = [Window { early: start, late: start }]
  for position, street in route { all.push(on_leaving(street, all[position], tolerance)) }
  all
}

fn on_leaving(street: Day, reached: Window, tolerance: Seconds) -> Window {
  early = cross(street, reached.early) else panic("the street opens")
  late = cross(street, reached.late) else panic("the street opens")
  Window { early: max(early.leave - tolerance, early.enter), late: late.leave + tolerance }
}

// The earliest closing of the first street that's too near to call.
pub fn first_too_near(route: [Day], reached: [Window]) -> Closing? {
  require reached.size >= route.size

  for position, street in route {
    if first_closing(street, reached[position]) is some(time) { return Closing { position, time } }
  }

  none
}

// The first time that the street closes after the window's start, and no later than its end.
fn first_closing(street: Day, window: Window) -> Int? {
  // A window can span many days, but they're all the same, so one is enough to search.
  first = window.early / quarter_seconds + 1
  for quarter in first..min(window.late / quarter_seconds + 1, first + quarters) {
    if street[quarter % quarters] is none and street[(quarter - 1) % quarters] is not none {
      return quarter * quarter_seconds
    }
  }

  none
}
