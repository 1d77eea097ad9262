// How early and how late a courier may really be along a route, given that each stored time may be
// off by its street's margin, and the closings that fall in between.
import ./crossing { Crossing, cross, cross_all, is_timing }
import ./day { Day, Seconds, in_order, quarter_seconds, quarters }
import ./profile { is_within }

// When the early and the late reckoning get to one point of the route.
pub data Window { early: Size, late: Size }

// The street at this position in the route closes at this time.
pub data Closing { position: Size, time: Int }

// Whether both reckonings set off at the start, and go on from each street as they should.
pub spec fn is_reckoning(reached: [Window], route: [Day], start: Int, margins: [Seconds]) -> Bool {
  reached.size == route.size + 1
    and margins.size == route.size
    and reached[0].early == start
    and reached[0].late == start
    and every i in 0..route.size { is_step(route[i], reached[i], reached[i + 1], margins[i]) }
}

spec fn is_step(street: Day, reached: Window, left: Window, margin: Int) -> Bool {
  cross(street, reached.early) is some(early)
    and cross(street, reached.late) is some(late)
    and left.early == max(early.leave - margin, early.enter)
    and left.late == late.leave + margin
}

// Whether the street is closed at this second, and was open the second before.
pub spec fn closes_at(street: Day, time: Int) -> Bool {
  time > 0 and street[time / 900 % 96] is none and street[(time - 1) / 900 % 96] is not none
}

// Whether the street closes after the first time, and no later than the second.
pub spec fn closes_within(street: Day, after: Int, until: Int) -> Bool {
  any time in after + 1..until + 1 { closes_at(street, time) }
}

// Whether none of the route's first `count` streets is too near to call.
pub spec fn is_clear(route: [Day], reached: [Window], count: Int) -> Bool {
  count <= route.size and count <= reached.size and every i in 0..count {
    not closes_within(route[i], reached[i].early, reached[i].late)
  }
}

pub spec fn is_first_too_near(closing: Closing, route: [Day], reached: [Window]) -> Bool {
  at = closing.position
  at < route.size
    and at < reached.size
    and is_clear(route, reached, at)
    and reached[at].early < closing.time <= reached[at].late
    and closes_at(route[at], closing.time)
    and not closes_within(route[at], reached[at].early, closing.time - 1)
}

// Returns a window for reaching each street, and then one for leaving the last. Every street has to
// open at some time.
pub fn windows(route: [Day], start: Size, margins: [Seconds]) -> List<Window> {
  require margins.size == route.size
  claim is_reckoning(result, route, start, margins)

  var reached: List<Window> = [Window { early: start, late: start }]
  for position, street in route {
    reached.push(on_leaving(street, reached[position], margins[position]))
  }

  reached
}

fn on_leaving(street: Day, reached: Window, margin: Seconds) -> Window {
  early = cross(street, reached.early) else panic("the street opens")
  late = cross(street, reached.late) else panic("the street opens")
  Window { early: max(early.leave - margin, early.enter), late: late.leave + margin }
}

// The earliest closing of the first street that's too near to call.
pub fn first_too_near(route: [Day], reached: [Window]) -> Closing? {
  require reached.size >= route.size
  claim (result is none) == is_clear(route, reached, route.size)
  claim if result is some(closing) { is_first_too_near(closing, route, reached) }

  for position, street in route {
    if first_closing(street, reached[position]) is some(time) { return Closing { position, time } }
  }

  none
}

// The first time that the street closes after the window's start, and no later than its end.
fn first_closing(street: Day, window: Window) -> Int? {
  claim if result is some(time) {
    window.early < time <= window.late
      and closes_at(street, time)
      and not closes_within(street, window.early, time - 1)
  } else {
    not closes_within(street, window.early, window.late)
  }

  // A window can span many days, but they're all the same, so one is enough to search.
  first = window.early / quarter_seconds + 1
  for quarter in first..min(window.late / quarter_seconds + 1, first + quarters) {
    if street[quarter % quarters] is none and street[(quarter - 1) % quarters] is not none {
      return quarter * quarter_seconds
    }
  }

  // A closing would have had a twin in the day that was searched.
  prove every time in window.early + 1..window.late + 1 { not closes_at(street, time) } by {
    spec twin = first + (time / 900 - first) % 96
    prove if closes_at(street, time) {
      first <= twin <= time / 900
        and street[twin % 96] is none
        and street[(twin - 1) % 96] is not none
    }
  }

  none
}

// Whether each street of the file's route is true to that of the corrected table's.
pub spec fn was_packed_from(stored: [Day], wanted: [Day], margins: [Seconds]) -> Bool {
  stored.size == wanted.size and margins.size == wanted.size and every i in 0..wanted.size {
    in_order(wanted[i]) and is_within(stored[i], wanted[i], margins[i])
  }
}

// By the corrected table, a route ends no sooner than the early reckoning, and no later than the
// late one.
pub proof fn table_ends_in_the_window(
  stored: [Day],
  wanted: [Day],
  start: Size,
  margins: [Seconds],
) {
  require was_packed_from(stored, wanted, margins), wanted.size > 0
  claim if windows(stored, start, margins) returns reached
      and cross_all(wanted, start) returns real {
    reached[wanted.size].early <= real[wanted.size - 1].leave <= reached[wanted.size].late
  }

  if windows(stored, start, margins) returns reached and cross_all(wanted, start) returns real {
    stays_in_windows(stored, wanted, real, reached, start, margins, wanted.size)
  }
}

// With no warning, the file and the corrected table never reach a street on opposite sides of its
// closing.
pub proof fn no_warning_means_no_surprise(
  stored: [Day],
  wanted: [Day],
  start: Size,
  margins: [Seconds],
  at: Size,
) {
  require was_packed_from(stored, wanted, margins), at < wanted.size
  claim if windows(stored, start, margins) returns reached
      and first_too_near(stored, reached) is none
      and cross_all(stored, start) returns told
      and cross_all(wanted, start) returns real {
    not closes_within(wanted[at], told[at].arrive, real[at].arrive)
      and not closes_within(wanted[at], real[at].arrive, told[at].arrive)
  }

  if windows(stored, start, margins) returns reached
      and cross_all(stored, start) returns told
      and cross_all(wanted, start) returns real {
    stays_in_windows(stored, stored, told, reached, start, margins, at)
    stays_in_windows(stored, wanted, real, reached, start, margins, at)
  }
}

// If every margin is 0, the two reckonings never part, so nothing is too near to call.
pub proof fn exact_file_never_warns(route: [Day], start: Size, margins: [Seconds]) {
  require margins.size == route.size, every margin in margins { margin == 0 }
  claim if windows(route, start, margins) returns reached { first_too_near(route, reached) is none }

  if windows(route, start, margins) returns reached {
    prove every i in 0..route.size { reached[i].early == reached[i].late } by {
      stay_together(route, reached, start, margins, i)
    }
  }
}

proof fn stay_together(
  route: [Day],
  reached: [Window],
  start: Int,
  margins: [Seconds],
  count: Int,
) {
  require every margin in margins { margin == 0 }
  require is_reckoning(reached, route, start, margins), 0 <= count <= route.size
  decreases count
  claim reached[count].early == reached[count].late

  if count > 0 { stay_together(route, reached, start, margins, count - 1) }
}

// A trip by the table is inside the window once it has crossed `count` streets.
proof fn stays_in_windows(
  stored: [Day],
  wanted: [Day],
  real: [Crossing],
  reached: [Window],
  start: Int,
  margins: [Seconds],
  count: Int,
) {
  require was_packed_from(stored, wanted, margins), 0 <= count <= wanted.size
  require is_timing(real, wanted, start), is_reckoning(reached, stored, start, margins)
  decreases count
  claim reached[count].early
    <= (if count == 0 { start } else { real[count - 1].leave })
    <= reached[count].late

  if count == 0 { return }
  i = count - 1
  stays_in_windows(stored, wanted, real, reached, start, margins, i)
  leaves_in_window(stored[i], wanted[i], reached[i], reached[count], margins[i], real[i].arrive)
}

// By the table, the courier leaves between those who arrive at the window's two ends.
proof fn leaves_in_window(
  stored: Day,
  wanted: Day,
  reached: Window,
  left: Window,
  margin: Int,
  arrive: Int,
) {
  require in_order(wanted), is_within(stored, wanted, margin)
  require is_step(stored, reached, left, margin), reached.early <= arrive <= reached.late
  claim if cross(wanted, arrive) is some(real) { left.early <= real.leave <= left.late }

  crossing.can_be_timed(wanted, reached.early)
  crossing.can_be_timed(wanted, reached.late)
  crossing.later_never_leaves_earlier(wanted, reached.early, arrive)
  crossing.later_never_leaves_earlier(wanted, arrive, reached.late)

  // The file has each of those two crossings to within the margin.
  crossing.faithful_at_every_second(stored, wanted, margin, reached.early)
  crossing.faithful_at_every_second(stored, wanted, margin, reached.late)
}
