// How much longer a street takes in the rain.
import ./allowance { Percent }
import ./crossing { cross_all, is_no_slower }
import ./day { Day, Seconds, in_order, quarters, wait_between }
import ./profile { is_within }
import ./reckoning { closes_within, first_too_near, was_packed_from, windows }

// A time or a margin, raised by the percent, rounded up and held to 65535.
pub fn raised(time: Seconds, percent: Percent) -> Seconds {
  claim 100 * (Int(result) - 1) < (100 + percent) * time
  claim (100 + percent) * time <= 100 * result or result == 65535

  Seconds(min((Int(time) * (100 + percent)).ceil_div(100), 65535))
}

// Raising a steep fall makes it steeper, until a later entry would leave earlier. So the raised
// times are corrected, which changes none that a courier couldn't beat by waiting.
pub fn slowed(dry: Day, percent: Percent) -> Day {
  proved require in_order(dry)
  claim in_order(result)
  claim if percent == 0 { result == dry }
  claim every q in 0..quarters { (result[q] is none) == (dry[q] is none) }

  // Each time is the raised one, unless waiting for a later quarter's raised time is quicker.
  claim every q in 0..quarters {
    if result[q] is some(time) and dry[q] is some(was) { time <= raised(was, percent) }
  }

  claim every q in 0..quarters {
    if result[q] is some(time) {
      any later in 0..quarters {
        dry[later] is some(drive) and Int(time) == wait_between(q, later) + raised(drive, percent)
      }
    }
  }

  // This spares a dry route the work.
  if percent == 0 { return dry }
  day.corrected(all_raised(dry, percent))
}

fn all_raised(dry: Day, percent: Percent) -> Day {
  var wet: Day = [none; quarters]
  for q in 0..quarters {
    if dry[q] is some(time) { wet[q] = raised(time, percent) }
  }

  wet
}

// The line that keeps a slowed route from being taken for a dry one.
pub fn heading(percent: Percent) -> Text {
  claim if percent == 0 { result.is_empty() } else { result == "Slowed by {percent}%.\n" }

  if percent == 0 { "" } else { "Slowed by {percent}%.\n" }
}

spec fn are_slowed(wet: [Day], dry: [Day], percent: Percent) -> Bool {
  wet.size == dry.size
    and every i in 0..dry.size { in_order(dry[i]) and wet[i] == slowed(dry[i], percent) }
}

// A slowed route never leaves any of its streets earlier than the dry one does.
pub proof fn never_ends_earlier(wet: [Day], dry: [Day], percent: Percent, start: Size) {
  require are_slowed(wet, dry, percent)
  claim if cross_all(dry, start) returns first and cross_all(wet, start) returns second {
    every i in 0..dry.size { first[i].leave <= second[i].leave }
  }

  // A cut never goes below the dry time, since waiting couldn't beat that.
  prove every i in 0..dry.size { is_no_slower(dry[i], wet[i]) }

  crossing.slower_route_never_ends_earlier(dry, wet, start, start)
}

// If the corrected table is slowed too, a route by it ends between the two slowed reckonings. With
// no warning, it never reaches a street on the other side of a closing from the slowed file.
pub proof fn reckonings_still_hold(
  stored: [Day],
  wanted: [Day],
  margins: [Seconds],
  percent: Percent,
  start: Size,
  at: Size,
) {
  require was_packed_from(stored, wanted, margins), at < wanted.size

  spec wet_file = stored.map(times => slowed(times, percent))
  spec wet_table = wanted.map(times => slowed(times, percent))
  spec wet_margins = margins.map(margin => raised(margin, percent))
  claim if windows(wet_file, start, wet_margins) returns reached
      and cross_all(wet_table, start) returns real {
    reached[wanted.size].early <= real[wanted.size - 1].leave <= reached[wanted.size].late
  }

  claim if windows(wet_file, start, wet_margins) returns reached
      and first_too_near(wet_file, reached) is none
      and cross_all(wet_file, start) returns told
      and cross_all(wet_table, start) returns real {
    not closes_within(wet_table[at], told[at].arrive, real[at].arrive)
      and not closes_within(wet_table[at], real[at].arrive, told[at].arrive)
  }

  prove every i in 0..wanted.size { is_within(wet_file[i], wet_table[i], wet_margins[i]) } by {
    stays_within(stored[i], wanted[i], margins[i], percent)
  }

  reckoning.table_ends_in_the_window(wet_file, wet_table, start, wet_margins)
  reckoning.no_warning_means_no_surprise(wet_file, wet_table, start, wet_margins, at)
}

proof fn stays_within(stored: Day, wanted: Day, margin: Seconds, percent: Percent) {
  require in_order(wanted), is_within(stored, wanted, margin)
  claim is_within(slowed(stored, percent), slowed(wanted, percent), raised(margin, percent))

  // Rounding up two times can't part them by more than their margin, once that's rounded up too.
  prove every q in 0..quarters {
    if stored[q] is some(kept) and wanted[q] is some(time) {
      (Int(raised(kept, percent)) - raised(time, percent)).abs() <= raised(margin, percent)
    }
  }
}
