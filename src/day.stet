// One street's travel times over a day, and the rule that entering later never means leaving
// earlier. Every day is the same, so the rule also holds from one day into the next.

pub const quarters = 96
pub const quarter_seconds = 900
pub const day_seconds = quarters * quarter_seconds

// The packed format has at most 16 bits for a travel time, which is a little over 18 hours.
pub type Seconds = u16

// How long the street takes if it's entered at the start of each quarter hour, from 00:00. A
// quarter has none if the street is closed for it.
pub type Day = [Seconds?; quarters]

// Whether no later entry, today or tomorrow, leaves the street before an earlier one.
pub spec fn in_order(day: Day) -> Bool {
  every early in 0..quarters {
    every late in 0..quarters {
      if day[early] is some(first) and day[late] is some(second) {
        Int(first) <= wait_between(early, late) + Int(second)
      }
    }
  }
}

// The seconds from the start of one quarter until the other next starts.
pub spec fn wait_between(from: Int, to: Int) -> Int {
  900 * if to >= from { to - from } else { to + 96 - from }
}

// Cuts each time that a courier could beat by waiting, down to that wait and the later time.
pub fn corrected(given: Day) -> Day {
  claim in_order(result)
  claim every q in 0..quarters { (result[q] is none) == (given[q] is none) }
  claim every q in 0..quarters {
    if result[q] is some(time) and given[q] is some(was) { time <= was }
  }

  // No time is invented: each can be had, by the given table, by entering then or by waiting.
  claim every q in 0..quarters {
    if result[q] is some(time) {
      any later in 0..quarters {
        given[later] is some(drive) and Int(time) == wait_between(q, later) + Int(drive)
      }
    }
  }

  // `best` is the entry after q that leaves first. Those entries include all of tomorrow's.
  var best = first_to_leave(given) else return given
  var soonest = day_seconds + exit(given, best), day = given
  for q in reverse 0..quarters {
    invariant soonest == exit(given, best) + day_seconds
      or (best >= q and soonest == exit(given, best))
    invariant every k in 0..quarters {
      if given[k] is not none {
        soonest <= exit(given, k) + if k >= q { 0 } else { day_seconds }
      }
    }

    invariant every k in 0..quarters {
      if k < q or given[k] is none { day[k] == given[k] } else { is_best(given, k, day[k]) }
    }

    if given[q] is none { continue }
    if exit(given, q) <= soonest { (best, soonest) = (q, exit(given, q)) }
    day[q] = Seconds(soonest - q * quarter_seconds)
  }

  day
}

// Whether the time is the least that any wait from quarter q can give.
spec fn is_best(given: Day, q: Int, time: Seconds?) -> Bool {
  least = time else return false
  (every later in 0..quarters {
    if given[later] is some(drive) { Int(least) <= wait_between(q, later) + Int(drive) }
  })
    and (any later in 0..quarters {
      given[later] is some(drive) and Int(least) == wait_between(q, later) + Int(drive)
    })
}

// When an entry at the start of an open quarter leaves the street.
pub fn exit(day: Day, q: Int) -> Int {
  require 0 <= q < quarters, day[q] is not none

  q * quarter_seconds + Int(day[q] else panic("the quarter is open"))
}

// The quarter whose entry leaves the street first, or none if it's closed all day.
fn first_to_leave(day: Day) -> Int? {
  claim if result is some(q) { 0 <= q < quarters and day[q] is not none }
  claim every k in 0..quarters {
    if day[k] is not none { result is some(q) and exit(day, q) <= exit(day, k) }
  }

  var best: Int? = none
  for q in 0..quarters {
    if day[q] is none { continue }
    if best is some(other) and exit(day, other) <= exit(day, q) { continue }
    best = q
  }

  best
}

pub fn is_in_order(day: Day) -> Bool {
  claim result == in_order(day)

  corrected(day) == day
}
