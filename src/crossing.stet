// Times a street or a route from any second. Times count seconds from the midnight before setting
// off, so they go on past 24:00.
import ./day { Day, day_seconds, in_order, quarter_seconds, quarters, wait_between }
import ./profile { is_within }

// A courier who finds the street closed waits, and so enters after arriving.
pub data Crossing { arrive: Int, enter: Int, leave: Int }

// The street at this position in the route never opens.
pub data NeverOpen { position: Size }

pub spec fn never_opens(street: Day) -> Bool {
  every q in 0..quarters { street[q] is none }
}

// Whether there's a crossing for each street, which is timed from when the one before is left.
pub spec fn is_timing(crossings: [Crossing], route: [Day], start: Int) -> Bool {
  crossings.size == route.size and every i in 0..route.size {
    arrive = if i == 0 { start } else { crossings[i - 1].leave }
    arrive >= 0 and cross(route[i], arrive) == crossings[i]
  }
}

pub fn cross_all(route: [Day], start: Int) -> List<Crossing> {
  require start >= 0
  claim if succeeds { is_timing(result, route, start) }
  claim fails == any street in route { never_opens(street) }

  var crossings = List<Crossing>(), now = start
  for position, street in route {
    // The prover finds these by itself, but only after a long search.
    invariant is_timing(crossings, route[..position], start)
    invariant now == if position == 0 { start } else { crossings[position - 1].leave }

    crossing = cross(street, now) else fail NeverOpen { position }
    crossings.push(crossing)
    now = crossing.leave
  }

  crossings
}

// Returns none if the street is closed all day. The travel time runs in a straight line from one
// open quarter's start to the next one's, since a step down would let a later entry leave earlier.
pub fn cross(street: Day, arrive: Int) -> Crossing? {
  require arrive >= 0
  claim (result is none) == every q in 0..quarters { street[q] is none }
  claim if result is some(crossing) {
    crossing.arrive == arrive and arrive <= crossing.enter <= crossing.leave
  }

  // Nobody enters a closed street, and nobody waits at an open one.
  claim if result is some(crossing) {
    street[crossing.enter / 900 % 96] is not none
      and (crossing.enter == arrive or crossing.enter % 900 == 0)
      and every q in arrive / 900..crossing.enter / 900 { street[q % 96] is none }
  }

  // At the start of an open quarter, the street takes just what its day says.
  claim if arrive % 900 == 0 and street[arrive / 900 % 96] is some(time) {
    result is some(crossing) and crossing.leave == arrive + Int(time)
  }

  from = try next_open(street, arrive / quarter_seconds)
  to = next_open(street, from + 1) else panic("it opens again tomorrow")
  enter = max(arrive, from * quarter_seconds)
  leave = between(
    exit_on_any_day(street, from),
    exit_on_any_day(street, to),
    enter - from * quarter_seconds,
    (to - from) * quarter_seconds,
  )
  Crossing { arrive, enter, leave }
}

// Here and below, quarters go on counting into the following days.
fn is_open(street: Day, quarter: Int) -> Bool { street[quarter % quarters] is not none }

fn exit_on_any_day(street: Day, quarter: Int) -> Int {
  quarter / quarters * day_seconds + day.exit(street, quarter % quarters)
}

fn next_open(street: Day, from: Int) -> Int? {
  require 0 <= from <= Int.max_value() - quarters
  claim (result is none) == every q in 0..quarters { street[q] is none }
  claim if result is some(found) {
    from <= found < from + quarters
      and is_open(street, found)
      and every q in from..found { not is_open(street, q) }
  }

  for quarter in from..from + quarters {
    if is_open(street, quarter) { return quarter }
  }

  // Each quarter of the day came up once.
  prove every q in 0..quarters { not is_open(street, from + (q - from).floor_mod(quarters)) }

  none
}

// The value `elapsed` of the way along a line that's `span` long, rounded down.
fn between(first: Int, last: Int, elapsed: Int, span: Int) -> Int {
  require 0 <= elapsed < span

  first + ((last - first) * elapsed).floor_div(span)
}

// A courier who enters in quarter `first` takes a time on the straight line from that quarter's to
// the next open one's, rounded down.
pub proof fn runs_in_a_straight_line(street: Day, arrive: Int, first: Int, second: Int) {
  require arrive >= 0, 0 <= first < second
  require every q in first + 1..second { street[q % 96] is none }
  claim if cross(street, arrive) is some(crossing)
      and crossing.enter / 900 == first
      and street[first % 96] is some(from_time)
      and street[second % 96] is some(to_time) {
    rise = (Int(to_time) - Int(from_time)) * (crossing.enter - first * 900)
    crossing.leave - crossing.enter == Int(from_time) + rise.floor_div((second - first) * 900)
  }

  from = next_open(street, arrive / 900) else return
  to = next_open(street, from + 1) else return
  from_time = street[first % 96] else return
  to_time = street[second % 96] else return
  if from != first { return }
  prove to == second
  drive_is_on_the_line(
    first * 900,
    Int(from_time),
    Int(to_time),
    max(arrive - from * 900, 0),
    (to - from) * 900,
  )
}

// The line between two exits is the line between their travel times, plus the time of entry.
proof fn drive_is_on_the_line(start: Int, first: Int, last: Int, elapsed: Int, span: Int) {
  require 0 <= elapsed < span
  claim exact_between(start + first, start + span + last, elapsed, span)
    == start + elapsed + first + ((last - first) * elapsed).floor_div(span)
}

// Timing a street can only overflow at times far beyond any Size.
pub proof fn can_be_timed(street: Day, arrive: Size) { claim cross(street, arrive) returns _ }

pub proof fn later_never_leaves_earlier(street: Day, early: Int, late: Int) {
  require in_order(street), 0 <= early <= late
  claim if cross(street, early) is some(first) and cross(street, late) is some(second) {
    first.leave <= second.leave
  }

  slower_never_leaves_earlier(street, street, early, late)
}

// Whether the two days have the same closures, and no time of the first is above the second's.
pub spec fn is_no_slower(quick: Day, slow: Day) -> Bool {
  every q in 0..quarters {
    if quick[q] is some(time) { slow[q] is some(other) and time <= other } else { slow[q] is none }
  }
}

// A courier who comes no earlier, on a day that's no quicker, doesn't leave first.
pub proof fn slower_never_leaves_earlier(quick: Day, slow: Day, early: Int, late: Int) {
  require in_order(quick), is_no_slower(quick, slow), 0 <= early <= late
  claim if cross(quick, early) is some(first) and cross(slow, late) is some(second) {
    first.leave <= second.leave
  }

  // The early entry is on the quick day's line from quarter a to b, and the late one on the slow
  // day's from c to d. The quick day has a line from c to d too, which lies no higher.
  a = next_open(quick, early / 900) else return
  b = next_open(quick, a + 1) else return
  c = next_open(slow, late / 900) else return
  d = next_open(slow, c + 1) else return
  into_first = max(early - a * 900, 0)
  into_second = max(late - c * 900, 0)
  prove if cross(quick, early) is some(first) {
    first.leave
      == exact_between(exact_exit(quick, a), exact_exit(quick, b), into_first, (b - a) * 900)
  }

  prove if cross(slow, late) is some(second) {
    second.leave
      == exact_between(exact_exit(slow, c), exact_exit(slow, d), into_second, (d - c) * 900)
  }

  lines_rise(quick, a, b, into_first, c, d, into_second)
  line_is_below(
    (exact_exit(quick, c), exact_exit(quick, d)),
    (exact_exit(slow, c), exact_exit(slow, d)),
    0,
    into_second,
    (d - c) * 900,
  )
}

// Two points are in order if they're on the same line, or if the first line ends before the second
// starts.
proof fn lines_rise(
  street: Day,
  a: Int,
  b: Int,
  into_first: Int,
  c: Int,
  d: Int,
  into_second: Int,
) {
  require in_order(street), 0 <= a < b, 0 <= c < d
  require is_open(street, a), is_open(street, b), is_open(street, c), is_open(street, d)
  require 0 <= into_first < (b - a) * 900, 0 <= into_second < (d - c) * 900
  require (a == c and b == d and into_first <= into_second) or b <= c
  claim exact_between(exact_exit(street, a), exact_exit(street, b), into_first, (b - a) * 900)
    <= exact_between(exact_exit(street, c), exact_exit(street, d), into_second, (d - c) * 900)

  exits_rise(street, a, b)
  exits_rise(street, c, d)
  if a != c { exits_rise(street, b, c) }
}

// Setting off later never gets a courier out of any street of a route earlier.
pub proof fn later_start_never_ends_earlier(route: [Day], early: Int, late: Int) {
  require route.all(street => in_order(street)), 0 <= early <= late
  claim if cross_all(route, early) returns first and cross_all(route, late) returns second {
    every i in 0..route.size { first[i].leave <= second[i].leave }
  }

  slower_route_never_ends_earlier(route, route, early, late)
}

// Whether each street of the first route is in order, and no slower than the second route's.
pub spec fn are_no_slower(quick: [Day], slow: [Day]) -> Bool {
  quick.size == slow.size
    and every i in 0..quick.size { in_order(quick[i]) and is_no_slower(quick[i], slow[i]) }
}

// A courier who sets off no earlier, on streets that are no quicker, leaves none of them first.
pub proof fn slower_route_never_ends_earlier(quick: [Day], slow: [Day], early: Int, late: Int) {
  require are_no_slower(quick, slow), 0 <= early <= late
  claim if cross_all(quick, early) returns first and cross_all(slow, late) returns second {
    every i in 0..quick.size { first[i].leave <= second[i].leave }
  }

  if cross_all(quick, early) returns first and cross_all(slow, late) returns second {
    prove every i in 0..quick.size { first[i].leave <= second[i].leave } by {
      stays_behind(quick, slow, first, second, early, late, i)
    }
  }
}

// Whoever leaves one street no earlier also reaches the next one no earlier.
proof fn stays_behind(
  quick: [Day],
  slow: [Day],
  first: [Crossing],
  second: [Crossing],
  early: Int,
  late: Int,
  position: Int,
) {
  require are_no_slower(quick, slow), 0 <= early <= late, 0 <= position < quick.size
  require is_timing(first, quick, early), is_timing(second, slow, late)
  decreases position
  claim first[position].leave <= second[position].leave

  if position > 0 {
    stays_behind(quick, slow, first, second, early, late, position - 1)
  }

  slower_never_leaves_earlier(
    quick[position],
    slow[position],
    first[position].arrive,
    second[position].arrive,
  )
}

// A courier who trusts the file waits exactly as long as the table says, and is never out by more
// than its margin on a street, even between the times that are stored.
pub proof fn faithful_at_every_second(stored: Day, wanted: Day, margin: Int, arrive: Int) {
  require is_within(stored, wanted, margin), arrive >= 0
  claim if cross(wanted, arrive) is some(real) {
    cross(stored, arrive) is some(told)
      and told.enter == real.enter
      and real.leave - margin <= told.leave <= real.leave + margin
  }

  from = next_open(wanted, arrive / 900) else return
  to = next_open(wanted, from + 1) else return
  prove next_open(stored, arrive / 900) == from
  prove next_open(stored, from + 1) == to
  lines_stay_close(
    (exact_exit(stored, from), exact_exit(stored, to)),
    (exact_exit(wanted, from), exact_exit(wanted, to)),
    margin,
    max(arrive - from * 900, 0),
    (to - from) * 900,
  )
}

proof fn lines_stay_close(a: (Int, Int), b: (Int, Int), gap: Int, elapsed: Int, span: Int) {
  require b.0 - gap <= a.0 <= b.0 + gap, b.1 - gap <= a.1 <= b.1 + gap, 0 <= elapsed < span
  claim (exact_between(a.0, a.1, elapsed, span) - exact_between(b.0, b.1, elapsed, span)).abs()
    <= gap

  line_is_below(a, b, gap, elapsed, span)
  line_is_below(b, a, gap, elapsed, span)
}

proof fn line_is_below(a: (Int, Int), b: (Int, Int), gap: Int, elapsed: Int, span: Int) {
  require a.0 <= b.0 + gap, a.1 <= b.1 + gap, 0 <= elapsed < span
  claim exact_between(a.0, a.1, elapsed, span) <= exact_between(b.0, b.1, elapsed, span) + gap

  // A point on a line is a weighted mean of its ends. The first of a's ends is low enough.
  prove (b.0 + gap - a.0) * (span - elapsed) >= 0

  // So is the second.
  prove (b.1 + gap - a.1) * elapsed >= 0
}

proof fn exits_rise(street: Day, early: Int, late: Int) {
  require in_order(street), 0 <= early <= late, is_open(street, early), is_open(street, late)
  claim exact_exit(street, early) <= exact_exit(street, late)
}

// These two are `exit_on_any_day` and `between` with no limit on the size of their numbers.
spec fn exact_exit(street: Day, quarter: Int) -> Int {
  quarter * 900 + Int(street[quarter.floor_mod(96)] else 0)
}

spec fn exact_between(first: Int, last: Int, elapsed: Int, span: Int) -> Int {
  if span <= 0 { first } else { first + ((last - first) * elapsed).floor_div(span) }
}
