// A profile is the shape of a day. A street that shares it keeps only a base time, which is how
// long it takes at the profile's slowest. Scaling down from there lets a base in whole seconds
// reach every time, where scaling up from the fastest would skip some in the rush hour.
import ./allowance { Allowance }
import ./day { Day, Seconds, in_order, quarter_seconds, quarters }

pub const whole = 65535

// Each quarter's time as a share of the base, from 0 to `whole`.
pub type Profile = [u16; quarters]

// True for each quarter that's closed. These are kept apart from profiles, so that a street with a
// morning market can still share its neighbors' shape.
pub type Closures = [Bool; quarters]

// `error` is the most seconds by which any quarter is off.
pub data Fit { base: Seconds, error: Int }

// What a stored day owes to the corrected one.
pub spec fn is_faithful(stored: Day, wanted: Day, allowance: Allowance) -> Bool {
  in_order(stored) and every q in 0..quarters {
    if wanted[q] is some(time) {
      stored[q] is some(kept) and allowance.permits(time, (Int(kept) - Int(time)).abs())
    } else {
      stored[q] is none
    }
  }
}

// The same, with one bound for the whole day. That's all that timing a route relies on.
pub spec fn is_within(stored: Day, wanted: Day, margin: Int) -> Bool {
  in_order(stored) and every q in 0..quarters {
    if wanted[q] is some(time) {
      stored[q] is some(kept) and Int(time) - margin <= Int(kept) <= Int(time) + margin
    } else {
      stored[q] is none
    }
  }
}

// No time of a faithful day is off by more than the margin. So the margin can stand in for the
// street's limit, as it does when a route is compared.
pub proof fn margin_bounds_every_time(stored: Day, wanted: Day, allowance: Allowance) {
  require is_faithful(stored, wanted, allowance)
  claim is_within(stored, wanted, allowance.margin(wanted))
  claim is_faithful(stored, wanted, Allowance { ..allowance, limit: allowance.margin(wanted) })
}

spec fn error_at(stored: Day, wanted: Day, q: Int) -> Int {
  if not (0 <= q < 96) { return 0 }
  (Int(stored[q] else 0) - Int(wanted[q] else 0)).abs()
}

// Returns the most that any time is off, or none if the stored day won't do.
pub fn faithful_error(stored: Day, wanted: Day, allowance: Allowance) -> Int? {
  claim (result is not none) == is_faithful(stored, wanted, allowance)
  claim if result is some(error) { 0 <= error <= allowance.limit }
  claim if result is some(error) {
    (every q in 0..quarters { error_at(stored, wanted, q) <= error })
      and (error == 0 or any q in 0..quarters { error_at(stored, wanted, q) == error })
  }

  var worst = 0
  for q in 0..quarters {
    if (stored[q] is none) != (wanted[q] is none) { return none }
    if stored[q] is some(kept) and wanted[q] is some(time) {
      error = (Int(kept) - Int(time)).abs()
      if error > allowance.at(time) { return none }
      worst = max(worst, error)
    }
  }

  if day.is_in_order(stored) { worst } else { none }
}

pub fn closures_of(times: Day) -> Closures {
  claim every q in 0..quarters { result[q] == (times[q] is none) }

  var closures = [false; quarters]
  for q in 0..quarters { closures[q] = times[q] is none }
  closures
}

pub fn expand(profile: Profile, base: Seconds, closures: Closures) -> Day {
  // Packing and reading back both call this, so only FORMAT.md's formula can show a slip in it.
  claim every q in 0..quarters {
    if closures[q] {
      result[q] is none
    } else {
      result[q] is some(time) and Int(time) == (Int(base) * Int(profile[q]) + 32767) / 65535
    }
  }

  var times: Day = [none; quarters]
  for q in 0..quarters {
    if not closures[q] { times[q] = Seconds(scaled(base, profile[q])) }
  }

  times
}

// Rounds to the nearest second.
fn scaled(base: Seconds, share: u16) -> Int { (Int(base) * Int(share) + whole / 2) / whole }

// Finds a base at which the profile can stand for the day. Staying within the allowance isn't
// enough, since a small error in a steep fall can let a later entry leave earlier.
pub fn fit(profile: Profile, times: Day, allowance: Allowance) -> Fit? {
  claim if result is some(found) {
    is_faithful(expand(profile, found.base, closures_of(times)), times, allowance)
      and found.error <= allowance.limit
  }

  (low, high) = try base_range(profile, times, time => allowance.at(time))
  unbiased = Seconds(unbiased_base(profile, times).clamp(low, high))
  if fit_at(unbiased, profile, times, allowance) is some(found) { return found }

  // That base broke the order. A lower one makes every fall gentler.
  for base in reverse Int(low)..=min(Int(high), steepest_base(profile, times)) {
    if fit_at(Seconds(base), profile, times, allowance) is some(found) { return found }
  }

  none
}

fn fit_at(base: Seconds, profile: Profile, times: Day, allowance: Allowance) -> Fit? {
  claim if result is some(found) {
    is_faithful(expand(profile, found.base, closures_of(times)), times, allowance)
      and found.error <= allowance.limit
  }

  error = try faithful_error(expand(profile, base, closures_of(times)), times, allowance)
  Fit { base, error }
}

// Above this base, some fall between open quarters is a whole second more than the wait, and so
// breaks the order. Just below it, rounding decides, but only for some 70 bases at most.
fn steepest_base(profile: Profile, times: Day) -> Int {
  open = List.filled_by(quarters, q => q).filter(q => times[q] is not none)
  var steepest = 65535
  for i, q in open {
    next = open.get(i + 1) else (open[0] + quarters)
    fall = Int(profile[q]) - Int(profile[next % quarters])
    wait = (next - q) * quarter_seconds
    if fall > 0 { steepest = min(steepest, (wait + 1) * whole / fall) }
  }

  steepest
}

// Neighboring quarters are alike, so hopping about the day finds a misfit much sooner. 37 has no
// factor in common with 96, so each quarter still comes up once.
const hops: List<Int> = List.filled_by(quarters, step => step * 37 % quarters)

// The lowest and highest bases that keep every open quarter within its time's reach.
pub fn base_range(profile: Profile, times: Day, reach: fn(Seconds) -> Size) -> (Seconds, Seconds)? {
  var low = Seconds(0), high = Seconds(65535)
  for q in hops {
    time = times[q] else continue
    share = profile[q]
    allowed = reach(time)
    (least, most) = (Int(time) - allowed, Int(time) + allowed)
    if scaled(high, share) < least or scaled(low, share) > most { return none }
    if scaled(low, share) < least { low = Seconds((least * whole - whole / 2).ceil_div(share)) }
    if scaled(high, share) > most { high = Seconds((most * whole + whole / 2) / Int(share)) }
  }

  (low, high)
}

// The base at which the day's errors cancel out, so that they're less apt to add up along a route.
pub fn unbiased_base(profile: Profile, times: Day) -> Int {
  var seconds = 0, shares = 0
  for q in 0..quarters {
    seconds += Int(times[q] else continue)
    shares += Int(profile[q])
  }

  if shares == 0 { 0 } else { (seconds * whole + shares / 2) / shares }
}

// The day's own shape. Where it's closed, the time from before the closure stands in.
pub fn shape_of(times: Day) -> Profile {
  open = times.filter_map(time => time)
  peak = Int(open.max() else 0)
  var profile = [u16(whole); quarters]
  if peak == 0 { return profile }
  var latest = open[open.size - 1]
  for q in 0..quarters {
    latest = times[q] else latest
    profile[q] = u16((Int(latest) * whole + peak / 2) / peak)
  }

  profile
}
