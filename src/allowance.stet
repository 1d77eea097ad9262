// How far a stored time may be from the corrected table.
import ./day { Day, Seconds, quarters }

// As a u8, an option that's out of range would be told that type's range.
pub type Percent = Int where 0 <= it <= 100

// What every street of a file is allowed, unless it has a lower limit. The percent's range is
// checked where it's read, since a `where` here would make parallel.map store its targets twice.
pub data Leeway { tolerance: Seconds, percent: u8 = 0 }

// No leeway comes to more than this, so it holds nothing back.
pub const no_limit = 65535

// What one street is allowed.
pub data Allowance { leeway: Leeway, limit: Seconds = no_limit }

// What a table is packed to. `limits` is by street name, and is none if there was no such file.
pub data Terms { leeway: Leeway, limits: Map<Text, Seconds>? = none }

// A street's corrected day, and how closely it has to be stored.
pub data Target { times: Day, allowance: Allowance }

pub fn Terms.allowance_for(self, name: Str) -> Allowance {
  claim result.leeway == @leeway
  claim if @limits is some(limits) and limits.has(name) {
    limits.get(name) == result.limit
  } else {
    result.limit == 65535
  }

  Allowance { leeway: @leeway, limit: @limits?.get(name) else no_limit }
}

// Whether a corrected time may be stored with an error of this many seconds.
pub spec fn Allowance.permits(self, time: Int, error: Int) -> Bool {
  error <= @limit and (error <= @leeway.tolerance or 100 * error <= @leeway.percent * time)
}

// The most that this corrected time may be off.
pub fn Allowance.at(self, time: Seconds) -> Seconds {
  claim @permits(time, result) and not @permits(time, Int(result) + 1)

  // The search spends most of its time here, and this saves it the arithmetic.
  if @leeway.percent == 0 { return min(@leeway.tolerance, @limit) }
  Seconds(min(max(u32(@leeway.tolerance), u32(@leeway.percent) * time / 100), u32(@limit)))
}

// The allowance of the day's slowest time, which is taken as 0 if it's closed all day.
pub fn Allowance.margin(self, times: Day) -> Seconds {
  claim any q in 0..quarters { result == @at(times[q] else 0) }
  claim every q in 0..quarters { @at(times[q] else 0) <= result }

  var slowest = Seconds(0)
  for q in 0..quarters {
    invariant (q == 0 and slowest == 0) or any k in 0..q { slowest == (times[k] else 0) }

    slowest = max(slowest, times[q] else 0)
  }

  @at(slowest)
}
