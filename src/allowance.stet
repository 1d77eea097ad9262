// How far a stored time may be from the corrected table.
import ./day { Day, Seconds, quarters }

pub type Percent = Int where 0 <= it <= 100

// What every street of a file is allowed, unless it has a lower limit.
pub data Leeway { tolerance: Seconds, percent: Percent = 0 }

// No leeway comes to more than this, so it holds nothing back.
pub const no_limit = 65535

// What one street is allowed.
pub data Allowance { leeway: Leeway, limit: Seconds = no_limit }

// What a table is packed to. `limits` is by street name, and is none if there was no such file.
pub data Terms { leeway: Leeway, limits: Map<Text, Seconds>? = none }

// A street's corrected day, and how closely it has to be stored.
pub data Target { times: Day, allowance: Allowance }

pub fn Terms.allowance_for(self, name: Str) -> Allowance {
  claim result.leeway == @leeway
  claim if @limits is some(limits) and limits.has(name) {
    limits.get(name) == result.limit
  } else {
    result.limit == 65535
  }

  Allowance { leeway: @leeway, limit: @limits?.get(name) else no_limit }
}

// Whether a corrected time may be stored with an error of this many seconds.
pub spec fn Allowance.permits(self, time: Int, error: Int) -> Bool {
  error <= @limit and (error <= @leeway.tolerance or 100 * error <= @leeway.percent * time)
}

// The most that this corrected time may be off.
pub fn Allowance.at(self, time: Seconds) -> Seconds {
  claim @permits(time, result) and not @permits(time, Int(result) + 1)

  min(max(@leeway.tolerance, Seconds(@leeway.percent * Int(time) / 100)), @limit)
}

// The allowance of the day's slowest time, which is taken as 0 if it's closed all day.
pub fn Allowance.margin(self, times: Day) -> Seconds {
  claim any q in 0..quarters { result == @at(times[q] else 0) }
  claim every q in 0..quarters { @at(times[q] else 0) <= result }

  var slowest = Seconds(0)
  for time in times { slowest = max(slowest, time else 0) }
  @at(slowest)
}
