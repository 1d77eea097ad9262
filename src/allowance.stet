// How far a stored time may be from the corrected table.
import ./day { Day, Seconds, quarters }

// This is a range of Int so that a bad --percent or --slower is told "0 to 100". If it were a range
// of u8, a value such as 300 would be told "0 to 255".
pub type Percent = Int where 0 <= it <= 100

// What every street of a file is allowed, unless it has a lower limit.
//
// The percent is kept as a plain byte to save memory. Packing makes a Target for every street, and
// if any of its fields has a range, parallel.map holds them all twice. For a million streets, that
// takes 920 MB in place of 690 MB.
pub type Leeway { pub readonly tolerance: Seconds, pub readonly percent: u8 }

// This is the only way to make a Leeway, so its byte is always a Percent's.
pub fn Leeway.new(tolerance: Seconds, percent: Percent = 0) -> Leeway {
  claim result.tolerance == tolerance and result.percent == percent

  Leeway { tolerance, percent: u8(percent) }
}

// The limit of a street that wasn't given one. No leeway comes to more, so it holds nothing back.
pub const loosest_limit = 65535

// What one street is allowed. `limit` is the most seconds that any of its times may be off.
pub data Allowance { leeway: Leeway, limit: Seconds = loosest_limit }

// What a table is packed to. `limits` is by street name, and is none if there was no such file.
pub data Terms { leeway: Leeway, limits: Map<Text, Seconds>? = none }

// A street's corrected day, and how closely it has to be stored.
pub data Target { times: Day, allowance: Allowance }

pub fn Terms.allowance_for(self, name: Str) -> Allowance {
  claim result.leeway == @leeway
  claim if @limits is some(limits) and limits.has(name) {
    limits.get(name) == result.limit
  } else {
    result.limit == 65535
  }

  Allowance { leeway: @leeway, limit: @limits?.get(name) else loosest_limit }
}

// Whether a corrected time may be stored with an error of this many seconds.
pub spec fn Allowance.permits(self, time: Int, error: Int) -> Bool {
  error <= @limit and (error <= @leeway.tolerance or 100 * error <= @leeway.percent * time)
}

// The most that this corrected time may be off.
pub fn Allowance.at(self, time: Seconds) -> Seconds {
  claim @permits(time, result) and not @permits(time, Int(result) + 1)

  // The search spends most of its time here, and this saves it the arithmetic.
  if @leeway.percent == 0 { return min(@leeway.tolerance, @limit) }
  Seconds(min(max(u32(@leeway.tolerance), u32(@leeway.percent) * time / 100), u32(@limit)))
}

// The allowance of the day's slowest time, which is taken as 0 if it's closed all day.
pub fn Allowance.margin(self, times: Day) -> Seconds {
  claim any q in 0..quarters { result == @at(times[q] else 0) }
  claim every q in 0..quarters { @at(times[q] else 0) <= result }

  var slowest = Seconds(0)
  for q in 0..quarters {
    invariant (q == 0 and slowest == 0) or any k in 0..q { slowest == (times[k] else 0) }

    slowest = max(slowest, times[q] else 0)
  }

  @at(slowest)
}
