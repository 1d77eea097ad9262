// Days for the tests of every module.
import ./day { Day, Seconds, quarters }

pub type Quarter = Int where 0 <= it < quarters

pub fn flat(time: Seconds) -> Day { [some(time); quarters] }

pub fn closed_all_day() -> Day { [none; quarters] }

// A flat day with some of its quarters changed.
pub fn flat_but(time: Seconds, changes: [(Quarter, Seconds?)]) -> Day {
  var times = flat(time)
  for (q, changed) in changes { times[q] = changed }
  times
}
