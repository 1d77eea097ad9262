// Days, allowances and checksums for the tests of every module.
import crc
import random
import ./allowance { Allowance, Leeway, Percent, Target, loosest_limit }
import ./day { Day, Seconds, quarters }

pub type Quarter = Int where 0 <= it < quarters

pub fn flat(time: Seconds) -> Day { [some(time); quarters] }

pub fn closed_all_day() -> Day { [none; quarters] }

// A flat day with some of its quarters changed.
pub fn flat_but(time: Seconds, changes: [(Quarter, Seconds?)]) -> Day {
  var times = flat(time)
  for (q, changed) in changes { times[q] = changed }
  times
}

// A flat day that's closed from one quarter until another.
pub fn flat_but_closed(time: Seconds, from: Int, until: Int) -> Day {
  var times = flat(time)
  for q in from..until { times[q] = none }
  times
}

// A day that takes `usual` seconds, rising to twice that in a rush hour around the given quarter.
// Each time is then moved by up to `noise` seconds either way.
pub fn rush_hour(usual: Int, peak: Quarter, noise: Int, edit rng: random.Rng) -> Day {
  var times = closed_all_day()
  for q in 0..quarters {
    delay = usual * max(8 - (q - peak).abs(), 0) / 8
    times[q] = Seconds(usual + delay + rng.below(2 * noise + 1) - noise)
  }

  times
}

pub fn allowing(
  tolerance: Seconds,
  percent: Percent = 0,
  limit: Seconds = loosest_limit,
) -> Allowance {
  Allowance { leeway: Leeway(tolerance, percent), limit }
}

// These days, all held to one tolerance.
pub fn targets_of(days: [Day], tolerance: Seconds) -> List<Target> {
  days.map(times => Target { times, allowance: allowing(tolerance) })
}

// A packed file's body, with its checksum added.
pub fn sealed(take body: List<u8>) -> List<u8> {
  body.put_le32(crc.crc32(0, body))
  body
}

// A packed file that was tampered with, once it has a good checksum again.
pub fn resealed(bytes: [u8]) -> List<u8> { sealed(copy bytes[..bytes.size - 4]) }
