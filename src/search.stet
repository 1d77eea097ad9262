// Looks for a few profiles that many streets fit. It only proposes: a poor profile can make the
// file larger, but never wrong.
//
// The search is greedy. Each round grows several profiles from the shapes of streets that fit none
// yet, keeps the one that the most streets fit, and sets those streets aside.
import parallel
import random
import ./allowance { Target }
import ./day { Day, quarters }
import ./profile { Profile, whole }

// Profiles are grown and compared on this many streets, so that a round's cost stays level.
const sample_size = 4096
const seeds_per_round = 8

// A profile for one street would be no smaller than that street's own times.
pub const min_sharers = 2

// Each allowance is multiplied by each of these in turn as a profile is grown. A seed's own noise
// can keep out all its likes, so the first steps are loose, and averaging then removes the noise.
const slack_steps: [Slack; 5] = [3, 2, 2, 1, 1]

type Slack = Int where 1 <= it <= 3

data Candidate { shape: Profile, sharers: Size }

// The same targets in the same order always give the same profiles.
pub fn find_profiles(targets: [Target], max_profiles: Size) -> List<Profile> {
  claim result.size <= max_profiles

  // Once these are shuffled, the first of them are a fair sample.
  var waiting = List.filled_by(targets.size, street => street), rng = random.new(1)
  rng.shuffle(edit waiting)

  var profiles = List<Profile>(), is_dead_end = List.filled(targets.size, false)
  while profiles.size < max_profiles {
    sample = waiting.first_items(sample_size)
    untried = sample.filter(street => not is_dead_end[street])
    seeds = untried.first_items(seeds_per_round)
    sampled = sample.map(street => targets[street])
    candidates = parallel.map(seeds, seed => grow(targets[seed].times, sampled))
    for i, seed in seeds { is_dead_end[seed] = candidates[i].sharers < min_sharers }

    best = candidates.max_by(candidate => candidate.sharers) else break
    if best.sharers < min_sharers { continue }
    profiles.push(best.shape)
    waiting = parallel.filter(waiting, street => not fits(best.shape, targets[street]))
  }

  profiles
}

fn fits(shape: Profile, target: Target) -> Bool {
  profile.fit(shape, target.times, target.allowance) is not none
}

// The added slack allows for rounding to whole seconds, which matters at an allowance of 0.
fn is_near(shape: Profile, target: Target, slack: Slack) -> Bool {
  profile.base_range(
    shape,
    target.times,
    time => Int(target.allowance.at(time)) * slack + slack - 1,
  ) is not none
}

// Moves the seed's shape toward the middle of the streets around it, and returns its best step.
fn grow(seed: Day, sample: [Target]) -> Candidate {
  var shape = profile.shape_of(seed)
  var best = Candidate { shape, sharers: sample.count(target => fits(shape, target)) }
  for slack in slack_steps {
    near = sample.filter(target => is_near(shape, target, slack))
    if near.size < min_sharers { break }
    shape = average_shape(shape, near)
    sharers = sample.count(target => fits(shape, target))
    if sharers >= best.sharers { best = Candidate { shape, sharers } }
  }

  best
}

// The least-squares shape for these days, at the bases that they have under the current one. Long
// streets count the most, which is right, since a wrong share costs them the most seconds.
fn average_shape(current: Profile, targets: [Target]) -> Profile {
  var sums = [0.0; quarters], weights = [0.0; quarters]
  for target in targets {
    base = F64(profile.unbiased_base(current, target.times))
    for q in 0..quarters {
      sums[q] += base * F64(target.times[q] else continue)
      weights[q] += base * base
    }
  }

  var shares = [0.0; quarters], peak = 0.0
  for q in 0..quarters {
    // A quarter that's closed for all of them keeps its share.
    shares[q] = if weights[q] > 0.0 { sums[q] / weights[q] } else { F64(current[q]) / F64(whole) }
    peak = max(peak, shares[q])
  }

  if peak == 0.0 { return current }
  var shape = current
  for q in 0..quarters {
    share = (shares[q] / peak * F64(whole)).round().to_int(0, whole)
    shape[q] = u16(share else panic("no share is above the peak"))
  }

  shape
}
