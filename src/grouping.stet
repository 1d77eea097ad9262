// Decides how each street is stored: by a shared profile, or by its own times.
import parallel
import ./allowance { Target }
import ./day { Seconds }
import ./profile { Profile, is_faithful }
import ./search

pub type Storage = shared(number: Size, base: Seconds) | own

// `storage` has an entry for each street.
pub data Grouping { profiles: List<Profile>, storage: List<Storage> }

// Whether storing the day in this way keeps its closures and order, and stays within its allowance.
spec fn is_safe(storage: Storage, profiles: [Profile], target: Target) -> Bool {
  match storage {
    :own => true
    :shared(number, base) => number < profiles.size
      and is_faithful(
        profile.expand(profiles[number], base, profile.closures_of(target.times)),
        target.times,
        target.allowance,
      )
  }
}

spec fn sharers_of(number: Int, storage: [Storage]) -> Int {
  storage.count(choice => choice is :shared(used, _) and used == number)
}

pub fn group(targets: [Target], max_profiles: Size) -> Grouping {
  claim result.profiles.size <= max_profiles and result.storage.size == targets.size
  claim every i in 0..targets.size { is_safe(result.storage[i], result.profiles, targets[i]) }

  // A profile is kept only if two streets or more use it.
  claim every number in 0..result.profiles.size { sharers_of(number, result.storage) >= 2 }

  // Streets can desert a profile for one that was found later, so this drops the profiles that are
  // no longer shared, and chooses again.
  var profiles = search.find_profiles(targets, max_profiles)
  loop {
    storage = parallel.map(targets, target => choose(profiles, target))
    kept = still_shared(profiles, storage)
    if kept.size == profiles.size { return Grouping { profiles, storage } }
    profiles = kept
  }
}

// Keeps the first profile that fits, until a later one fits with a smaller worst error.
fn choose(profiles: [Profile], target: Target) -> Storage {
  claim is_safe(result, profiles, target)
  claim (result is :own)
    == every shape in profiles { profile.fit(shape, target.times, target.allowance) is none }

  // Once a profile fits, `allowed` has its limit lowered to just under that profile's worst error.
  // A later profile then fits only if it's closer, and one that isn't is ruled out quickly.
  var storage = Storage.own, allowed = target.allowance
  for number, shape in profiles {
    invariant allowed.leeway == target.allowance.leeway and allowed.limit <= target.allowance.limit
    invariant if storage is :own {
      allowed == target.allowance and every k in 0..number {
        profile.fit(profiles[k], target.times, target.allowance) is none
      }
    }

    found = profile.fit(shape, target.times, allowed) else continue
    storage = :shared(number, found.base)
    if found.error == 0 { break }
    allowed.limit = Seconds(found.error - 1)
  }

  storage
}

fn still_shared(profiles: [Profile], storage: [Storage]) -> List<Profile> {
  claim result.size <= profiles.size
  claim if result.size == profiles.size {
    every number in 0..profiles.size { sharers_of(number, storage) >= 2 }
  }

  var sharers = List.filled(profiles.size, 0), kept = List<Profile>()
  for at, choice in storage {
    invariant every number in 0..profiles.size {
      sharers[number] == sharers_of(number, storage[..at])
    }

    if choice is :shared(number, _) { sharers[number] += 1 }
  }

  for number, shape in profiles {
    if sharers[number] >= search.min_sharers { kept.push(shape) }
  }

  kept
}
