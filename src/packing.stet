// Turns a table into a packed file's bytes. FORMAT.md gives the layout.
import crc
import parallel
import ./allowance { Allowance, Leeway, Target, Terms }
import ./column
import ./crossing { cross }
import ./day { quarters }
import ./grouping { Grouping }
import ./packfile { PackedFile, Stored }
import ./profile { Closures, is_faithful, is_within }
import ./timetable { Street }

// `worst_error` is the most seconds by which a stored time differs from the corrected table.
pub data Packed {
  bytes: List<u8>,
  street_count: Size,
  profile_count: Size,
  exception_count: Size,
  worst_error: Int,
}

pub fn Packed.summary(self) -> Text {
  """
    Packed {@street_count.with_noun("street", "streets")} into {@bytes.size.with_commas()} bytes.
      shared profiles:       {@profile_count.with_commas()}
      streets that share:    {(@street_count - @exception_count).with_commas()}
      exceptions:            {@exception_count.with_commas()}
      largest error:         {@worst_error}s

    """
}

// Whether a reader of these bytes finds just these streets, each true to its corrected day, and the
// leeway and margins to hold them to.
pub spec fn stores(bytes: [u8], streets: [Street], terms: Terms) -> Bool {
  file = opened(bytes) else return false
  file.leeway == terms.leeway and file.street_count() == streets.size and every street in streets {
    look_up(file, street.name) is some(stored) and meets(stored, target_of(street, terms))
  }
}

spec fn meets(stored: Stored, target: Target) -> Bool {
  is_faithful(stored.times, target.times, target.allowance)
    and stored.margin == target.allowance.margin(target.times)
}

fn target_of(street: Street, terms: Terms) -> Target {
  claim result.times == day.corrected(street.times)
  claim result.allowance == terms.allowance_for(street.name)

  Target { times: day.corrected(street.times), allowance: terms.allowance_for(street.name) }
}

// What a reader of these bytes finds under this name.
pub spec fn street_in(bytes: [u8], name: Str) -> Stored? { look_up(try opened(bytes), name) }

pub spec fn leeway_in(bytes: [u8]) -> Leeway? { opened(bytes)?.leeway }

// Takes the streets as they were given, whose names have to differ, and stores them corrected.
pub fn pack(streets: [Street], terms: Terms, max_profiles: Size) -> Packed {
  claim stores(result.bytes, streets, terms)

  // Sorting before grouping also makes the file the same for any order of rows.
  var by_name = List.filled_by(streets.size, i => i)
  by_name.sort_by(i => streets[i].name[..])
  targets = parallel.map(by_name, i => target_of(streets[i], terms))
  groups = grouping.group(targets, max_profiles)
  bytes = encode(by_name.map(i => streets[i].name[..]), targets, groups, terms)
  worst_error = read_back(bytes, streets, terms) else panic("the file misstates the table")
  Packed {
    bytes,
    street_count: streets.size,
    profile_count: groups.profiles.size,
    exception_count: groups.storage.count(storage => storage is :own),
    worst_error,
  }
}

fn encode(names: [Str], targets: [Target], groups: Grouping, terms: Terms) -> List<u8> {
  var name_bytes = List<u8>(), name_ends = List<u32>()
  for name in names {
    name_bytes.extend(name)
    name_ends.push(u32(name_bytes.size))
  }

  var bases = List<u32>(), profile_numbers = List<u32>(), own_profiles = List<u32>()
  for i, storage in groups.storage {
    match storage {
      :shared(number, base) => {
        bases.push(base)
        profile_numbers.push(u32(number))
      }
      :own => {
        bases.push(0)
        profile_numbers.push(u32(groups.profiles.size + own_profiles.size / quarters))
        for time in targets[i].times { own_profiles.push(time else 0) }
      }
    }
  }

  var patterns = Map<Closures, u32>(), closure_numbers = List<u32>()
  for target in targets {
    next_number = u32(patterns.size)
    closure_numbers.push(patterns.get_or_insert(profile.closures_of(target.times), next_number))
  }

  // Phones already read version 1, so that's written unless the terms ask for more.
  has_margins = terms.leeway.percent > 0 or terms.limits is not none
  var out = copy packfile.signature.bytes
  out.push(if has_margins { 2 } else { 1 })
  out.put_le16(terms.leeway.tolerance)
  if has_margins { out.push(terms.leeway.percent) }
  out.put_le32(u32(name_bytes.size))
  out.extend(name_bytes)
  column.put(edit out, name_ends)
  column.put(edit out, bases)
  column.put(edit out, profile_numbers)
  column.put(edit out, closure_numbers)
  column.put(edit out, groups.profiles.flat_map(shape => shape.map(share => u32(share))))
  column.put(edit out, own_profiles)
  column.put(edit out, patterns.keys().flat_map(pattern => pattern.map(closed => u32(Int(closed)))))
  if has_margins {
    column.put(edit out, targets.map(target => u32(target.allowance.margin(target.times))))
  }

  out.put_le32(crc.crc32(0, out))
  out
}

// Looks up every street as a phone would. Returns the worst error, or none if the file won't do.
fn read_back(bytes: [u8], streets: [Street], terms: Terms) -> Int? {
  claim if result is not none { stores(bytes, streets, terms) }

  file = try opened(bytes)
  if file.leeway != terms.leeway or file.street_count() != streets.size { return none }
  var worst = 0
  for street in streets {
    stored = try look_up(file, street.name)
    target = target_of(street, terms)
    if stored.margin != target.allowance.margin(target.times) { return none }
    worst = max(worst, try profile.faithful_error(stored.times, target.times, target.allowance))
  }

  worst
}

fn opened(bytes: [u8]) -> PackedFile? {
  packfile.open(bytes) catch _ { return none }
}

fn look_up(file: PackedFile, name: Str) -> Stored? {
  file.find(name) catch _ { return none }
}

// A file's margins bound its errors, as the reckonings need, and its own table passes a comparison.
pub proof fn margins_can_be_trusted(bytes: [u8], streets: [Street], terms: Terms, row: Size) {
  require stores(bytes, streets, terms), row < streets.size
  claim street_in(bytes, streets[row].name) is some(stored)
    and is_within(stored.times, day.corrected(streets[row].times), stored.margin)
    and is_faithful(stored.times, day.corrected(streets[row].times), Allowance {
      leeway: terms.leeway,
      limit: stored.margin,
    })

  stored = street_in(bytes, streets[row].name) else return
  target = target_of(streets[row], terms)
  profile.margin_bounds_every_time(stored.times, target.times, target.allowance)
}

// Whatever the tolerance and the percent, and at whatever second a courier comes to a street, the
// file is never off by more than the street's limit.
pub proof fn no_limit_is_ever_broken(
  bytes: [u8],
  streets: [Street],
  terms: Terms,
  row: Size,
  arrive: Size,
) {
  require stores(bytes, streets, terms), row < streets.size
  claim if terms.limits?.get(streets[row].name) is some(limit)
      and cross(day.corrected(streets[row].times), arrive) is some(real) {
    street_in(bytes, streets[row].name) is some(stored)
      and cross(stored.times, arrive) is some(told)
      and (told.leave - real.leave).abs() <= limit
  }

  margins_can_be_trusted(bytes, streets, terms, row)
  stored = street_in(bytes, streets[row].name) else return
  wanted = day.corrected(streets[row].times)
  crossing.faithful_at_every_second(stored.times, wanted, stored.margin, arrive)
}
