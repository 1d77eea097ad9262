// Turns a table into a packed file's bytes. FORMAT.md gives the layout.
import crc
import parallel
import ./allowance { Allowance, Leeway, Target }
import ./column
import ./day { Day, Seconds, quarters }
import ./grouping { Grouping }
import ./packfile { PackedFile, Stored }
import ./profile { Closures, is_faithful }
import ./timetable { Street }

// `worst_error` is the most seconds by which a stored time differs from the corrected table.
pub data Packed {
  bytes: List<u8>,
  street_count: Size,
  profile_count: Size,
  exception_count: Size,
  worst_error: Int,
}

pub fn Packed.summary(self) -> Text {
  """
    Packed {@street_count.with_noun("street", "streets")} into {@bytes.size.with_commas()} bytes.
      shared profiles:       {@profile_count.with_commas()}
      streets that share:    {(@street_count - @exception_count).with_commas()}
      exceptions:            {@exception_count.with_commas()}
      largest error:         {@worst_error}s

    """
}

// Whether a reader of these bytes finds just these streets, each true to its corrected day, and the
// tolerance to hold them to.
pub spec fn stores(bytes: [u8], streets: [Street], tolerance: Seconds) -> Bool {
  file = opened(bytes) else return false
  file.leeway.tolerance == tolerance
    and file.street_count() == streets.size
    and every street in streets {
      look_up(file, street.name) is some(stored)
        and is_faithful(stored.times, day.corrected(street.times), Allowance {
          leeway: Leeway { tolerance },
        })
    }
}

// What a reader of these bytes finds under this name.
pub spec fn street_in(bytes: [u8], name: Str) -> Stored? { look_up(try opened(bytes), name) }

pub spec fn leeway_in(bytes: [u8]) -> Leeway? { opened(bytes)?.leeway }

// Takes the streets as they were given, whose names have to differ, and stores them corrected.
pub fn pack(streets: [Street], tolerance: Seconds, max_profiles: Size) -> Packed {
  claim stores(result.bytes, streets, tolerance)

  // Sorting before grouping also makes the file the same for any order of rows.
  var by_name = List.filled_by(streets.size, i => i)
  by_name.sort_by(i => streets[i].name[..])
  allowance = Allowance { leeway: Leeway { tolerance } }
  targets = parallel.map(by_name, i => Target { times: day.corrected(streets[i].times), allowance })
  groups = grouping.group(targets, max_profiles)
  bytes = encode(by_name.map(i => streets[i].name[..]), targets, groups, tolerance)
  worst_error = read_back(bytes, streets, tolerance) else panic("the file misstates the table")
  Packed {
    bytes,
    street_count: streets.size,
    profile_count: groups.profiles.size,
    exception_count: groups.storage.count(storage => storage is :own),
    worst_error,
  }
}

fn encode(names: [Str], targets: [Target], groups: Grouping, tolerance: Seconds) -> List<u8> {
  var name_bytes = List<u8>(), name_ends = List<u32>()
  for name in names {
    name_bytes.extend(name)
    name_ends.push(u32(name_bytes.size))
  }

  var bases = List<u32>(), profile_numbers = List<u32>(), own_profiles = List<u32>()
  for i, storage in groups.storage {
    match storage {
      :shared(number, base) => {
        bases.push(base)
        profile_numbers.push(u32(number))
      }
      :own => {
        bases.push(0)
        profile_numbers.push(u32(groups.profiles.size + own_profiles.size / quarters))
        for time in targets[i].times { own_profiles.push(time else 0) }
      }
    }
  }

  var patterns = Map<Closures, u32>(), closure_numbers = List<u32>()
  for target in targets {
    next_number = u32(patterns.size)
    closure_numbers.push(patterns.get_or_insert(profile.closures_of(target.times), next_number))
  }

  var out = copy packfile.signature.bytes
  out.push(1)
  out.put_le16(tolerance)
  out.put_le32(u32(name_bytes.size))
  out.extend(name_bytes)
  column.put(edit out, name_ends)
  column.put(edit out, bases)
  column.put(edit out, profile_numbers)
  column.put(edit out, closure_numbers)
  column.put(edit out, groups.profiles.flat_map(shape => shape.map(share => u32(share))))
  column.put(edit out, own_profiles)
  column.put(edit out, patterns.keys().flat_map(pattern => pattern.map(closed => u32(Int(closed)))))
  out.put_le32(crc.crc32(0, out))
  out
}

// Looks up every street as a phone would. Returns the worst error, or none if the file won't do.
fn read_back(bytes: [u8], streets: [Street], tolerance: Seconds) -> Int? {
  claim if result is not none { stores(bytes, streets, tolerance) }

  file = try opened(bytes)
  if file.leeway.tolerance != tolerance or file.street_count() != streets.size { return none }
  var worst = 0
  for street in streets {
    stored = try look_up(file, street.name)
    worst = max(
      worst,
      try profile.faithful_error(stored.times, day.corrected(street.times), Allowance {
        leeway: Leeway { tolerance },
      }),
    )
  }

  worst
}

fn opened(bytes: [u8]) -> PackedFile? {
  packfile.open(bytes) catch _ { return none }
}

fn look_up(file: PackedFile, name: Str) -> Stored? {
  file.find(name) catch _ { return none }
}
