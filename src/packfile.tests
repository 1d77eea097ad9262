import random
import ./samples { flat_but, sealed }

// A file's parts as plain lists, which are put together by hand from FORMAT.md. By default it has
// three flat streets with a letter each, so that one change can make two names the same.
data Parts {
  names: List<u8> = copy "abc".bytes,
  name_ends: List<u32> = [1, 2, 3],
  bases: List<u32> = [100, 0, 30],
  profile_numbers: List<u32> = [0, 1, 0],
  closure_numbers: List<u32> = [0, 0, 1],
  shared_profiles: List<u32> = List.filled(96, u32(65535)),
  own_profiles: List<u32> = List.filled(96, u32(7)),
  closure_patterns: List<u32> = List.filled_by(192, i => u32(Int(i == 97))),
  version: u8 = 1,
  percent: u8 = 10,
  margins: List<u32> = [10, 5, 0],
}

// All of the file but its checksum.
fn Parts.body(self) -> List<u8> {
  var out = concat(["STPK", [@version, 5, 0]])
  if @version == 2 { out.push(@percent) }
  out.put_le32(u32(@names.size))
  out.extend(@names)
  column.put(edit out, @name_ends)
  column.put(edit out, @bases)
  column.put(edit out, @profile_numbers)
  column.put(edit out, @closure_numbers)
  column.put(edit out, @shared_profiles)
  column.put(edit out, @own_profiles)
  column.put(edit out, @closure_patterns)
  if @version == 2 { column.put(edit out, @margins) }
  out
}

fn Parts.bytes(self) -> List<u8> { sealed(@body()) }

// "a" and "ccc" share a profile with a peak at 08:00, "bb" has its own, and "ccc" is closed at
// 00:15.
fn sample(own_peak: u32 = 700) -> Parts {
  Parts {
    names: copy "abbccc".bytes,
    name_ends: [1, 3, 6],
    bases: [100, 0, 31],
    shared_profiles: List.filled_by(96, q => if q == 32 { u32(65535) } else { 32768 }),
    own_profiles: List.filled_by(96, q => if q == 70 { own_peak } else { 7 }),
  }
}

fn sample_in_version_2(percent: u8, margins: [u32]) -> Parts {
  Parts { ..sample(), version: 2, percent, margins }
}

fn refusal(bytes: [u8]) -> Unreadable? {
  _ = open(bytes) catch reason { return reason }
  none
}

fn all_streets(bytes: [u8]) -> List<Street> {
  file = open(bytes)
  var streets = List<Street>()
  for index in 0..file.street_count() { streets.push(file.street_at(index)) }
  streets
}

test "streets are found by name, and read as the format says" {
  bytes = sample().bytes()
  file = open(bytes)
  expect file.leeway == Leeway(5) and file.street_count() == 3
  expect file.find("a")?.times == flat_but(50, [(32, 100)])
  expect file.find("bb")?.times == flat_but(7, [(70, 700)])
  expect file.street_at(2) == Street { name: "ccc", times: flat_but(16, [(1, none), (32, 31)]) }
  for missing in ["", "A", "b", "bbb", "d"] { expect file.find(missing) is none }
}

test "in version 1, every street's margin is the tolerance" {
  bytes = sample().bytes()
  expect open(bytes).find(each("a", "bb", "ccc"))?.margin == 5
}

test "version 2 adds a percent, and a margin for each street" {
  bytes = sample_in_version_2(100, [0, 65535, 31]).bytes()
  file = open(bytes)
  expect file.leeway == Leeway(5, percent: 100)
  expect file.find("a") == Stored { times: flat_but(50, [(32, 100)]), margin: 0 }
  expect file.find("bb") == Stored { times: flat_but(7, [(70, 700)]), margin: 65535 }
  expect file.margin_at(2) == 31
}

test "a percent over 100, a margin over 65535 or a wrong number of margins spoils the whole file" {
  expect refusal(sample_in_version_2(101, [5, 5, 5]).bytes()) == :damaged
  expect refusal(sample_in_version_2(10, [5, 5, 65536]).bytes()) == :damaged
  expect refusal(sample_in_version_2(10, List.filled(each(0, 2, 4), u32(5))).bytes()) == :damaged
}

test "a body is refused under any other version's number" {
  var body = each(sample(), sample_in_version_2(0, [5, 5, 5])).body()
  version = body[4]
  for other in 0..256 {
    if other == version { continue }
    body[4] = u8(other)
    expect refusal(sealed(body)) == if other is 1 | 2 { :damaged } else { :other_version }
  }
}

test "a file with any bit flipped, or cut short anywhere, is refused" {
  var bytes = each(sample(), sample_in_version_2(10, [5, 70, 0])).bytes()
  for at in 0..bytes.size {
    expect refusal(bytes[..at]) is not none
    for bit in 0..8 {
      bytes[at] ^= u8(1 << bit)
      expect refusal(bytes)
        == if at < 4 { :not_packed } else if at == 4 { :other_version } else { :damaged }
      bytes[at] ^= u8(1 << bit)
    }
  }
}

test "a good checksum doesn't excuse extra bytes, a missing profile or times out of order" {
  expect refusal(sealed(sample().body() + [0])) == :damaged
  no_profile = Parts { ..sample(), profile_numbers: [0, 1, 2] }.bytes()
  expect open(no_profile).find("ccc") fails :damaged
  too_steep = sample(own_peak: 908).bytes()
  expect open(too_steep).find("bb") fails :damaged
}

test "a good checksum doesn't excuse a body that's cut short" {
  body = each(sample(), sample_in_version_2(10, [5, 70, 0])).body()
  for size in 5..body.size { expect refusal(sealed(body[..size])) == :damaged }
}

test "a name that ends in an impossible place spoils the whole file" {
  expect refusal(Parts { ..sample(), name_ends: [1, 3, each(2, 3, 7)] }.bytes()) == :damaged
}

test "a street with an impossible number or name is damaged, and isn't misread" {
  forgeries = [
    Parts { ..sample(), profile_numbers: [0, 1, 2] },
    Parts { ..sample(), closure_numbers: [0, 0, 2] },
    Parts { ..sample(), bases: [100, 0, 65536 + 31] },
    Parts { ..sample(), bases: [100, 0, 2000] },  // This falls by 1,000 seconds in a quarter hour.
    Parts { ..sample(), names: copy "abbcc\n".bytes },
    Parts { ..sample(), names: concat(["abbcc", [0xff]]) },
  ]
  bytes = forgeries[each(0..6)].bytes()
  expect open(bytes).street_at(0).name == "a"
  expect open(bytes).street_at(2) fails :damaged
}

test "an own time that's too large for the format is damaged, and doesn't wrap around" {
  bytes = sample(own_peak: 65536 + 7).bytes()
  expect open(bytes).find("bb") fails :damaged
}

test "a file that breaks the format is damaged, though each of its streets could be made out" {
  expect all_streets(Parts {}.bytes()).size == 3
  forgeries = [
    Parts { names: copy "cba".bytes },  // No street would be found by its name.
    Parts { names: copy "aac".bytes },
    Parts { name_ends: [1, 2] },  // The last street would vanish.
    Parts { closure_patterns: List.filled_by(192, i => u32(2 * Int(i == 97))) },
    Parts { bases: [100, 50, 30] },
    Parts { shared_profiles: List.filled(191, u32(65535)) },
  ]
  expect all_streets(forgeries[each(0..6)].bytes()) fails :damaged
}

// A slow reading of FORMAT.md. This returns the names, or none if the parts don't go together.
fn Parts.checked_names(self) -> List<List<u8>>? {
  for numbers in [@bases, @profile_numbers, @closure_numbers] {
    if numbers.size != @name_ends.size { return none }
  }

  for days in [@shared_profiles, @own_profiles, @closure_patterns] {
    if days.size % 96 != 0 { return none }
  }

  if @version == 2 {
    if @percent > 100 or @margins.size != @name_ends.size { return none }
    if @margins.any(margin => margin > 65535) { return none }
  }

  var names = List<List<u8>>(), start = 0
  for end in @name_ends {
    names.push(try @names.slice(start, end))
    start = Int(end)
  }

  if start != @names.size or names.has([]) { return none }
  if names.is_sorted() and Set.of(names).size == names.size { names } else { none }
}

// The day of a street whose name was found above, or none if one of its numbers is impossible.
fn Parts.checked_day(self, index: Int) -> Day? {
  base = Int(@bases[index])
  first = Int(@profile_numbers[index]) * 96
  var times: Day = [none; 96]
  for q in 0..96 {
    closure = try @closure_patterns.get(Int(@closure_numbers[index]) * 96 + q)
    if closure > 1 or base > 65535 { return none }
    if @shared_profiles.get(first + q) is some(share) {
      if share > 65535 { return none }
      if closure == 0 { times[q] = Seconds((base * Int(share) + 32767) / 65535) }
    } else {
      time = try Seconds.of(try @own_profiles.get(first + q - @shared_profiles.size))
      if base != 0 or (closure == 1 and time != 0) { return none }
      if closure == 0 { times[q] = time }
    }
  }

  if day.is_in_order(times) { times } else { none }
}

// One to three changes, each of which sets, adds or drops a number in one part.
fn spoiled(version: u8, seed: u64) -> Parts {
  var parts = Parts { version }, rng = random.new(seed)
  for _ in 0..=rng.below(3) {
    match rng.below(if version == 1 { 8 } else { 10 }) {
      0 => spoil(edit parts.names, "abcd\n".bytes, edit rng)
      1 => spoil(edit parts.name_ends, odd_numbers, edit rng)
      2 => spoil(edit parts.bases, odd_numbers, edit rng)
      3 => spoil(edit parts.profile_numbers, odd_numbers, edit rng)
      4 => spoil(edit parts.closure_numbers, odd_numbers, edit rng)
      5 => spoil(edit parts.shared_profiles, odd_numbers, edit rng)
      6 => spoil(edit parts.own_profiles, odd_numbers, edit rng)
      7 => spoil(edit parts.closure_patterns, odd_numbers, edit rng)
      8 => spoil(edit parts.margins, odd_numbers, edit rng)
      else => parts.percent = u8(rng.below(256))
    }
  }

  parts
}

const odd_numbers: List<u32> = [0, 1, 2, 3, 4, 907, 908, 65535, 65536, 0xffff_ffff]

fn spoil<T: Plain>(edit items: List<T>, choices: [T], edit rng: random.Rng) {
  item = choices[rng.below(choices.size)]
  match rng.below(8) {
    0 => items.push(item)
    1 => _ = items.pop()
    else => items[rng.below(items.size)] = item
  }
}

test "any spoiled file is read just as the format says, or else is damaged" (seed: u64) {
  parts = spoiled(each(1, 2), seed)
  bytes = parts.bytes()
  names = parts.checked_names() else {
    expect refusal(bytes) == :damaged
    return
  }

  file = open(bytes)
  expect file.street_count() == names.size
  for index, spelling in names {
    text = spelling.utf8() else panic("the letters are ASCII")
    if parts.checked_day(index) is some(times) {
      margin = if parts.version == 1 { 5 } else { Seconds(parts.margins[index]) }
      expect file.find(text) == Stored { times, margin }
      if Name.of(text) is some(name) {
        expect file.street_at(index) == Street { name, times }
        continue
      }
    } else {
      expect file.find(text) fails :damaged
    }

    expect file.street_at(index) fails :damaged
  }
}
