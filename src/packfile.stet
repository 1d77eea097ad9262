// Reads streets straight from a packed file's bytes, one at a time. FORMAT.md gives the layout.
must not panic

import crc
import cursor { Cursor }
import ./allowance { Leeway, Percent }
import ./column { Column }
import ./day { Day, Seconds, in_order, quarters }
import ./profile { Closures }
import ./timetable { Name, Street }

pub const signature = "STPK"

pub table Unreadable | message: Str {
  not_packed         | "this isn't a packed file"
  other_version      | "this file is in another version of the format"
  damaged            | "this file is damaged"
}

pub type PackedFile {
  pub readonly leeway: Leeway,
  names: [u8],
  name_ends: Column,
  bases: Column,
  profile_numbers: Column,
  closure_numbers: Column,
  shared_profiles: Column,
  own_profiles: Column,
  closure_patterns: Column,
  margins: Column?,  // Version 1 has none.
}

// A street's times in the file, and the most that any of them may be off.
pub data Stored { times: Day, margin: Seconds }

// Checks the checksum, the outline, the order of the names and the margins. A street's other
// numbers are checked when it's read.
pub fn open(bytes: [u8]) -> PackedFile fails Unreadable {
  claim if succeeds {
    bytes.size >= 9
      and bytes.starts_with("STPK")
      and (bytes[4] == 1 or bytes[4] == 2)
      and bytes.le32(bytes.size - 4) == crc.crc32(0, bytes[..bytes.size - 4])
  }

  if not bytes.starts_with(signature) { fail :not_packed }
  if bytes.size < signature.size + 1 + 4 { fail :damaged }
  version = bytes[signature.size]
  if version is not 1 | 2 { fail :other_version }
  end = bytes.size - 4
  if crc.crc32(0, bytes[..end]) != bytes.load_le32(end) { fail :damaged }
  outline(bytes[signature.size + 1..end], version) else fail :damaged
}

fn outline(body: [u8], version: u8) -> PackedFile? {
  var input = cursor.new(body)
  tolerance = input.le16() catch _ { return none }
  percent = if version == 1 {
    0
  } else {
    input.u8() catch _ { return none }
  }

  names = input.bytes(input.le32()) catch _ { return none }
  file = PackedFile {
    leeway: Leeway(tolerance, try Percent.of(percent)),
    names,
    name_ends: try column.next(edit input),
    bases: try column.next(edit input),
    profile_numbers: try column.next(edit input),
    closure_numbers: try column.next(edit input),
    shared_profiles: try column.next(edit input),
    own_profiles: try column.next(edit input),
    closure_patterns: try column.next(edit input),
    margins: if version == 1 { none } else { some(try column.next(edit input)) },
  }

  if input.is_at_end()
      and file.has_whole_columns()
      and file.has_rising_names()
      and file.has_sound_margins() {
    file
  } else {
    none
  }
}

fn PackedFile.has_whole_columns(self) -> Bool {
  by_street = [@bases.count, @profile_numbers.count, @closure_numbers.count]
  by_quarter = [@shared_profiles.count, @own_profiles.count, @closure_patterns.count]
  by_street.all(count => count == @name_ends.count)
    and by_quarter.all(count => count % quarters == 0)
}

// A binary search can't tell a name that's out of place from one that's missing.
fn PackedFile.has_rising_names(self) -> Bool {
  var previous = @names[..0], start = u32(0)
  for index in 0..@street_count() {
    end = @name_ends.get(index) else return false
    name = @names.slice(start, end) else return false
    if name <= previous { return false }
    (previous, start) = (name, end)
  }

  start == @names.size
}

fn PackedFile.has_sound_margins(self) -> Bool {
  margins = @margins else return true
  margins.count == @street_count()
    and every index in 0..@street_count() { margins.get(index) is some(margin) and margin <= 65535 }
}

pub fn PackedFile.street_count(self) -> Size { @name_ends.count }

// Returns none if the file has no such street.
pub fn PackedFile.find(self, name: Str) -> Stored? fails Unreadable {
  claim if succeeds and result is some(stored) { in_order(stored.times) }

  index = @street_count().partition_point(i => @name_at(i) < name.bytes)
  if index >= @street_count() or @name_at(index) != name.bytes { return none }
  Stored { times: @times_at(index), margin: @margin_at(index) }
}

pub fn PackedFile.street_at(self, index: Size) -> Street fails Unreadable {
  claim if succeeds { in_order(result.times) }

  text = @name_at(index).utf8() else fail :damaged
  name = Name.of(text) else fail :damaged
  Street { name, times: @times_at(index) }
}

// The number of the shared profile that the street uses, or none if it has its own.
pub fn PackedFile.profile_at(self, index: Size) -> u32? fails Unreadable {
  number = @profile_numbers.get(index) else fail :damaged
  if number < @shared_profiles.count / quarters { number } else { none }
}

pub fn PackedFile.margin_at(self, index: Size) -> Seconds fails Unreadable {
  margins = @margins else return @leeway.tolerance
  Seconds.of(margins.get(index) else fail :damaged) else fail :damaged
}

fn PackedFile.name_at(self, index: Int) -> [u8] fails Unreadable {
  start = if index <= 0 { 0 } else { @name_ends.get(index - 1) else fail :damaged }
  end = @name_ends.get(index) else fail :damaged
  @names.slice(start, end) else fail :damaged
}

// A checksum doesn't show that this program wrote the file, so the order is checked here too.
fn PackedFile.times_at(self, index: Int) -> Day fails Unreadable {
  claim if succeeds { in_order(result) }

  times = @decode(index) else fail :damaged
  if not day.is_in_order(times) { fail :damaged }
  times
}

fn PackedFile.decode(self, index: Int) -> Day? {
  pattern = try row(@closure_patterns, try @closure_numbers.get(index))
  if pattern.any(flag => flag > 1) { return none }
  var closures: Closures = [false; quarters]
  for q in 0..quarters { closures[q] = pattern[q] == 1 }

  base = try Seconds.of(try @bases.get(index))
  number = try @profile_numbers.get(index)
  shared_count = @shared_profiles.count / quarters
  if number < shared_count {
    return profile.expand(try row(@shared_profiles, number), base, closures)
  }

  if base != 0 { return none }
  own = try row(@own_profiles, number - shared_count)
  var times: Day = [none; quarters]
  for q in 0..quarters {
    if closures[q] and own[q] != 0 { return none }
    if not closures[q] { times[q] = own[q] }
  }

  times
}

// One day's numbers, from a column that has 96 for each.
fn row(days: Column, number: u32) -> [u16; quarters]? {
  var values = [u16(0); quarters]
  for q in 0..quarters {
    values[q] = try u16.of(try days.get(Int(number) * quarters + q))
  }

  values
}
