// The command itself: its arguments, files, output and exit codes.
import cli
import file_details
import io
import system
import ./allowance { Leeway, Percent, Terms }
import ./clock
import ./corrections
import ./day { Day, Seconds, in_order }
import ./devices
import ./itinerary { Itinerary }
import ./limits { Limit, LimitsLayout }
import ./packfile { PackedFile, Stored, Unreadable }
import ./packing
import ./rain
import ./street_csv { Layout, Reader }
import ./timetable { Street, TableLayout }

// Packs each street's daily travel times into shared profiles, and times routes from the result.
type Command =
  | pack(times: cli.File, PackOptions)  // correct a CSV table of times, and pack it
  | route(packed: cli.File, streets: StreetNames, RouteOptions)  // time a route from a packed file
  | unpack(packed: cli.File)  // print the stored times as a CSV table
  | list(packed: cli.File)  // print each street's profile and margin as CSV

data PackOptions {
  out: cli.File,           // the packed file to write
  tolerance: Seconds = 5,  // how many seconds a stored time may be off
  percent: Percent = 0,    // or what percent of the time, if that's more
  limits: cli.File?,       // a CSV of street,seconds: the most that those streets may be off
  profiles: Size = 255,    // the most shared profiles to make
}

data RouteOptions {
  at: clock.TimeOfDay,  // when to set off
  compare: cli.File?,   // also time the route by this CSV table
  slower: Percent = 0,  // by what percent every street is slower, as in the rain
} where slower == 0 or compare is none, "--slower can't be used with --compare"

type StreetNames = List<Text> where it.size > 0

Command is cli.Cli

RouteOptions is cli.Cli {
  at as "--at HH:MM[:SS]", compare as "--compare TIMES", slower as "--slower P"
}

PackOptions is cli.Cli {
  out as "-o --out FILE",
  tolerance as "-t --tolerance SECONDS",
  percent as "--percent P",
  limits as "--limits FILE",
  profiles as "--profiles N"
}

fn PackOptions.leeway(self) -> Leeway {
  claim result.tolerance == @tolerance and result.percent == @percent

  Leeway { tolerance: @tolerance, percent: u8(@percent) }
}

// Each case holds the message for the user.
type Failure = refused(Text) | cannot_start(Text) | write_failed(Text)

// A file is saved only where the command line said. It stores the table that was named there, at
// the terms that were asked for, and that same table's corrections have all been printed.
claim before io.save(path, bytes, _) {
  any cli.read<Command>(_, _, _, _, _) returned :pack(times, options) {
    path == options.out.path() and any read_csv<Street, TableLayout>(source, _) returned streets {
      source == times.path()
        and stores_as_asked(bytes, streets, options)
        and any io.write_stdout(text) returned _ { text == corrections.full_report(streets) }
    }
  }
}

spec fn stores_as_asked(bytes: [u8], streets: [Street], options: PackOptions) -> Bool {
  if options.limits is some(file) {
    any read_csv<Limit, LimitsLayout>(source, layout) returned rows {
      source == file.path()
        and layout == LimitsLayout(streets)
        and street_csv.names_differ<LimitsLayout>(rows)
        and packing.stores(bytes, streets, Terms {
          leeway: options.leeway(),
          limits: limits.by_name(rows),
        })
    }
  } else {
    packing.stores(bytes, streets, Terms { leeway: options.leeway() })
  }
}

// A save never lands on the table or the limits that were read, or on the report, unless that's
// being thrown away.
claim before io.save(path, _, _) {
  (every read_csv<Street, TableLayout>(source, _) returned _ {
    io.is_same_file(source, path) returned false
  })
    and (every read_csv<Limit, LimitsLayout>(source, _) returned _ {
      io.is_same_file(source, path) returned false
    })
    and (io.is_same_file(standard_output(), path) returned false
      or io.is_same_file(nowhere(), path) returned true)
}

// Nor does it land on a device, which would be written directly and not replaced in one step.
claim before io.save(path, _, _) {
  is_device(path) returned false and not devices.is_unsafe(path.display())
}

fn standard_output() -> Path { "/dev/stdout" }

fn nowhere() -> Path { "/dev/null" }

// There's no other way to write a file, so none can be left half written.
claim never uses files except [files.read, io.save]

// A trip that's shown is the one that was asked for, and is timed by what the named file stores,
// slowed as was asked.
claim before Itinerary.report(trip, _) { was_asked_for(trip) }
claim before Itinerary.comparison(trip, _, _, _) { was_asked_for(trip) }

// Its heading names that same percent.
claim before rain.heading(percent) {
  any cli.read<Command>(_, _, _, _, _) returned :route(_, _, options) { percent == options.slower }
}

// Only a dry one is compared, and that's with the named table's own rows for its streets.
claim before Itinerary.comparison(trip, originals, _, _) {
  any cli.read<Command>(_, _, _, _, _) returned :route(_, _, options) {
    any read_csv<Street, TableLayout>(source, _) returned streets {
      options.slower == 0
        and options.compare is some(file)
        and source == file.path()
        and are_rows(originals, trip.names, streets)
    }
  }
}

// Its warnings go by the margins, the tolerance and the percent that the file states. The
// margins are slowed as the times are.
claim before Itinerary.report(trip, margins) { were_stated(margins, trip.names) }

claim before Itinerary.comparison(trip, _, leeway, margins) {
  were_stated(margins, trip.names)
    and every io.read(_, _) returned bytes { packing.leeway_in(bytes) == leeway }
}

spec fn were_stated(margins: [Seconds], names: [Text]) -> Bool {
  any cli.read<Command>(_, _, _, _, _) returned :route(_, _, options) {
    margins.size == names.size and every io.read(_, _) returned bytes {
      every i in 0..names.size {
        packing.street_in(bytes, names[i]) is some(stored)
          and margins[i] == rain.raised(stored.margin, options.slower)
      }
    }
  }
}

spec fn are_rows(days: [Day], names: [Text], streets: [Street]) -> Bool {
  days.size == names.size and every i in 0..names.size {
    any street in streets { street.name == names[i] and street.times == days[i] }
  }
}

spec fn was_asked_for(trip: Itinerary) -> Bool {
  any cli.read<Command>(_, _, _, _, _) returned :route(packed, names, options) {
    trip.names == names
      and trip.start == options.at.seconds
      and were_read(trip.days, names, packed.path(), options.slower)
  }
}

// Whether these are the file's days for these names, once slowed. They're in order both before and
// after, whoever wrote the file.
spec fn were_read(days: [Day], names: [Text], packed: Path, slower: Percent) -> Bool {
  days.size == names.size and any io.read(path, _) returned bytes {
    path == packed and every i in 0..names.size {
      packing.street_in(bytes, names[i]) is some(stored)
        and in_order(stored.times)
        and days[i] == rain.slowed(stored.times, slower)
        and in_order(days[i])
    }
  }
}

fn main() -> u8 {
  command = cli.read<Command>("streetpack", reject_repeats: true) catch e { return cli.report(e) }
  run(command) catch failure {
    return match failure {
      :refused(message) => report_error(1, message)
      :cannot_start(message) => report_error(2, message)
      :write_failed(message) => report_error(3, message)
    }
  }

  0
}

fn run(command: Command) {
  match command {
    :pack(times, options) => pack(
      times.path(),
      options.out.path(),
      options.leeway(),
      options.limits?.path(),
      options.profiles,
    )
    :route(packed, streets, options) =>
      route(packed.path(), streets, options.at.seconds, options.slower, options.compare?.path())
    :unpack(packed) => unpack(packed.path())
    :list(packed) => list(packed.path())
  }
}

fn pack(source: Path, out: Path, leeway: Leeway, limits_file: Path?, max_profiles: Size) {
  // Nothing is saved until the corrections have been printed, and only what was packed is saved.
  claim before io.save(_, _, _) {
    last corrections.report returned report and print(report) returned _
  }

  claim before io.save(_, bytes, _) { last packing.pack returned packed and bytes == packed.bytes }
  claim if succeeds { io.save returned _ }

  refuse_unsafe(out) catch io.Error(e) { fail Failure.cannot_start("--out {e}") }
  refuse_overlap(source, limits_file, out) catch io.Error(e) { fail Failure.cannot_start("{e}") }
  streets = read_csv(source, TableLayout {})
  terms = Terms {
    leeway,
    limits: if limits_file is some(path) {
      limits.by_name(read_csv(path, LimitsLayout(streets)))
    } else {
      none
    },
  }

  print(corrections.report(streets))
  packed = packing.pack(streets, terms, max_profiles)
  io.save(out, packed.bytes) catch e { fail Failure.write_failed("{e}") }
  print(packed.summary())
}

fn refuse_overlap(source: Path, limits_file: Path?, out: Path) {
  if io.is_same_file(source, out) { fail Failure.cannot_start("--out would overwrite the table") }
  if limits_file is some(path) and io.is_same_file(path, out) {
    fail Failure.cannot_start("--out would overwrite the limits")
  }
}

fn refuse_unsafe(out: Path) {
  if io.is_same_file(standard_output(), out) and not io.is_same_file(nowhere(), out) {
    fail Failure.cannot_start("--out is where the report is printed")
  }

  if is_device(out) {
    fail Failure.cannot_start("--out can't be in /dev or /sys, except /dev/null or under /dev/shm")
  }
}

fn is_device(out: Path) -> Bool {
  // A descriptor leads on to its file, so only its spelling shows that it's in /dev.
  if devices.is_unsafe(out.display()) { return true }
  {
    target = file_details.resolve_link(out)
    devices.is_unsafe(target.display())
      or (io.is_within(target, "/dev")
        and not io.is_within(target, "/dev/shm")
        and not io.is_same_file(nowhere(), target))
  } catch e {
    // Any other way to a descriptor is denied. A path that leads nowhere is left for the save.
    if io.stat(out) is not none { fail e }
    false
  }
}

fn route(packed: Path, names: [Text], start: Size, slower: Percent, original: Path?) {
  claim if succeeds and original is none {
    last Itinerary.report returned report and print(rain.heading(slower) + report) returned _
  }

  claim if succeeds and original is not none {
    last Itinerary.comparison returned report and print(report) returned _
  }

  (streets, leeway) = route_in_packed(packed, names)
  days = streets.map(street => rain.slowed(street.times, slower))
  margins = streets.map(street => rain.raised(street.margin, slower))
  trip = itinerary.plan(names, days, start) catch e { fail never_open(packed, e.name) }
  if original is some(source) {
    originals = route_in_table(source, names)
    report = trip.comparison(originals, leeway, margins) catch e { fail never_open(source, e.name) }
    print(report)
  } else {
    print(rain.heading(slower) + trip.report(margins))
  }
}

// Decodes only the streets that are named. It also returns the file's leeway.
fn route_in_packed(packed: Path, names: [Text]) -> (List<Stored>, Leeway) {
  with_packed(packed, file => {
    (names.map(name => file.find(name) else fail no_such_street(packed, name)), file.leeway)
  })
}

fn route_in_table(source: Path, names: [Text]) -> List<Day> {
  claim if succeeds {
    any read_csv<Street, TableLayout>(path, _) returned streets {
      path == source and are_rows(result, names, streets)
    }
  }

  streets = read_csv(source, TableLayout {})
  var rows = Map<Str, Int>()
  for row, street in streets {
    invariant every name, at in rows { 0 <= at < streets.size and streets[at].name == name }

    rows[street.name] = row
  }

  names.map(name => streets[rows.get(name) else fail no_such_street(source, name)].times)
}

fn never_open(file: Path, name: Str) -> Failure { :refused("{file}: {name} is closed all day") }

fn no_such_street(file: Path, name: Str) -> Failure {
  :refused("{file}: no street is named {name}")
}

fn unpack(packed: Path) {
  // The whole table is decoded first, so that damage can't leave one that looks complete.
  text = with_packed(packed, file => {
    var lines = timetable.header_line()
    for index in 0..file.street_count() { lines.add(file.street_at(index).line()) }
    lines
  })

  print(text)
}

fn list(packed: Path) {
  text = with_packed(packed, file => {
    var lines = "street,profile,margin\n"
    for index in 0..file.street_count() {
      // The times are decoded too, so that this finds all the damage that unpack does.
      street = file.street_at(index)
      profile = if file.profile_at(index) is some(number) { "{number}" } else { "own" }
      lines.add(timetable.csv_line([street.name, profile, "{file.margin_at(index)}"]))
    }

    lines
  })

  print(text)
}

fn with_packed<T: Owned>(packed: Path, use: fn(PackedFile) -> T fails Unreadable | Failure) -> T {
  bytes = io.read(packed) catch e { fail Failure.cannot_start("{e}") }
  use(packfile.open(bytes)) catch Unreadable(reason) {
    fail Failure.refused("{packed}: {reason.message}")
  }
}

// `Row` is a parameter of its own so that other claims can name the rows that a call returned.
fn read_csv<Row: Owned + Equal + Copy, L: Layout of Row>(
  source: Path,
  take layout: L,
) -> List<Row> {
  // The rows are just those that the reader found, and no other file is opened for it.
  claim if succeeds { last Reader<L>.finish returned rows and result == rows }

  claim if succeeds { street_csv.names_differ<L>(result) }
  claim before io.open(path) { path == source }

  // That one reader is finished only once it has taken every line, and none is read another way.
  claim street_csv.new_reader.calls.size <= 1
  claim before Reader.finish(_) {
    with_one_version returned _ and io.Reader.each_line returned _ and Reader.add_line never failed
  }

  claim if succeeds {
    after io.Reader.each_line(_, _, _) returned _ { io.File.stat returned _ }
  }

  claim never uses files except [with_one_version, io.Reader.each_line]

  var reader = street_csv.new_reader(layout)
  {
    with_one_version(source, input => input.each_line(system.no_limit, line => {
      // Every line goes to the reader, whatever it holds.
      claim Reader.add_line(_, line) called

      reader.add_line(line)
    }))

    reader.finish()
  } catch e {
    match e {
      street_csv.Mistake(mistake) => fail Failure.refused("{source}: {mistake.message()}")
      io.Error(reason) => fail Failure.cannot_start("{reason}")
    }
  }
}

// Passes the file to `use`, and fails with :changed if it's written to meanwhile, since what was
// read may then be a mix of two versions. That replaces any other failure, which the mix may have
// caused.
fn with_one_version<E>(source: Path, use: fn(take io.Reader) fails E | io.Error) {
  // All of the file is passed on.
  claim never uses files except [io.open, io.File.stat, io.File.reader, use]
  claim before io.File.reader(_, at, max_bytes) { at == 0 and max_bytes == system.no_limit }

  // It's looked at before it's read and again afterward, and has kept its size and its time.
  claim before io.File.reader(_, _, _) { io.File.stat returned _ }
  claim if succeeds {
    io.File.stat.calls.size == 2 and every io.File.stat(_) returned seen {
      last io.File.stat returned at_end
        and if seen.kind is :file {
          seen.size == at_end.size and seen.modified == at_end.modified
        }
    }
  }

  // These look at the open file and not at its name, so a rename over it makes no difference.
  file = io.open(source)
  at_start = file.stat()
  use(file.reader()) catch e {
    fail_if_changed(file, at_start)
    fail e
  }

  fail_if_changed(file, at_start)
}

// A pipe has no versions, though its time moves as it's written to.
fn fail_if_changed(file: io.File, was: io.Stat) {
  now = file.stat()
  if was.kind is :file and (now.size != was.size or now.modified != was.modified) {
    fail file.error(:changed)
  }
}

// Writes at once, so that a report that was lost is noticed before anything is saved.
fn print(text: Str) {
  claim if succeeds { io.write_stdout(text.bytes) returned _ }

  io.write_stdout(text) catch e {
    fail Failure.write_failed("the output is incomplete: {e.text()}")
  }
}

// Prints the message on standard error, with any control characters escaped, and returns the code.
fn report_error(exit_code: u8, message: Str) -> u8 {
  io.report(exit_code, "streetpack: {system.unquoted_line(message)}")
}
