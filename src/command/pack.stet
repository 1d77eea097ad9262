// The command `pack`, and what it may save.
part of main

data PackOptions {
  out: cli.File,           // the packed file to write
  tolerance: Seconds = 5,  // how many seconds a stored time may be off
  percent: Percent = 0,    // or what percent of the time, if that's more
  limits: cli.File?,       // a CSV of street,seconds: the most that those streets may be off
  profiles: Size = 255,    // the most shared profiles to make
}

PackOptions is cli.Cli {
  out as "-o --out FILE",
  tolerance as "-t --tolerance SECONDS",
  percent as "--percent P",
  limits as "--limits FILE",
  profiles as "--profiles N"
}

fn PackOptions.leeway(self) -> Leeway {
  claim result.tolerance == @tolerance and result.percent == @percent

  Leeway { tolerance: @tolerance, percent: u8(@percent) }
}

fn pack(source: Path, out: Path, leeway: Leeway, limits_file: Path?, max_profiles: Size) {
  // Nothing is saved until the corrections have been printed, and only what was packed is saved.
  claim before io.save(_, _, _) {
    last corrections.report returned report and print(report) returned _
  }

  claim before io.save(_, bytes, _) { last packing.pack returned packed and bytes == packed.bytes }
  claim if succeeds { io.save returned _ }

  refuse_unsafe(out) catch io.Error(e) { fail Failure.cannot_start("--out {e}") }
  refuse_overlap(source, limits_file, out) catch io.Error(e) { fail Failure.cannot_start("{e}") }
  streets = read_csv(source, TableLayout {})
  terms = Terms {
    leeway,
    limits: if limits_file is some(path) {
      limits.by_name(read_csv(path, LimitsLayout(streets)))
    } else {
      none
    },
  }

  print(corrections.report(streets))
  packed = packing.pack(streets, terms, max_profiles)
  io.save(out, packed.bytes) catch e { fail Failure.write_failed("{e}") }
  print(packed.summary())
}

fn refuse_overlap(source: Path, limits_file: Path?, out: Path) {
  if io.is_same_file(source, out) { fail Failure.cannot_start("--out would overwrite the table") }
  if limits_file is some(path) and io.is_same_file(path, out) {
    fail Failure.cannot_start("--out would overwrite the limits")
  }
}

fn refuse_unsafe(out: Path) {
  if io.is_same_file(standard_output(), out) and not io.is_same_file(nowhere(), out) {
    fail Failure.cannot_start("--out is where the report is printed")
  }

  if is_device(out) {
    fail Failure.cannot_start("--out can't be in /dev or /sys, except /dev/null or under /dev/shm")
  }
}

fn is_device(out: Path) -> Bool {
  // A descriptor leads on to its file, so only its spelling shows that it's in /dev.
  if devices.is_unsafe(out.display()) { return true }
  {
    target = file_details.resolve_link(out)
    devices.is_unsafe(target.display())
      or (io.is_within(target, "/dev")
        and not io.is_within(target, "/dev/shm")
        and not io.is_same_file(nowhere(), target))
  } catch e {
    // Any other way to a descriptor is denied. A path that leads nowhere is left for the save.
    if io.stat(out) is not none { fail e }
    false
  }
}

// Whether the file goes where the command line said. It has to store the table that was named
// there, at the terms that were asked for, and that same table's corrections have to have been
// printed.
spec fn is_packed_as_asked(path: Path, bytes: [u8]) -> Bool {
  any cli.read<Command>(_, _, _, _, _) returned :pack(times, options) {
    path == options.out.path() and any read_csv<Street, TableLayout>(source, _) returned streets {
      source == times.path()
        and stores_as_asked(bytes, streets, options)
        and any io.write_stdout(text) returned _ { text == corrections.full_report(streets) }
    }
  }
}

spec fn stores_as_asked(bytes: [u8], streets: [Street], options: PackOptions) -> Bool {
  if options.limits is some(file) {
    any read_csv<Limit, LimitsLayout>(source, layout) returned rows {
      source == file.path()
        and layout == LimitsLayout(streets)
        and street_csv.names_differ<LimitsLayout>(rows)
        and packing.stores(bytes, streets, Terms {
          leeway: options.leeway(),
          limits: limits.by_name(rows),
        })
    }
  } else {
    packing.stores(bytes, streets, Terms { leeway: options.leeway() })
  }
}

// Whether the path was found not to be the table or the limits that were read, or the place of the
// report, unless that's being thrown away.
spec fn overwrites_nothing_in_use(path: Path) -> Bool {
  (every read_csv<Street, TableLayout>(source, _) returned _ {
    io.is_same_file(source, path) returned false
  })
    and (every read_csv<Limit, LimitsLayout>(source, _) returned _ {
      io.is_same_file(source, path) returned false
    })
    and (io.is_same_file(standard_output(), path) returned false
      or io.is_same_file(nowhere(), path) returned true)
}

// Whether the path was found not to be one that a save would write directly.
spec fn is_replaced_in_one_step(path: Path) -> Bool {
  is_device(path) returned false and not devices.is_unsafe(path.display())
}

fn standard_output() -> Path { "/dev/stdout" }

fn nowhere() -> Path { "/dev/null" }
