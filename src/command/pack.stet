// The command `pack`, and what it may save.
part of main

data PackOptions {
  out: cli.File,           // the packed file to write
  tolerance: Seconds = 5,  // how many seconds a stored time may be off
  percent: Percent = 0,    // or what percent of the time, if that's more
  limits: cli.File?,       // a CSV of street,seconds: the most that those streets may be off
  profiles: Size = 255,    // the most shared profiles to make
}

PackOptions is cli.Cli {
  out as "-o --out FILE",
  tolerance as "-t --tolerance SECONDS",
  percent as "--percent P",
  limits as "--limits FILE",
  profiles as "--profiles N"
}

fn pack(source: Path, out: Path, leeway: Leeway, limits_file: Path?, max_profiles: Size) {
  // Nothing is saved until the corrections have been printed, and only what was packed is saved.
  claim before io.save(_, _, _) {
    last corrections.report returned report and print(report) returned _
  }

  claim before io.save(_, bytes, _) { last packing.pack returned packed and bytes == packed.bytes }
  claim if succeeds { io.save returned _ }

  check_out(out, source, limits_file)
  streets = read_csv(source, TableLayout {})
  terms = Terms {
    leeway,
    limits: if limits_file is some(path) {
      limits.by_name(read_csv(path, LimitsLayout(streets)))
    } else {
      none
    },
  }

  print(corrections.report(streets))
  packed = packing.pack(streets, terms, max_profiles)
  io.save(out, packed.bytes) catch e { fail Failure.write_failed("{e}") }
  print(packed.summary())
}

// Whether the file goes where the command line said. It has to store the table that was named
// there, at the terms that were asked for, and that same table's corrections have to have been
// printed.
spec fn is_packed_as_asked(path: Path, bytes: [u8]) -> Bool {
  any cli.read<Command>(_, _, _, _, _) returned :pack(times, options) {
    path == options.out.path() and any read_csv<Street, TableLayout>(source, _) returned streets {
      source == times.path()
        and stores_as_asked(bytes, streets, options)
        and any io.write_stdout(text) returned _ { text == corrections.full_report(streets) }
    }
  }
}

spec fn stores_as_asked(bytes: [u8], streets: [Street], options: PackOptions) -> Bool {
  leeway = Leeway(options.tolerance, options.percent)
  if options.limits is some(file) {
    any read_csv<Limit, LimitsLayout>(source, layout) returned rows {
      source == file.path()
        and layout == LimitsLayout(streets)
        and street_csv.names_differ<LimitsLayout>(rows)
        and packing.stores(bytes, streets, Terms { leeway, limits: limits.by_name(rows) })
    }
  } else {
    packing.stores(bytes, streets, Terms { leeway })
  }
}
