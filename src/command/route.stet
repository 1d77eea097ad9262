// The command `route`, and what it may show.
part of main

data RouteOptions {
  at: clock.TimeOfDay,  // when to set off
  compare: cli.File?,   // also time the route by this CSV table
  slower: Percent = 0,  // by what percent every street is slower, as in the rain
} where slower == 0 or compare is none, "--slower can't be used with --compare"

type StreetNames = List<Text> where it.size > 0

RouteOptions is cli.Cli {
  at as "--at HH:MM[:SS]", compare as "--compare TIMES", slower as "--slower P"
}

fn route(packed: Path, names: [Text], start: Size, slower: Percent, original: Path?) {
  claim if succeeds and original is none {
    last Itinerary.report returned report and print(rain.heading(slower) + report) returned _
  }

  claim if succeeds and original is not none {
    last Itinerary.comparison returned report and print(report) returned _
  }

  (streets, leeway) = route_in_packed(packed, names)
  days = streets.map(street => rain.slowed(street.times, slower))
  margins = streets.map(street => rain.raised(street.margin, slower))
  trip = itinerary.plan(names, days, start) catch e { fail never_open(packed, e.name) }
  if original is some(source) {
    originals = route_in_table(source, names)
    report = trip.comparison(originals, leeway, margins) catch e { fail never_open(source, e.name) }
    print(report)
  } else {
    print(rain.heading(slower) + trip.report(margins))
  }
}

// Decodes only the streets that are named. It also returns the file's leeway.
fn route_in_packed(packed: Path, names: [Text]) -> (List<Stored>, Leeway) {
  with_packed(packed, file => {
    (names.map(name => file.find(name) else fail no_such_street(packed, name)), file.leeway)
  })
}

fn route_in_table(source: Path, names: [Text]) -> List<Day> {
  claim if succeeds {
    any read_csv<Street, TableLayout>(path, _) returned streets {
      path == source and are_rows(result, names, streets)
    }
  }

  streets = read_csv(source, TableLayout {})
  var rows = Map<Str, Int>()
  for row, street in streets {
    invariant every name, at in rows { 0 <= at < streets.size and streets[at].name == name }

    rows[street.name] = row
  }

  names.map(name => streets[rows.get(name) else fail no_such_street(source, name)].times)
}

fn never_open(file: Path, name: Str) -> Failure { :refused("{file}: {name} is closed all day") }

fn no_such_street(file: Path, name: Str) -> Failure {
  :refused("{file}: no street is named {name}")
}

spec fn is_percent_asked_for(percent: Percent) -> Bool {
  any cli.read<Command>(_, _, _, _, _) returned :route(_, _, options) { percent == options.slower }
}

// Whether the trip is a dry one, and these are the named table's own rows for its streets.
spec fn is_comparison_asked_for(trip: Itinerary, originals: [Day]) -> Bool {
  any cli.read<Command>(_, _, _, _, _) returned :route(_, _, options) {
    any read_csv<Street, TableLayout>(source, _) returned streets {
      options.slower == 0
        and options.compare is some(file)
        and source == file.path()
        and are_rows(originals, trip.names, streets)
    }
  }
}

spec fn is_stated_leeway(leeway: Leeway) -> Bool {
  every io.read(_, _) returned bytes { packing.leeway_in(bytes) == leeway }
}

spec fn were_stated(margins: [Seconds], names: [Text]) -> Bool {
  any cli.read<Command>(_, _, _, _, _) returned :route(_, _, options) {
    margins.size == names.size and every io.read(_, _) returned bytes {
      every i in 0..names.size {
        packing.street_in(bytes, names[i]) is some(stored)
          and margins[i] == rain.raised(stored.margin, options.slower)
      }
    }
  }
}

spec fn are_rows(days: [Day], names: [Text], streets: [Street]) -> Bool {
  days.size == names.size and every i in 0..names.size {
    any street in streets { street.name == names[i] and street.times == days[i] }
  }
}

spec fn was_asked_for(trip: Itinerary) -> Bool {
  any cli.read<Command>(_, _, _, _, _) returned :route(packed, names, options) {
    trip.names == names
      and trip.start == options.at.seconds
      and were_read(trip.days, names, packed.path(), options.slower)
  }
}

// Whether these are the file's days for these names, once slowed. They're in order both before and
// after, whoever wrote the file.
spec fn were_read(days: [Day], names: [Text], packed: Path, slower: Percent) -> Bool {
  days.size == names.size and any io.read(path, _) returned bytes {
    path == packed and every i in 0..names.size {
      packing.street_in(bytes, names[i]) is some(stored)
        and in_order(stored.times)
        and days[i] == rain.slowed(stored.times, slower)
        and in_order(days[i])
    }
  }
}
