// The command `route`, and what it may show.
part of main

data RouteOptions {
  at: clock.TimeOfDay,  // when to set off
  compare: cli.File?,   // also time the route by this CSV table
  slower: Percent = 0,  // by what percent every street is slower, as in the rain
} where slower == 0 or compare is none, "--slower can't be used with --compare"

type StreetNames = List<Text> where it.size > 0

RouteOptions is cli.Cli {
  at as "--at HH:MM[:SS]", compare as "--compare TIMES", slower as "--slower P"
}

fn route(packed: Path, names: [Text], start: Size, slower: Percent, original: Path?) {
  claim if succeeds and original is none {
    last Itinerary.report returned report and print(rain.heading(slower) + report) returned _
  }

  claim if succeeds and original is not none {
    last Itinerary.comparison returned report and print(report) returned _
  }

  (legs, leeway) = route_in_packed(packed, names, slower)
  trip = itinerary.plan(legs, start) catch e { fail never_open(packed, e.name) }
  if original is some(source) {
    originals = route_in_table(source, names)
    report = trip.comparison(originals, leeway) catch e { fail never_open(source, e.name) }
    print(report)
  } else {
    print(rain.heading(slower) + trip.report())
  }
}

// Decodes and slows only the streets that are named. It also returns the file's leeway.
fn route_in_packed(packed: Path, names: [Text], slower: Percent) -> (List<Leg>, Leeway) {
  with_packed(packed, file => {
    legs = names.map(name => {
      stored = file.find(name) else fail no_such_street(packed, name)
      Leg {
        name,
        times: rain.slowed(stored.times, slower),
        margin: rain.raised(stored.margin, slower),
      }
    })

    (legs, file.leeway)
  })
}

fn route_in_table(source: Path, names: [Text]) -> List<Day> {
  claim if succeeds {
    any read_csv<Street, TableLayout>(path, _) returned streets {
      path == source and are_rows(result, names, streets)
    }
  }

  streets = read_csv(source, TableLayout {})
  var rows = Map<Str, Int>()
  for row, street in streets {
    invariant every name, at in rows { 0 <= at < streets.size and streets[at].name == name }

    rows[street.name] = row
  }

  names.map(name => streets[rows.get(name) else fail no_such_street(source, name)].times)
}

fn never_open(file: Path, name: Str) -> Failure { :refused("{file}: {name} is closed all day") }

fn no_such_street(file: Path, name: Str) -> Failure {
  :refused("{file}: no street is named {name}")
}

// Whether the trip has the streets and the start that were asked for, with what the named file
// stores for them.
spec fn was_asked_for(trip: Itinerary) -> Bool {
  any cli.read<Command>(_, _, _, _, _) returned :route(packed, names, options) {
    trip.start == options.at.seconds
      and trip.legs.size == names.size
      and any io.read(path, _) returned bytes {
        path == packed.path() and every i in 0..names.size {
          trip.legs[i].name == names[i] and is_slowed_from(bytes, trip.legs[i], options.slower)
        }
      }
  }
}

// Whether the leg has the file's times and margin, once slowed. The times are in order both before
// and after, whoever wrote the file.
spec fn is_slowed_from(bytes: [u8], leg: Leg, slower: Percent) -> Bool {
  packing.street_in(bytes, leg.name) is some(stored)
    and in_order(stored.times)
    and leg.times == rain.slowed(stored.times, slower)
    and in_order(leg.times)
    and leg.margin == rain.raised(stored.margin, slower)
}

spec fn is_percent_asked_for(percent: Percent) -> Bool {
  any cli.read<Command>(_, _, _, _, _) returned :route(_, _, options) { percent == options.slower }
}

// Whether the route is a dry one, and these are the named table's own rows for its streets.
spec fn is_comparison_asked_for(originals: [Day]) -> Bool {
  any cli.read<Command>(_, _, _, _, _) returned :route(_, names, options) {
    any read_csv<Street, TableLayout>(source, _) returned streets {
      options.slower == 0
        and options.compare is some(file)
        and source == file.path()
        and are_rows(originals, names, streets)
    }
  }
}

spec fn is_stated_leeway(leeway: Leeway) -> Bool {
  every io.read(_, _) returned bytes { packing.leeway_in(bytes) == leeway }
}

spec fn are_rows(days: [Day], names: [Text], streets: [Street]) -> Bool {
  days.size == names.size and every i in 0..names.size {
    any street in streets { street.name == names[i] and street.times == days[i] }
  }
}
