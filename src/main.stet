// The command line, the output and the exit codes. Each command is in a part, with its options. No
// other module may use files.
part command/pack, command/out, command/route, command/inspect, command/input

import cli
import file_details
import io
import system
import ./allowance { Leeway, Percent, Terms }
import ./clock
import ./corrections
import ./day { Day, Seconds, in_order }
import ./itinerary { Itinerary, Leg }
import ./limits { Limit, LimitsLayout }
import ./packfile { PackedFile, Unreadable }
import ./packing
import ./rain
import ./street_csv { Layout, Reader }
import ./timetable { Street, TableLayout }

// Packs each street's daily travel times into shared profiles, and times routes from the result.
type Command =
  | pack(times: cli.File, PackOptions)  // correct a CSV table of times, and pack it
  | route(packed: cli.File, streets: StreetNames, RouteOptions)  // time a route from a packed file
  | unpack(packed: cli.File)  // print the stored times as a CSV table
  | list(packed: cli.File)  // print each street's profile and margin as CSV

Command is cli.Cli

// Each case holds the message for the user.
type Failure = refused(Text) | cannot_start(Text) | write_failed(Text)

fn main() -> u8 {
  command = cli.read<Command>("streetpack", reject_repeats: true) catch e { return cli.report(e) }
  run(command) catch failure {
    return match failure {
      :refused(message) => report_error(1, message)
      :cannot_start(message) => report_error(2, message)
      :write_failed(message) => report_error(3, message)
    }
  }

  0
}

fn run(command: Command) {
  match command {
    :pack(times, options) => pack(
      times.path(),
      options.out.path(),
      Leeway(options.tolerance, options.percent),
      options.limits?.path(),
      options.profiles,
    )
    :route(packed, streets, options) =>
      route(packed.path(), streets, options.at.seconds, options.slower, options.compare?.path())
    :unpack(packed) => unpack(packed.path())
    :list(packed) => list(packed.path())
  }
}

// Writes at once, so that a report that was lost is noticed before anything is saved.
fn print(text: Str) {
  claim if succeeds { io.write_stdout(text.bytes) returned _ }

  io.write_stdout(text) catch e {
    fail Failure.write_failed("the output is incomplete: {e.text()}")
  }
}

// Prints the message on standard error, with any control characters escaped, and returns the code.
fn report_error(exit_code: u8, message: Str) -> u8 {
  io.report(exit_code, "streetpack: {system.unquoted_line(message)}")
}

// The rules below hold for the whole program, which Stet only allows in this file. The parts define
// their terms.

// Only what `pack` was asked for is saved, and only at a path that's fit for it. There's no other
// way to write a file, so none can be left half written.
claim before io.save(path, bytes, _) { is_packed_as_asked(path, bytes) }
claim before io.save(path, _, _) { overwrites_nothing_in_use(path) }
claim before io.save(path, _, _) { is_replaced_in_one_step(path) }
claim never uses files except [files.read, io.save]

// A trip that's shown is the one that `route` was asked for, and goes by what the named file holds.
claim before Itinerary.report(trip) { was_asked_for(trip) }
claim before Itinerary.comparison(trip, _, _) { was_asked_for(trip) }
claim before Itinerary.comparison(_, originals, _) { is_comparison_asked_for(originals) }
claim before Itinerary.comparison(_, _, leeway) { is_stated_leeway(leeway) }
claim before rain.heading(percent) { is_percent_asked_for(percent) }
