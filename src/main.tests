// These tests run the real main on a simulated machine.
import crc
import csv
import file_details
import sim
import server/scenarios {
  CommandResult, check_all_or_nothing, check_concurrent, read_file, read_file_bytes, main_host,
  remove_file, run_command, start_command, write_file,
}
import ./command/tables {
  city, closing_streets, district, district_limits, district_options, rainy_limits, rainy_options,
  rainy_streets, table_of,
}
import ./samples { closed_all_day, flat, flat_but }

// Runs a test's commands on a machine that starts with two tables.
fn with_tool(scene: fn()) {
  village = table_of([Street { name: "Akarsu", times: flat(9) }])
  scenarios.run(
    main,
    autostart: false,
    files: [("city.csv", city()), ("village.csv", village)],
    scene,
  )
}

// The same machine, once city.csv has been packed as city.pack.
fn with_packed_city(scene: fn()) {
  with_tool(() => {
    expect run_command("pack city.csv -o city.pack").exit_code == 0
    scene()
  })
}

// The same machine, once a table of streets that close has been packed as t.pack.
fn with_closing_streets(options: Str, scene: fn()) {
  with_tool(() => {
    write_file("t.csv", table_of(closing_streets()))
    expect run_command("pack t.csv -o t.pack {options}").exit_code == 0
    scene()
  })
}

// The same machine, once the district has been packed as t.pack.
fn with_packed_district(scene: fn()) {
  with_tool(() => {
    write_file("t.csv", table_of(district()))
    write_file("limits.csv", district_limits)
    expect run_command("pack t.csv -o t.pack {district_options}").exit_code == 0
    scene()
  })
}

// The same machine, once some streets to slow have been packed as t.pack, in version 2.
fn with_rainy_streets(scene: fn()) {
  with_tool(() => {
    write_file("t.csv", table_of(rainy_streets()))
    write_file("limits.csv", rainy_limits)
    expect run_command("pack t.csv -o t.pack {rainy_options}").exit_code == 0
    scene()
  })
}

fn error(exit_code: u8, message: Str) -> CommandResult {
  CommandResult { exit_code, stderr: "streetpack: {message}\n" }
}

test "pack reports its corrections, and then what it packed" with scenarios {
  with_tool(() => {
    stdout = """
      corrected Bahariye at 17:15: 2000s -> 1860s
      corrected Bahariye at 17:30: 5000s -> 960s
      Corrected 2 times on 1 street, where entering later meant leaving earlier.
      Packed 4 streets into 443 bytes.
        shared profiles:       1
        streets that share:    3
        exceptions:            1
        largest error:         2s

      """
    expect run_command("pack city.csv -o city.pack") == CommandResult { stdout }
    expect read_file_bytes("city.pack")?.size == 443
    expect run_command("pack village.csv -o v").stdout.starts_with("No times needed correcting.\n")
  })
}

test "the summary gives the largest error that a percent let through" with scenarios {
  with_tool(() => {
    write_file("t.csv", table_of(district()))
    write_file("limits.csv", district_limits)
    stdout = """
      corrected Kuşdili at 21:30: 2400s -> 1009s
      Corrected 1 time on 1 street, where entering later meant leaving earlier.
      Packed 8 streets into 622 bytes.
        shared profiles:       1
        streets that share:    6
        exceptions:            2
        largest error:         66s

      """
    expect run_command("pack t.csv -o t.pack {district_options}") == CommandResult { stdout }
  })
}

test "with no profiles, the summary counts every street as an exception" with scenarios {
  with_tool(() => {
    write_file("t.csv", table_of(rainy_streets()))
    write_file("limits.csv", rainy_limits)
    stdout = """
      No times needed correcting.
      Packed 5 streets into 1,102 bytes.
        shared profiles:       0
        streets that share:    0
        exceptions:            5
        largest error:         0s

      """
    expect run_command("pack t.csv -o t.pack {rainy_options}") == CommandResult { stdout }
  })
}

test "pack follows its options" with scenarios {
  with_tool(() => {
    expect run_command("pack city.csv -o a -t 0").stdout.contains("largest error:         0s")
    expect run_command("pack city.csv -o a --profiles 0").stdout
      .contains("exceptions:            4")
    expect run_command("pack city.csv -o a -t {each("-1", "65536", "1.5")}").exit_code == 2
  })
}

test "a percent is a whole number from 0 to 100" with scenarios {
  with_tool(() => {
    for percent in ["-1", "101", "256", "1.5", "10%", "ten"] {
      outcome = run_command("pack city.csv -o a --percent {percent}")
      expect outcome.exit_code == 2 and outcome.stdout == "" and read_file_bytes("a") is none
    }

    expect run_command("pack city.csv -o a --percent 100").exit_code == 0
    expect run_command("list a").stdout.lines().map(line => "{line.cut_last(',').1 else ""}")
      == ["margin", "200", "1860", "600", "5"]
  })
}

test "the message for a percent that's out of range gives the right range" with scenarios {
  (command, option) = each(("pack x -o a", "--percent"), ("route x --at 08:00 Moda", "--slower"))
  with_tool(() => {
    expect run_command("{command} {option} {each("-1", "101", "300")}")
      == error(2, "{option} must be 0 to 100 (see --help)")
  })
}

// The options that take a number from 0 up to some limit.
table Bounded | command: Str                      | option: Str   | highest: Int {
  tolerance   | "pack village.csv -o a"           | "--tolerance" | 65535
  percent     | "pack village.csv -o a"           | "--percent"   | 100
  slower      | "route city.pack --at 08:00 Moda" | "--slower"    | 100
}

test "a number is accepted, or else is told the range that would be" (bounded: Bounded, drawn: Int)
    with scenarios {
  with_packed_city(() => {
    for number in [drawn, 0, bounded.highest, bounded.highest + 1] {
      outcome = run_command("{bounded.command} {bounded.option} {number}")
      if 0 <= number <= bounded.highest {
        expect outcome.exit_code == 0
      } else {
        expect outcome.exit_code == 2 and outcome.stdout == ""
        expect outcome.stderr.starts_with("streetpack: {bounded.option} must be ")
        expect outcome.stderr.ends_with(" 0 to {bounded.highest} (see --help)\n")
      }
    }
  })
}

test "with no percent, pack writes the bytes that it did before there was a version 2"
    with scenarios {
  with_tool(() => {
    expect run_command("pack city.csv -o a {each("", "--percent 0")}").exit_code == 0
    bytes = read_file_bytes("a") else []
    expect bytes.size == 443 and crc.crc32(0, bytes[..439]) == 0xe829a064
  })
}

// Flat streets, and some with a bump of each size. Which of those can share depends on the
// tolerance.
fn bumpy_streets() -> List<Street> {
  List.filled_by(60, i => {
    times = if i < 30 { flat(100) } else { flat_but(100, [(i, Seconds(71 + i))]) }
    Street { name: "street {i}", times }
  })
}

test "pack uses all of the tolerance and no more, which is 5 seconds by default" with scenarios {
  (option, tolerance) = each(("", 5), ("-t 0", 0), ("-t 4", 4), ("--tolerance 9", 9))
  with_tool(() => {
    write_file("bumpy.csv", table_of(bumpy_streets()))
    expect run_command("pack bumpy.csv -o a {option}").stdout
      .ends_with("largest error:         {tolerance}s\n")
    bytes = read_file_bytes("a") else []
    file = packfile.open(bytes)
    var worst = 0
    for street in bumpy_streets() {
      for q, time in file.find(street.name)?.times else panic("the street is lost") {
        worst = max(worst, (Int(time else 0) - Int(street.times[q] else 0)).abs())
      }
    }

    expect worst == tolerance and file.leeway.tolerance == tolerance
  })
}

test "pack leaves every file alone when it can't go ahead" with scenarios {
  with_tool(() => {
    write_file("old", "kept")
    write_file("bad.csv", city() + "Moda,1\n")
    expect run_command("pack bad.csv -o old")
      == error(1, "bad.csv: line 6: expected a name and 96 times, but found 2 cells")
    expect run_command("pack x -o old") == error(2, `"x": no such file or folder`)
    expect run_command("pack city.csv -o ./city.csv") == error(2, "--out would overwrite the table")
    expect run_command("pack city.csv -o no/folder").exit_code == 3
    expect read_file("old") == "kept" and read_file("city.csv") == city()
  })
}

test "an --out that would be written directly is refused, and nothing is reported" with scenarios {
  with_tool(() => {
    write_file("/sys/setting", "kept")
    main_host().run_function(() => {
      file_details.make_symlink("/sys/setting", "link") catch e { panic("{e}") }
    })

    for out in ["/dev/stderr", "/dev/fd/3", "//dev/fd/3", "/sys/setting", "link"] {
      expect run_command("pack city.csv -o {out}")
        == error(2, "--out can't be in /dev or /sys, except /dev/null or under /dev/shm")
    }

    expect read_file("/sys/setting") == "kept"
  })
}

test "an --out that just can't be saved is still a failed write" with scenarios {
  with_tool(() => {
    main_host().run_function(() => {
      file_details.make_symlink("no/folder", "link") catch e { panic("{e}") }
    })

    expect run_command("pack city.csv -o {each("village.csv/a", "link")}").exit_code == 3
  })
}

test "if the corrections can't be printed, nothing is saved" with scenarios {
  with_tool(() => {
    process = start_command("pack city.csv -o city.pack")
    process.close_output()
    expect process.wait_for_exit(1m) == 3
    expect read_file_bytes("city.pack") is none
  })
}

test "whatever fails, the packed file is the old one or the new one" with scenarios {
  with_tool(() => {
    expect run_command("pack village.csv -o city.pack").exit_code == 0
    check_all_or_nothing("pack city.csv -o city.pack")
  })
}

table Concurrent | arguments: Str {
  pack_city      | "pack city.csv -o both.pack"
  pack_village   | "pack village.csv -o both.pack"
  unpack         | "unpack both.pack"
}

test "two commands at once act as if one ran after the other" (
  first: Concurrent,
  second: Concurrent,
) with scenarios {
  with_tool(() => check_concurrent(first.arguments, second.arguments))
}

// Streets that take 60s all day, but for the first one's first cell. They're read in several
// chunks.
fn long_table(first_cell: Seconds) -> Text {
  table_of(List.filled_by(50, i => Street {
    name: "street {i}",
    times: if i == 0 { flat_but(60, [(0, first_cell)]) } else { flat(60) },
  }))
}

// Runs a command, and calls `change` just before the command's file operation of this number. It
// also returns whether there was such an operation.
fn run_interrupted(command: Str, operation: Int, change: concurrent fn()) -> (CommandResult, Bool) {
  (outcome, changed) =
    sim.pause_at_file_operation(operation, 1m, () => run_command(command), _ => change())
  (outcome, changed is not none)
}

fn changed_error(file: Str) -> CommandResult {
  error(2, "\"{file}\": it has changed since it was read")
}

test "a table that's saved over during a pack gives no time that neither version has"
    with scenarios {
  operation = each(1..=20)
  with_tool(() => {
    write_file("t.csv", long_table(60))
    (outcome, _) =
      run_interrupted("pack t.csv -o t.pack", operation, () => write_file("t.csv", long_table(600)))
    if outcome.exit_code == 0 {
      stored = run_command("unpack t.pack").stdout
      expect stored.lines().count(line => line.ends_with(",60".repeat(95))) == 50
    } else {
      expect outcome == changed_error("t.csv") and read_file_bytes("t.pack") is none
    }
  })
}

// Each way for a command to read a CSV file.
table Input | file: Str    | command: Str {
  times     | "t.csv"      | "pack t.csv -o out.pack --limits limits.csv --profiles 0"
  limits    | "limits.csv" | "pack t.csv -o out.pack --limits limits.csv --profiles 0"
  compared  | "t.csv"      | "route t.pack --at 00:00 --compare t.csv first last"
}

// A version of the file, with these numbers in its first and last rows. Blank lines keep those rows
// in different chunks.
fn Input.text(self, first: Str, last: Str) -> Text {
  (header, other_cells) = match self {
    :limits => ("street,seconds\n", "")
    else => (timetable.header_line(), ",60".repeat(95))
  }

  "{header}first,{first}{other_cells}\n{"\n".repeat(5000)}last,{last}{other_cells}\n"
}

fn write_sound_inputs() {
  write_file("t.csv", Input.times.text("1", "2"))
  write_file("limits.csv", Input.limits.text("1", "2"))
  expect run_command("pack t.csv -o t.pack").exit_code == 0
}

type Edit = same_size | longer | shorter | longer_at_same_time | mended | spoiled | emptied

// What the file holds before and after.
fn Edit.versions(self, input: Input) -> (Text, Text) {
  match self {
    :same_size => (input.text("1", "2"), input.text("3", "4"))
    :longer | :longer_at_same_time => (input.text("1", "2"), input.text("300", "4"))
    :shorter => (input.text("100", "2"), input.text("3", "4"))
    :mended => (input.text("x", "2"), input.text("3", "4"))
    :spoiled => (input.text("1", "2"), input.text("3", "x"))
    :emptied => (input.text("1", "2"), "")
  }
}

fn Edit.save_over(self, input: Input) {
  main_host().run_function(() => {
    path: Path = "./{input.file}"
    was = io.open(path).stat() catch e { panic("{e}") }
    write_file(input.file, @versions(input).1)
    if self == :longer_at_same_time {
      file_details.set_times(path, was.modified, was.modified) catch e { panic("{e}") }
    }
  })
}

// All that a user gets from a command: what it prints, and the file that it saves.
data Effects { outcome: CommandResult, saved: List<u8>? }

fn take_effects(outcome: CommandResult) -> Effects {
  saved = read_file_bytes("out.pack")
  if saved is not none { remove_file("out.pack") }
  Effects { outcome, saved }
}

// Makes the change before each of the command's file operations in turn. It says which version the
// command went by each time, leaving out repeats.
fn versions_used(input: Input, edit_made: Edit, change: concurrent fn()) -> List<Text> {
  write_sound_inputs()
  (before, after) = edit_made.versions(input)
  [by_old, by_new] = [before, after].map(text => {
    write_file(input.file, text)
    take_effects(run_command(input.command))
  }) else panic("there are two")

  refused = Effects { outcome: changed_error(input.file), saved: none }

  var used = List<Text>(), operation = 1
  loop {
    write_file(input.file, before)
    (outcome, was_changed) = run_interrupted(input.command, operation, change)
    effects = take_effects(outcome)
    used.push(
      if effects == by_old {
        "old"
      } else if effects == by_new {
        "new"
      } else if effects == refused {
        "refused"
      } else {
        "neither: {outcome.stderr}"
      }
    )

    if not was_changed { break }
    operation += 1
  }

  used.dedup()
  used
}

test "whenever a file is saved over, a command goes by one whole version of it, or refuses"
    with scenarios {
  (input, edit_made) = (each(Input.all), each(Edit.all))
  with_tool(() => {
    expect versions_used(input, edit_made, () => edit_made.save_over(input))
      == ["new", "refused", "old"]
  })
}

test "a file that's replaced by a rename is never refused" with scenarios {
  input = each(Input.all)
  with_tool(() => {
    used = versions_used(input, :longer, () => main_host().run_function(() => {
      io.save("./{input.file}", Edit.longer.versions(input).1) catch e { panic("{e}") }
    }))

    expect used == ["new", "old"]
  })
}

test "route times each street from the file, and waits at a closure" with scenarios {
  with_packed_city(() => {
    stdout = """
      street      wait  enter     drive  leave
      Akarsu         -  09:59:00  1m40s  10:00:40
      Moda      29m20s  10:30:00  5m00s  10:35:00
      Bahariye       -  10:35:00  1m00s  10:36:00
      Total: 37m00s, arriving at 10:36:00.

      """
    expect run_command("route city.pack --at 09:59 Akarsu Moda Bahariye")
      == CommandResult { stdout }
    expect run_command("route city.pack --at 23:59:30 Akarsu Akarsu").stdout
      .ends_with("Total: 3m20s, arriving at 00:02:50+1d.\n")
  })
}

test "route refuses what it can't time" with scenarios {
  with_packed_city(() => {
    expect run_command("route city.pack --at 09:00 Moda moda")
      == error(1, "city.pack: no street is named moda")
    expect run_command("route city.pack --at 09:00 Moda Yasak")
      == error(1, "city.pack: Yasak is closed all day")
    expect run_command("route city.csv --at 09:00 Moda")
      == error(1, "city.csv: this isn't a packed file")
    write_file("cut.pack", (read_file_bytes("city.pack") else [])[..400])
    expect run_command("route cut.pack --at 09:00 Moda")
      == error(1, "cut.pack: this file is damaged")
    expect run_command("route x --at 09:00 Moda") == error(2, `"x": no such file or folder`)
    for arguments in ["--at 24:00 Moda", "--at 09:00", "Moda"] {
      expect run_command("route city.pack {arguments}").exit_code == 2
    }
  })
}

test "a comparison shows how far the file drifts from the original" with scenarios {
  with_packed_city(() => {
    stdout = """
      street  wait  enter     drive  leave     original  difference
      Akarsu     -  12:00:00  1m40s  12:01:40  12:01:42         -2s
      Moda       -  12:01:40  5m00s  12:06:40  12:06:42         -2s
      Total: 6m40s, arriving at 12:06:40.
      By the original table: 6m42s, arriving at 12:06:42 (difference -2s).

      """
    expect run_command("route city.pack --at 12:00 Akarsu Moda --compare city.csv")
      == CommandResult { stdout }
  })
}

test "a comparison tells a correction from an error of packing" with scenarios {
  with_packed_city(() => {
    totals = """
      Total: 16m00s, arriving at 17:46:00.
      By the original table: 1h23m20s, arriving at 18:53:20 (difference -1h07m20s).
      By the corrected table: 16m00s, arriving at 17:46:00 (difference 0s).

      """
    expect run_command("route city.pack --at 17:30 Bahariye --compare city.csv").stdout
      .ends_with(totals)
  })
}

test "a comparison with some other table says so" with scenarios {
  with_packed_city(() => {
    report = run_command("route city.pack --at 09:00 Akarsu --compare village.csv").stdout
    expect report.contains("(difference +1m31s).\nThe file wasn't packed from this table: Akarsu ")
    expect run_command("route city.pack --at 09:00 Moda --compare village.csv")
      == error(1, "village.csv: no street is named Moda")
    write_file("shut.csv", table_of([Street { name: "Moda", times: closed_all_day() }]))
    expect run_command("route city.pack --at 09:00 Moda --compare shut.csv")
      == error(1, "shut.csv: Moda is closed all day")
  })
}

test "a comparison holds every street to the tolerance that the file was packed at" with scenarios {
  (noon, is_noticed) = each((Seconds(108), false), (Seconds(109), true))
  with_tool(() => {
    first = Street { name: "a", times: flat(50) }
    write_file("old.csv", table_of([first, Street { name: "b", times: flat(100) }]))
    write_file("new.csv", table_of([
      Street { name: "b", times: flat_but(100, [(48, noon)]) },
      first,
    ]))
    expect run_command("pack old.csv -o old.pack -t 8").exit_code == 0
    outcome = run_command("route old.pack --at 09:00 a b a --compare new.csv")
    warning = "The file wasn't packed from this table: b differs by more than packing allows.\n"
    expect outcome.exit_code == 0
    expect outcome.stdout.ends_with("(difference 0s).\n{if is_noticed { warning } else { "" }}")
  })
}

test "streets that close at different hours still share one profile" with scenarios {
  with_tool(() => {
    write_file("t.csv", table_of(closing_streets()))
    stdout = """
      No times needed correcting.
      Packed 7 streets into 357 bytes.
        shared profiles:       1
        streets that share:    7
        exceptions:            0
        largest error:         0s

      """
    expect run_command("pack t.csv -o t.pack") == CommandResult { stdout }
  })
}

test "route warns if it gets in just before a closing, even past exceptions" with scenarios {
  with_closing_streets(each("", "--profiles 0"), () => {
    near = """
      street  wait  enter     drive  leave
      Moda       -  09:58:15  1m40s  09:59:55
      Çarşı      -  09:59:55  1m00s  10:00:55
      Total: 2m40s, arriving at 10:00:55.
      Too near to call: Çarşı closes at 10:00:00. The route may end from 10:00:45 to 18:01:05.

      """
    expect run_command("route t.pack --at 09:58:15 Moda Çarşı") == CommandResult { stdout: near }
    clear = """
      street  wait  enter     drive  leave
      Moda       -  09:58:14  1m40s  09:59:54
      Çarşı      -  09:59:54  1m00s  10:00:54
      Total: 2m40s, arriving at 10:00:54.

      """
    expect run_command("route t.pack --at 09:58:14 Moda Çarşı") == CommandResult { stdout: clear }
  })
}

test "route warns if it just misses a closing, and does so before comparing" with scenarios {
  with_closing_streets("", () => {
    near = """
      street      wait  enter     drive  leave     original  difference
      Moda           -  09:58:24  1m40s  10:00:04  10:00:04          0s
      Çarşı   7h59m56s  18:00:00  1m00s  18:01:00  18:01:00          0s
      Total: 8h02m36s, arriving at 18:01:00.
      Too near to call: Çarşı closes at 10:00:00. The route may end from 10:00:54 to 18:01:05.
      By the original table: 8h02m36s, arriving at 18:01:00 (difference 0s).

      """
    expect run_command("route t.pack --at 09:58:24 --compare t.csv Moda Çarşı")
      == CommandResult { stdout: near }
    clear = """
      street      wait  enter     drive  leave
      Moda           -  09:58:25  1m40s  10:00:05
      Çarşı   7h59m55s  18:00:00  1m00s  18:01:00
      Total: 8h02m35s, arriving at 18:01:00.

      """
    expect run_command("route t.pack --at 09:58:25 Moda Çarşı") == CommandResult { stdout: clear }
  })
}

test "route warns of a closing at midnight, and names only the first" with scenarios {
  with_closing_streets("", () => {
    stdout = """
      street  wait  enter        drive  leave
      Moda       -  23:58:12     1m40s  23:59:52
      Kısa       -  23:59:52        2s  23:59:54
      Gece       -  23:59:54       30s  00:00:24+1d
      Liman      -  00:00:24+1d    40s  00:01:04+1d
      Total: 2m52s, arriving at 00:01:04+1d.
      Too near to call: Gece closes at 00:00:00+1d. The route may end from 00:00:47+1d to 06:01:20+1d.

      """
    expect run_command("route t.pack --at 23:58:12 Moda Kısa Gece Liman")
      == CommandResult { stdout }
  })
}

test "errors from before a wait don't count toward a later closing" with scenarios {
  with_closing_streets("", () => {
    stdout = """
      street    wait  enter      drive  leave
      Moda         -  17:00:00   1m40s  17:01:40
      Moda         -  17:01:40   1m40s  17:03:20
      Çarşı   56m40s  18:00:00   1m00s  18:01:00
      Sahil        -  18:01:00  13m49s  18:14:49
      Pazar        -  18:14:49     45s  18:15:34
      Total: 1h15m34s, arriving at 18:15:34.

      """
    expect run_command("route t.pack --at 17:00:00 Moda Moda Çarşı Sahil Pazar")
      == CommandResult { stdout }
  })
}

test "the warning goes by the file's tolerance, and not by a reopening" with scenarios {
  (tolerance, at, ending) = each(
    (0, "09:58:19", "arriving at 10:00:59.\n"),
    (0, "09:58:20", "arriving at 18:01:00.\n"),
    (20, "09:58:00", "closes at 10:00:00. The route may end from 10:00:00 to 18:01:20.\n"),
    (20, "17:58:20", "arriving at 18:01:00.\n"),
  )
  with_closing_streets("-t {tolerance}", () => {
    expect run_command("route t.pack --at {at} Moda Çarşı").stdout.ends_with(ending)
  })
}

test "each street gets the margin that its slowest time and its limit give it" with scenarios {
  with_packed_district(() => {
    stdout = """
      street,profile,margin
      "Dar Sokak, 3",0,2
      Kapalı,0,2
      Kuşdili,own,100
      Köprü,0,0
      Sahil Yolu,0,66
      Tünel,0,0
      Çarşı,0,4
      Çevre Yolu,own,66

      """
    expect run_command("list t.pack") == CommandResult { stdout }
  })
}

test "the reckonings go by each street's margin" with scenarios {
  with_packed_district(() => {
    stdout = """
      street      wait  enter      drive  leave     original  difference
      Köprü          -  09:25:31  20m00s  09:45:31  09:45:31          0s
      Sahil Yolu     -  09:45:31   9m54s  09:55:25  09:54:31        +54s
      Kuşdili        -  09:55:25   1m49s  09:57:14  09:56:20        +54s
      Çarşı          -  09:57:14   1m00s  09:58:14  09:57:20        +54s
      Total: 32m43s, arriving at 09:58:14.
      Too near to call: Çarşı closes at 10:00:00. The route may end from 09:55:24 to 18:01:04.
      By the original table: 31m49s, arriving at 09:57:20 (difference +54s).
      By the corrected table: 31m49s, arriving at 09:57:20 (difference +54s).

      """
    expect run_command(
      `route t.pack --at 09:25:31 --compare t.csv Köprü "Sahil Yolu" Kuşdili Çarşı`
    ) == CommandResult { stdout }
  })
}

test "a time that's within the margin, but beyond the percent, shows another table" with scenarios {
  with_packed_district(() => {
    var streets = district()
    streets[5].times[12] = 99
    write_file("newer.csv", table_of(streets))
    stdout = """
      street      wait  enter      drive  leave     original  difference
      Köprü          -  09:25:30  20m00s  09:45:30  09:45:30          0s
      Sahil Yolu     -  09:45:30   9m54s  09:55:24  09:54:30        +54s
      Kuşdili        -  09:55:24   1m49s  09:57:13  09:56:19        +54s
      Çarşı          -  09:57:13   1m00s  09:58:13  09:57:19        +54s
      Total: 32m43s, arriving at 09:58:13.
      By the original table: 31m49s, arriving at 09:57:19 (difference +54s).
      By the corrected table: 31m49s, arriving at 09:57:19 (difference +54s).
      The file wasn't packed from this table: Kuşdili differs by more than packing allows.

      """
    expect run_command(
      `route t.pack --at 09:25:30 --compare newer.csv Köprü "Sahil Yolu" Kuşdili Çarşı`
    ) == CommandResult { stdout }
  })
}

test "a time that's within the percent, but beyond the margin, shows another table" with scenarios {
  with_packed_district(() => {
    var streets = district()
    streets[0].times[12] = 1201
    streets[3].times[12] = 491
    write_file("other.csv", table_of(streets))
    stdout = """
      street      wait  enter      drive  leave     original  difference
      Sahil Yolu     -  07:00:00   9m54s  07:09:54  07:09:00        +54s
      Çevre Yolu     -  07:09:54   9m00s  07:18:54  07:18:00        +54s
      Köprü          -  07:18:54  20m00s  07:38:54  07:38:00        +54s
      Total: 38m54s, arriving at 07:38:54.
      By the original table: 38m00s, arriving at 07:38:00 (difference +54s).
      The file wasn't packed from this table: Köprü differs by more than packing allows.

      """
    expect run_command(
      `route t.pack --at 07:00:00 --compare other.csv "Sahil Yolu" "Çevre Yolu" Köprü`
    ) == CommandResult { stdout }
  })
}

test "the order of the rows makes no difference, in the table or the limits" with scenarios {
  with_packed_district(() => {
    write_file("t.csv", table_of(district().reversed()))
    write_file(
      "limits.csv",
      "street,seconds\n" + district_limits.lines()[1..].reversed().join("\n"),
    )
    expect run_command("pack t.csv -o u.pack {district_options}").exit_code == 0
    expect read_file_bytes("u.pack") == read_file_bytes("t.pack")
  })
}

test "limits hold without a percent, and make a file of version 2" with scenarios {
  with_tool(() => {
    write_file("limits.csv", "street,seconds\nAkarsu,0\nModa,0\nYasak,9\n")
    expect run_command("pack city.csv -o a --limits limits.csv").stdout
      .ends_with("largest error:         0s\n")
    expect read_file_bytes("a")?.get(4) == 2
    expect run_command("list a").stdout.lines().map(line => "{line.cut_last(',').1 else ""}")
      == ["margin", "0", "5", "0", "5"]
  })
}

test "with limits that won't do, nothing is saved and there's no report" with scenarios {
  with_packed_district(() => {
    write_file("typo.csv", "street,seconds\nKöprü,0\nTunel,0\nKöprü,5\n")
    expect run_command("pack t.csv -o u.pack --percent 10 --limits typo.csv")
      == error(1, "typo.csv: line 3: the table has no such street")
    expect run_command("pack t.csv -o u.pack --limits t.csv")
      == error(1, "t.csv: line 1: expected the header street,seconds")
    expect run_command("pack t.csv -o u.pack --limits x") == error(2, `"x": no such file or folder`)
    expect run_command("pack t.csv -o ./limits.csv --limits limits.csv")
      == error(2, "--out would overwrite the limits")
    expect read_file_bytes("u.pack") is none and read_file("limits.csv") == district_limits
  })
}

test "an option that's given twice is named, before any file is read" with scenarios {
  // None of these files exists.
  (command, first, second, name) = each(
    ("pack x -o u.pack --percent 10", "--limits a.csv", "--limits b.csv", "--limits"),
    ("pack x -o u.pack", "--limits a.csv", "--limits=a.csv", "--limits"),
    ("pack x -o u.pack", "-t 5", "--tolerance 5", "--tolerance"),
    ("pack x -o u.pack", "--tolerance 5", "-t0", "--tolerance"),
    ("pack x -o u.pack", "--percent 0", "--percent 0", "--percent"),
    ("pack x -o u.pack", "--profiles 1", "--profiles 2", "--profiles"),
    ("pack x", "-o u.pack", "--out v.pack", "--out"),
    ("route x Moda", "--at 08:00", "--at 08:00", "--at"),
    ("route x Moda --at 08:00", "--compare a.csv", "--compare b.csv", "--compare"),
    ("route x Moda --at 08:00", "--slower 20", "--slower 0", "--slower"),
  )
  with_tool(() => {
    expect run_command("{command} {first} {second}")
      == error(2, "{name} was given twice (see --help)")
  })
}

test "a slowed route says so, and goes by the raised times" with scenarios {
  with_rainy_streets(() => {
    stdout = """
      Slowed by 20%.
      street          wait  enter     drive  leave
      Bağdat Caddesi     -  09:50:01  8m01s  09:58:02
      Geçit              -  09:58:02     0s  09:58:02
      Moda Caddesi       -  09:58:02  2m02s  10:00:04
      Total: 10m03s, arriving at 10:00:04.

      """
    expect run_command(
      `route t.pack --at 09:50:01 --slower 20 "Bağdat Caddesi" Geçit "Moda Caddesi"`
    ) == CommandResult { stdout }
  })
}

test "a route that's slowed by 0 is a dry one, and can be compared" with scenarios {
  with_rainy_streets(() => {
    stdout = """
      street        wait  enter     drive  leave     original  difference
      Moda Caddesi     -  09:58:15  1m41s  09:59:56  09:59:56          0s
      Çarşı            -  09:59:56  1m00s  10:00:56  10:00:56          0s
      Total: 2m41s, arriving at 10:00:56.
      Too near to call: Çarşı closes at 10:00:00. The route may end from 10:00:40 to 18:01:06.
      By the original table: 2m41s, arriving at 10:00:56 (difference 0s).

      """
    expect run_command(`route t.pack --at 09:58:15 --slower 0 --compare t.csv "Moda Caddesi" Çarşı`)
      == CommandResult { stdout }
  })
}

test "a slower courier runs into a closure, and waits only until it's over" with scenarios {
  with_rainy_streets(() => {
    stdout = """
      Slowed by 20%.
      street            wait  enter     drive  leave
      Moda Caddesi         -  09:58:15  2m02s  10:00:17
      Çarşı         7h59m43s  18:00:00  1m12s  18:01:12
      Total: 8h02m57s, arriving at 18:01:12.

      """
    expect run_command(`route t.pack --at 09:58:15 --slower 20 "Moda Caddesi" Çarşı`)
      == CommandResult { stdout }
  })
}

test "the warning goes by the slowed times and margins" with scenarios {
  with_rainy_streets(() => {
    stdout = """
      Slowed by 20%.
      street        wait  enter     drive  leave
      Moda Caddesi     -  09:57:43  2m02s  09:59:45
      Geçit            -  09:59:45     0s  09:59:45
      Çarşı            -  09:59:45  1m12s  10:00:57
      Total: 3m14s, arriving at 10:00:57.
      Too near to call: Çarşı closes at 10:00:00. The route may end from 10:00:37 to 18:01:20.

      """
    expect run_command(`route t.pack --at 09:57:43 --slower 20 "Moda Caddesi" Geçit Çarşı`)
      == CommandResult { stdout }
  })
}

test "a slowed time is held to 65535" with scenarios {
  with_rainy_streets(() => {
    stdout = """
      Slowed by 100%.
      street        wait  enter         drive  leave
      Moda Caddesi     -  08:00:00      3m22s  08:03:22
      Vapur            -  08:03:22  18h12m15s  02:15:37+1d
      Total: 18h15m37s, arriving at 02:15:37+1d.

      """
    expect run_command(`route t.pack --at 08:00:00 --slower 100 "Moda Caddesi" Vapur`)
      == CommandResult { stdout }
  })
}

test "--slower is a whole number from 0 to 100" with scenarios {
  with_rainy_streets(() => {
    for percent in ["101", "-1", "256", "1.5", "20%", "wet", `""`] {
      outcome = run_command(`route t.pack --at 08:00 --slower ` + percent + ` "Moda Caddesi"`)
      expect outcome.exit_code == 2 and outcome.stdout == "" and outcome.stderr.contains("--slower")
    }
  })
}

test "a slowed route can't be compared, whatever the files hold" with scenarios {
  with_rainy_streets(() => {
    for options in ["t.pack --slower 20 --compare t.csv", "t.csv --compare x --slower 1"] {
      expect run_command("route {options} --at 08:00 \"Moda Caddesi\"")
        == error(2, "--slower can't be used with --compare (see --help)")
    }
  })
}

test "a slowed route that's refused prints nothing" with scenarios {
  with_packed_city(() => {
    expect run_command("route city.pack --at 09:00 --slower 20 Moda moda")
      == error(1, "city.pack: no street is named moda")
    expect run_command("route city.pack --at 09:00 --slower 20 Moda Yasak")
      == error(1, "city.pack: Yasak is closed all day")
  })
}

test "in version 1, the tolerance is slowed as each street's margin" with scenarios {
  (tolerance, warning) = each(
    (
      5,
      "Too near to call: Çarşı closes at 10:00:00. The route may end from 10:00:54 to 18:01:18.\n",
    ),
    (4, ""),
  )
  with_closing_streets("-t {tolerance}", () => {
    trip = """
      Slowed by 20%.
      street  wait  enter     drive  leave
      Moda       -  09:57:54  2m00s  09:59:54
      Çarşı      -  09:59:54  1m12s  10:01:06
      Total: 3m12s, arriving at 10:01:06.

      """
    expect run_command("route t.pack --at 09:57:54 --slower 20 Moda Çarşı")
      == CommandResult { stdout: trip + warning }
  })
}

test "as a jam clears in the rain, setting off later still doesn't end earlier" with scenarios {
  // Raised and left uncut, Bahariye would take 2232s at 17:15, 1152s at 17:30 and 72s at 17:45.
  (at, total) =
    each(("17:15", "31m12s"), ("17:20", "26m12s"), ("17:30", "16m12s"), ("17:45", "1m12s"))
  with_packed_city(() => {
    expect run_command("route city.pack --at {at} --slower 20 Bahariye").stdout
      .ends_with("Total: {total}, arriving at 17:46:12.\n")
  })
}

test "a slowed route may name a street twice, and doesn't mention a cut" with scenarios {
  with_tool(() => {
    write_file("t.csv", table_of([
      Street { name: "Köprü", times: flat_but(100, [(32, 1000)]) },
      Street { name: "Moda", times: flat(60) },
    ]))
    summary = """
      No times needed correcting.
      Packed 2 streets into 317 bytes.
        shared profiles:       0
        streets that share:    0
        exceptions:            2
        largest error:         0s

      """
    expect run_command("pack t.csv -o t.pack --profiles 0") == CommandResult { stdout: summary }
    stdout = """
      Slowed by 20%.
      street  wait  enter      drive  leave
      Köprü      -  08:00:00  17m00s  08:17:00
      Moda       -  08:17:00   1m12s  08:18:12
      Moda       -  08:18:12   1m12s  08:19:24
      Total: 19m24s, arriving at 08:19:24.

      """
    expect run_command("route t.pack --at 08:00 --slower 20 Köprü Moda Moda")
      == CommandResult { stdout }
  })
}

test "unpack prints the stored times, in the order of the names" with scenarios {
  with_packed_city(() => {
    // At noon, the shared profile lies between Akarsu's shape and Moda's.
    stdout = table_of([
      Street { name: "Akarsu", times: flat_but(100, [(32, 200)]) },
      Street { name: "Bahariye", times: flat_but(60, [(69, 1860), (70, 960)]) },
      Street { name: "Moda", times: flat_but(300, [(32, 600), (40, none), (41, none), (48, 301)]) },
      Street { name: "Yasak", times: closed_all_day() },
    ])
    expect run_command("unpack city.pack") == CommandResult { stdout }
    expect run_command("unpack city.csv") == error(1, "city.csv: this isn't a packed file")
  })
}

test "unpack and list print nothing from a file whose last street is damaged" with scenarios {
  with_packed_city(() => {
    var bytes = read_file_bytes("city.pack") else []
    bytes[bytes.find_bytes("Yasak") else 0] = 0xff
    bytes.truncate(bytes.size - 4)
    bytes.put_le32(crc.crc32(0, bytes))
    write_file("forged.pack", bytes)
    expect run_command("{each("unpack", "list")} forged.pack")
      == error(1, "forged.pack: this file is damaged")
  })
}

test "list shows each street's profile, with the tolerance as its margin" with scenarios {
  with_tool(() => {
    write_file("t.csv", table_of([
      Street { name: "Köprü", times: flat(1200) },
      Street { name: "Tünel", times: flat(900) },
      Street { name: "Sahil Yolu", times: flat_but(540, [(32, 660)]) },
    ]))
    summary = """
      No times needed correcting.
      Packed 3 streets into 406 bytes.
        shared profiles:       1
        streets that share:    2
        exceptions:            1
        largest error:         0s

      """
    expect run_command("pack t.csv -o t.pack -t 7 --percent 0") == CommandResult { stdout: summary }
    stdout = "street,profile,margin\nKöprü,0,7\nSahil Yolu,own,7\nTünel,0,7\n"
    expect run_command("list t.pack") == CommandResult { stdout }
    expect run_command("list t.csv") == error(1, "t.csv: this isn't a packed file")
    expect run_command("list x") == error(2, `"x": no such file or folder`)
  })
}

test "list refuses a file whose times are out of order, though it prints none" with scenarios {
  with_tool(() => {
    write_file("jam.csv", table_of([Street { name: "a", times: flat_but(200, [(0, 1024)]) }]))
    expect run_command("pack jam.csv -o jam.pack").exit_code == 0
    var bytes = read_file_bytes("jam.pack") else []

    // The own profile has 96 numbers of 11 bits. This adds 255 seconds to the first.
    bytes[(bytes.find_bytes([96, 0, 0, 0, 11]) else panic("the column is there")) + 5] = 255
    bytes.truncate(bytes.size - 4)
    bytes.put_le32(crc.crc32(0, bytes))
    write_file("forged.pack", bytes)
    expect run_command("list forged.pack") == error(1, "forged.pack: this file is damaged")
  })
}

test "no row is skipped for its name, and the last one needs no line ending" with scenarios {
  with_tool(() => {
    // These are in byte order, as unpack prints them.
    names: List<Text> = [" a", `"b", c`, "#1", "-1", "//", ";", "=1", "closed", "street", "Çarşı"]
    text = table_of(names.map(name => Street { name, times: flat(9) }))
    write_file("odd.csv", text.trim_suffix("\n"))
    expect run_command("pack odd.csv -o odd.pack").exit_code == 0
    expect run_command("unpack odd.pack") == CommandResult { stdout: text }
  })
}

// Three streets, of which the one at this position has a name of this many letters.
fn table_with_long_name(position: Int, letters: Size) -> Text {
  var names: List<Text> = ["A", "B"]
  names.insert(position, "x".repeat(letters))
  table_of(names.map(name => Street { name, times: flat(60) }))
}

test "a street with a name of 5,000 letters is packed" with scenarios {
  with_tool(() => {
    write_file("long.csv", table_with_long_name(1, 5000))
    stdout = """
      No times needed correcting.
      Packed 3 streets into 5,266 bytes.
        shared profiles:       1
        streets that share:    3
        exceptions:            0
        largest error:         0s

      """
    expect run_command("pack long.csv -o long.pack") == CommandResult { stdout }
  })
}

test "no row is skipped for its length or its place" with scenarios {
  // The file is read in chunks of 4 to 64 KB, and a CSV row's usual limit is 1 MB.
  (position, letters) = (each(0..3), each(1, 5000, 70_000, 1_100_000))
  with_tool(() => {
    write_file("long.csv", table_with_long_name(position, letters))
    expect run_command("pack long.csv -o long.pack").exit_code == 0
    expect run_command("unpack long.pack")
      == CommandResult { stdout: table_with_long_name(2, letters) }
  })
}

test "a street can have a limit, however long its name" with scenarios {
  with_tool(() => {
    name = "x".repeat(1_100_000)
    write_file("long.csv", table_with_long_name(1, name.size))
    write_file("limits.csv", "street,seconds\n{name},1\nA,2")
    expect run_command("pack long.csv -o long.pack --limits limits.csv").exit_code == 0
    expect run_command("list long.pack")
      == CommandResult { stdout: "street,profile,margin\nA,0,2\nB,0,5\n{name},0,1\n" }
  })
}

test "a line that isn't a new street is refused, and never passed over" with scenarios {
  row = Street { name: "a", times: flat(9) }.line()
  one_cell = "expected a name and 96 times, but found 1 cell"
  (line, problem) = each(
    (row, "this street is already on line 2"),
    (timetable.header_line(), "00:00 must be closed, or whole seconds from 0 to 65535"),
    (",".repeat(96) + "\n", "the street's name is empty or has a control character"),
    (" \n", one_cell),
    ("# a comment\n", one_cell),
    ("x".repeat(5000), one_cell),
  )
  with_tool(() => {
    // The blank line holds no street, but it's counted.
    write_file("bad.csv", timetable.header_line() + row + "\n" + line)
    expect run_command("pack bad.csv -o bad.pack") == error(1, "bad.csv: line 4: {problem}")
  })
}

test "a line that isn't valid CSV is refused, wherever it is in the table or the limits"
    with scenarios {
  (name, kind) = each(
    (concat([`Ali "Bey" Sokak`]), csv.ErrorKind.bare_quote),
    (concat([`"Ali" Bey`]), csv.ErrorKind.text_after_quote),
    (concat([`"Ali Bey`]), csv.ErrorKind.unclosed_quote),
    (concat(["Ali\rBey"]), csv.ErrorKind.bare_cr),
    (concat(["Ali ", [0xfe]]), csv.ErrorKind.invalid_utf8),
  )
  (input, position) = (each(Input.all), each(1..=3))
  with_tool(() => {
    write_sound_inputs()
    var lines =
      input.text("1", "2").lines().filter(line => not line.is_empty()).map(line => concat([line]))
    lines.insert(position, concat([
      name,
      lines[1].strip_prefix("first") else panic("it's that row"),
    ]))
    write_file(input.file, lines.join("\n"))
    expect run_command(input.command)
      == error(1, "{input.file}: line {position + 1}: {kind.message()}")
    expect read_file_bytes("out.pack") is none
  })
}

test "a table with no streets packs and unpacks" with scenarios {
  with_tool(() => {
    write_file("empty.csv", table_of([]))
    expect run_command("pack empty.csv -o empty.pack").stdout.contains("Packed 0 streets")
    expect run_command("unpack empty.pack") == CommandResult { stdout: table_of([]) }
    expect run_command("list empty.pack") == CommandResult { stdout: "street,profile,margin\n" }
  })
}
