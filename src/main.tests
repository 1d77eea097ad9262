// These tests run the real main on a simulated machine.
import crc
import file_details
import sim
import server/scenarios {
  CommandResult, check_all_or_nothing, check_concurrent, read_file, read_file_bytes, main_host,
  remove_file, run_command, start_command, write_file,
}
import ./command/tables {
  city, closing_streets, district, district_limits, district_options, rainy_limits, rainy_options,
  rainy_streets, table_of,
}
import ./samples { closed_all_day, flat, flat_but }

// Runs a test's commands on a machine that starts with two tables.
pub fn with_tool(scene: fn()) {
  village = table_of([Street { name: "Akarsu", times: flat(9) }])
  scenarios.run(
    main,
    autostart: false,
    files: [("city.csv", city()), ("village.csv", village)],
    scene,
  )
}

pub fn error(exit_code: u8, message: Str) -> CommandResult {
  CommandResult { exit_code, stderr: "streetpack: {message}\n" }
}

// The same machine, once city.csv has been packed as city.pack.
pub fn with_packed_city(scene: fn()) {
  with_tool(() => {
    expect run_command("pack city.csv -o city.pack").exit_code == 0
    scene()
  })
}

// The same machine, once a table of streets that close has been packed as t.pack.
pub fn with_closing_streets(options: Str, scene: fn()) {
  with_tool(() => {
    write_file("t.csv", table_of(closing_streets()))
    expect run_command("pack t.csv -o t.pack {options}").exit_code == 0
    scene()
  })
}

// The same machine, once the district has been packed as t.pack.
pub fn with_packed_district(scene: fn()) {
  with_tool(() => {
    write_file("t.csv", table_of(district()))
    write_file("limits.csv", district_limits)
    expect run_command("pack t.csv -o t.pack {district_options}").exit_code == 0
    scene()
  })
}

// The same machine, once some streets to slow have been packed as t.pack, in version 2.
pub fn with_rainy_streets(scene: fn()) {
  with_tool(() => {
    write_file("t.csv", table_of(rainy_streets()))
    write_file("limits.csv", rainy_limits)
    expect run_command("pack t.csv -o t.pack {rainy_options}").exit_code == 0
    scene()
  })
}

// Each way for a command to read a CSV file.
pub table Input | file: Str    | command: Str {
  times         | "t.csv"      | "pack t.csv -o out.pack --limits limits.csv --profiles 0"
  limits        | "limits.csv" | "pack t.csv -o out.pack --limits limits.csv --profiles 0"
  compared      | "t.csv"      | "route t.pack --at 00:00 --compare t.csv first last"
}

// A version of the file, with these numbers in its first and last rows. Blank lines keep those rows
// in different chunks.
pub fn Input.text(self, first: Str, last: Str) -> Text {
  (header, other_cells) = match self {
    :limits => ("street,seconds\n", "")
    else => (timetable.header_line(), ",60".repeat(95))
  }

  "{header}first,{first}{other_cells}\n{"\n".repeat(5000)}last,{last}{other_cells}\n"
}

pub fn write_sound_inputs() {
  write_file("t.csv", Input.times.text("1", "2"))
  write_file("limits.csv", Input.limits.text("1", "2"))
  expect run_command("pack t.csv -o t.pack").exit_code == 0
}

test "pack reports its corrections, and then what it packed" with scenarios {
  with_tool(() => {
    stdout = """
      corrected Bahariye at 17:15: 2000s -> 1860s
      corrected Bahariye at 17:30: 5000s -> 960s
      Corrected 2 times on 1 street, where entering later meant leaving earlier.
      Packed 4 streets into 443 bytes.
        shared profiles:       1
        streets that share:    3
        exceptions:            1
        largest error:         2s

      """
    expect run_command("pack city.csv -o city.pack") == CommandResult { stdout }
    expect read_file_bytes("city.pack")?.size == 443
    expect run_command("pack village.csv -o v").stdout.starts_with("No times needed correcting.\n")
  })
}

test "the summary gives the largest error that a percent let through" with scenarios {
  with_tool(() => {
    write_file("t.csv", table_of(district()))
    write_file("limits.csv", district_limits)
    stdout = """
      corrected Kuşdili at 21:30: 2400s -> 1009s
      Corrected 1 time on 1 street, where entering later meant leaving earlier.
      Packed 8 streets into 622 bytes.
        shared profiles:       1
        streets that share:    6
        exceptions:            2
        largest error:         66s

      """
    expect run_command("pack t.csv -o t.pack {district_options}") == CommandResult { stdout }
  })
}

test "with no profiles, the summary counts every street as an exception" with scenarios {
  with_tool(() => {
    write_file("t.csv", table_of(rainy_streets()))
    write_file("limits.csv", rainy_limits)
    stdout = """
      No times needed correcting.
      Packed 5 streets into 1,102 bytes.
        shared profiles:       0
        streets that share:    0
        exceptions:            5
        largest error:         0s

      """
    expect run_command("pack t.csv -o t.pack {rainy_options}") == CommandResult { stdout }
  })
}

test "pack follows its options" with scenarios {
  with_tool(() => {
    expect run_command("pack city.csv -o a -t 0").stdout.contains("largest error:         0s")
    expect run_command("pack city.csv -o a --profiles 0").stdout
      .contains("exceptions:            4")
    expect run_command("pack city.csv -o a -t {each("-1", "65536", "1.5")}").exit_code == 2
  })
}

test "a percent is a whole number from 0 to 100" with scenarios {
  with_tool(() => {
    for percent in ["-1", "101", "256", "1.5", "10%", "ten"] {
      outcome = run_command("pack city.csv -o a --percent {percent}")
      expect outcome.exit_code == 2 and outcome.stdout == "" and read_file_bytes("a") is none
    }

    expect run_command("pack city.csv -o a --percent 100").exit_code == 0
    expect run_command("list a").stdout.lines().map(line => "{line.cut_last(',').1 else ""}")
      == ["margin", "200", "1860", "600", "5"]
  })
}

test "the message for a percent that's out of range gives the right range" with scenarios {
  (command, option) = each(("pack x -o a", "--percent"), ("route x --at 08:00 Moda", "--slower"))
  with_tool(() => {
    expect run_command("{command} {option} {each("-1", "101", "300")}")
      == error(2, "{option} must be 0 to 100 (see --help)")
  })
}

// The options that take a number from 0 up to some limit.
table Bounded | command: Str                      | option: Str   | highest: Int {
  tolerance   | "pack village.csv -o a"           | "--tolerance" | 65535
  percent     | "pack village.csv -o a"           | "--percent"   | 100
  slower      | "route city.pack --at 08:00 Moda" | "--slower"    | 100
}

test "a number is accepted, or else is told the range that would be" (bounded: Bounded, drawn: Int)
    with scenarios {
  with_packed_city(() => {
    for number in [drawn, 0, bounded.highest, bounded.highest + 1] {
      outcome = run_command("{bounded.command} {bounded.option} {number}")
      if 0 <= number <= bounded.highest {
        expect outcome.exit_code == 0
      } else {
        expect outcome.exit_code == 2 and outcome.stdout == ""
        expect outcome.stderr.starts_with("streetpack: {bounded.option} must be ")
        expect outcome.stderr.ends_with(" 0 to {bounded.highest} (see --help)\n")
      }
    }
  })
}

test "with no percent, pack writes the bytes that it did before there was a version 2"
    with scenarios {
  with_tool(() => {
    expect run_command("pack city.csv -o a {each("", "--percent 0")}").exit_code == 0
    bytes = read_file_bytes("a") else []
    expect bytes.size == 443 and crc.crc32(0, bytes[..439]) == 0xe829a064
  })
}

// Flat streets, and some with a bump of each size. Which of those can share depends on the
// tolerance.
fn bumpy_streets() -> List<Street> {
  List.filled_by(60, i => {
    times = if i < 30 { flat(100) } else { flat_but(100, [(i, Seconds(71 + i))]) }
    Street { name: "street {i}", times }
  })
}

test "pack uses all of the tolerance and no more, which is 5 seconds by default" with scenarios {
  (option, tolerance) = each(("", 5), ("-t 0", 0), ("-t 4", 4), ("--tolerance 9", 9))
  with_tool(() => {
    write_file("bumpy.csv", table_of(bumpy_streets()))
    expect run_command("pack bumpy.csv -o a {option}").stdout
      .ends_with("largest error:         {tolerance}s\n")
    bytes = read_file_bytes("a") else []
    file = packfile.open(bytes)
    var worst = 0
    for street in bumpy_streets() {
      for q, time in file.find(street.name)?.times else panic("the street is lost") {
        worst = max(worst, (Int(time else 0) - Int(street.times[q] else 0)).abs())
      }
    }

    expect worst == tolerance and file.leeway.tolerance == tolerance
  })
}

test "pack leaves every file alone when it can't go ahead" with scenarios {
  with_tool(() => {
    write_file("old", "kept")
    write_file("bad.csv", city() + "Moda,1\n")
    expect run_command("pack bad.csv -o old")
      == error(1, "bad.csv: line 6: expected a name and 96 times, but found 2 cells")
    expect run_command("pack x -o old") == error(2, `"x": no such file or folder`)
    expect run_command("pack city.csv -o ./city.csv") == error(2, "--out would overwrite the table")
    expect run_command("pack city.csv -o no/folder").exit_code == 3
    expect read_file("old") == "kept" and read_file("city.csv") == city()
  })
}

test "an --out that would be written directly is refused, and nothing is reported" with scenarios {
  with_tool(() => {
    write_file("/sys/setting", "kept")
    main_host().run_function(() => {
      file_details.make_symlink("/sys/setting", "link") catch e { panic("{e}") }
    })

    for out in ["/dev/stderr", "/dev/fd/3", "//dev/fd/3", "/sys/setting", "link"] {
      expect run_command("pack city.csv -o {out}")
        == error(2, "--out can't be in /dev or /sys, except /dev/null or under /dev/shm")
    }

    expect read_file("/sys/setting") == "kept"
  })
}

test "an --out that just can't be saved is still a failed write" with scenarios {
  with_tool(() => {
    main_host().run_function(() => {
      file_details.make_symlink("no/folder", "link") catch e { panic("{e}") }
    })

    expect run_command("pack city.csv -o {each("village.csv/a", "link")}").exit_code == 3
  })
}

test "if the corrections can't be printed, nothing is saved" with scenarios {
  with_tool(() => {
    process = start_command("pack city.csv -o city.pack")
    process.close_output()
    expect process.wait_for_exit(1m) == 3
    expect read_file_bytes("city.pack") is none
  })
}

test "whatever fails, the packed file is the old one or the new one" with scenarios {
  with_tool(() => {
    expect run_command("pack village.csv -o city.pack").exit_code == 0
    check_all_or_nothing("pack city.csv -o city.pack")
  })
}

table Concurrent | arguments: Str {
  pack_city      | "pack city.csv -o both.pack"
  pack_village   | "pack village.csv -o both.pack"
  unpack         | "unpack both.pack"
}

test "two commands at once act as if one ran after the other" (
  first: Concurrent,
  second: Concurrent,
) with scenarios {
  with_tool(() => check_concurrent(first.arguments, second.arguments))
}

test "streets that close at different hours still share one profile" with scenarios {
  with_tool(() => {
    write_file("t.csv", table_of(closing_streets()))
    stdout = """
      No times needed correcting.
      Packed 7 streets into 357 bytes.
        shared profiles:       1
        streets that share:    7
        exceptions:            0
        largest error:         0s

      """
    expect run_command("pack t.csv -o t.pack") == CommandResult { stdout }
  })
}

test "each street gets the margin that its slowest time and its limit give it" with scenarios {
  with_packed_district(() => {
    stdout = """
      street,profile,margin
      "Dar Sokak, 3",0,2
      Kapalı,0,2
      Kuşdili,own,100
      Köprü,0,0
      Sahil Yolu,0,66
      Tünel,0,0
      Çarşı,0,4
      Çevre Yolu,own,66

      """
    expect run_command("list t.pack") == CommandResult { stdout }
  })
}

test "the order of the rows makes no difference, in the table or the limits" with scenarios {
  with_packed_district(() => {
    write_file("t.csv", table_of(district().reversed()))
    write_file(
      "limits.csv",
      "street,seconds\n" + district_limits.lines()[1..].reversed().join("\n"),
    )
    expect run_command("pack t.csv -o u.pack {district_options}").exit_code == 0
    expect read_file_bytes("u.pack") == read_file_bytes("t.pack")
  })
}

test "limits hold without a percent, and make a file of version 2" with scenarios {
  with_tool(() => {
    write_file("limits.csv", "street,seconds\nAkarsu,0\nModa,0\nYasak,9\n")
    expect run_command("pack city.csv -o a --limits limits.csv").stdout
      .ends_with("largest error:         0s\n")
    expect read_file_bytes("a")?.get(4) == 2
    expect run_command("list a").stdout.lines().map(line => "{line.cut_last(',').1 else ""}")
      == ["margin", "0", "5", "0", "5"]
  })
}

test "an option that's given twice is named, before any file is read" with scenarios {
  // None of these files exists.
  (command, first, second, name) = each(
    ("pack x -o u.pack --percent 10", "--limits a.csv", "--limits b.csv", "--limits"),
    ("pack x -o u.pack", "--limits a.csv", "--limits=a.csv", "--limits"),
    ("pack x -o u.pack", "-t 5", "--tolerance 5", "--tolerance"),
    ("pack x -o u.pack", "--tolerance 5", "-t0", "--tolerance"),
    ("pack x -o u.pack", "--percent 0", "--percent 0", "--percent"),
    ("pack x -o u.pack", "--profiles 1", "--profiles 2", "--profiles"),
    ("pack x", "-o u.pack", "--out v.pack", "--out"),
    ("route x Moda", "--at 08:00", "--at 08:00", "--at"),
    ("route x Moda --at 08:00", "--compare a.csv", "--compare b.csv", "--compare"),
    ("route x Moda --at 08:00", "--slower 20", "--slower 0", "--slower"),
  )
  with_tool(() => {
    expect run_command("{command} {first} {second}")
      == error(2, "{name} was given twice (see --help)")
  })
}

test "--slower is a whole number from 0 to 100" with scenarios {
  with_rainy_streets(() => {
    for percent in ["101", "-1", "256", "1.5", "20%", "wet", `""`] {
      outcome = run_command(`route t.pack --at 08:00 --slower ` + percent + ` "Moda Caddesi"`)
      expect outcome.exit_code == 2 and outcome.stdout == "" and outcome.stderr.contains("--slower")
    }
  })
}

test "unpack prints the stored times, in the order of the names" with scenarios {
  with_packed_city(() => {
    // At noon, the shared profile lies between Akarsu's shape and Moda's.
    stdout = table_of([
      Street { name: "Akarsu", times: flat_but(100, [(32, 200)]) },
      Street { name: "Bahariye", times: flat_but(60, [(69, 1860), (70, 960)]) },
      Street { name: "Moda", times: flat_but(300, [(32, 600), (40, none), (41, none), (48, 301)]) },
      Street { name: "Yasak", times: closed_all_day() },
    ])
    expect run_command("unpack city.pack") == CommandResult { stdout }
    expect run_command("unpack city.csv") == error(1, "city.csv: this isn't a packed file")
  })
}

test "unpack and list print nothing from a file whose last street is damaged" with scenarios {
  with_packed_city(() => {
    var bytes = read_file_bytes("city.pack") else []
    bytes[bytes.find_bytes("Yasak") else 0] = 0xff
    bytes.truncate(bytes.size - 4)
    bytes.put_le32(crc.crc32(0, bytes))
    write_file("forged.pack", bytes)
    expect run_command("{each("unpack", "list")} forged.pack")
      == error(1, "forged.pack: this file is damaged")
  })
}

test "list shows each street's profile, with the tolerance as its margin" with scenarios {
  with_tool(() => {
    write_file("t.csv", table_of([
      Street { name: "Köprü", times: flat(1200) },
      Street { name: "Tünel", times: flat(900) },
      Street { name: "Sahil Yolu", times: flat_but(540, [(32, 660)]) },
    ]))
    summary = """
      No times needed correcting.
      Packed 3 streets into 406 bytes.
        shared profiles:       1
        streets that share:    2
        exceptions:            1
        largest error:         0s

      """
    expect run_command("pack t.csv -o t.pack -t 7 --percent 0") == CommandResult { stdout: summary }
    stdout = "street,profile,margin\nKöprü,0,7\nSahil Yolu,own,7\nTünel,0,7\n"
    expect run_command("list t.pack") == CommandResult { stdout }
    expect run_command("list t.csv") == error(1, "t.csv: this isn't a packed file")
    expect run_command("list x") == error(2, `"x": no such file or folder`)
  })
}

test "list refuses a file whose times are out of order, though it prints none" with scenarios {
  with_tool(() => {
    write_file("jam.csv", table_of([Street { name: "a", times: flat_but(200, [(0, 1024)]) }]))
    expect run_command("pack jam.csv -o jam.pack").exit_code == 0
    var bytes = read_file_bytes("jam.pack") else []

    // The own profile has 96 numbers of 11 bits. This adds 255 seconds to the first.
    bytes[(bytes.find_bytes([96, 0, 0, 0, 11]) else panic("the column is there")) + 5] = 255
    bytes.truncate(bytes.size - 4)
    bytes.put_le32(crc.crc32(0, bytes))
    write_file("forged.pack", bytes)
    expect run_command("list forged.pack") == error(1, "forged.pack: this file is damaged")
  })
}

test "a table with no streets packs and unpacks" with scenarios {
  with_tool(() => {
    write_file("empty.csv", table_of([]))
    expect run_command("pack empty.csv -o empty.pack").stdout.contains("Packed 0 streets")
    expect run_command("unpack empty.pack") == CommandResult { stdout: table_of([]) }
    expect run_command("list empty.pack") == CommandResult { stdout: "street,profile,margin\n" }
  })
}
