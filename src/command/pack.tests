import crc
import server/scenarios {
  CommandResult, check_all_or_nothing, check_concurrent, read_file, read_file_bytes, run_command,
  start_command, write_file,
}
import ../samples { flat, flat_but }
import ./tables {
  city, closing_streets, district, district_limits, district_options, night_spreadsheet,
  rainy_limits, rainy_options, rainy_streets, table_of,
}

// Flat streets, and some with a bump of each size. Which of those can share depends on the
// tolerance.
fn bumpy_streets() -> List<Street> {
  List.filled_by(60, i => {
    times = if i < 30 { flat(100) } else { flat_but(100, [(i, Seconds(71 + i))]) }
    Street { name: "street {i}", times }
  })
}

table Concurrent | arguments: Str {
  pack_city      | "pack city.csv -o both.pack"
  pack_village   | "pack village.csv -o both.pack"
  unpack         | "unpack both.pack"
}

// What it reports.

test "pack reports its corrections, and then what it packed" with scenarios {
  with_tool(() => {
    stdout = """
      corrected Bahariye at 17:15: 2000s -> 1860s
      corrected Bahariye at 17:30: 5000s -> 960s
      Corrected 2 times on 1 street, where entering later meant leaving earlier.
      Packed 4 streets into 443 bytes.
        shared profiles:       1
        streets that share:    3
        exceptions:            1
        largest error:         2s

      """
    expect run_command("pack city.csv -o city.pack") == CommandResult { stdout }
    expect read_file_bytes("city.pack")?.size == 443
    expect run_command("pack village.csv -o v").stdout.starts_with("No times needed correcting.\n")
  })
}

test "corrections across midnight and before a closure are reported in the table's order"
    with scenarios {
  with_tool(() => {
    write_file("t.csv", night_spreadsheet())
    stdout = """
      corrected Şair Nedim at 00:00: 9000s -> 1000s
      corrected Şair Nedim at 23:30: 9000s -> 2800s
      corrected Şair Nedim at 23:45: 9000s -> 1900s
      corrected Ali "Bey", 2 at 02:30: 5000s -> 2850s
      Corrected 4 times on 2 streets, where entering later meant leaving earlier.
      Packed 4 streets into 712 bytes.
        shared profiles:       0
        streets that share:    0
        exceptions:            4
        largest error:         0s

      """
    expect run_command("pack t.csv -o t.pack --profiles 0") == CommandResult { stdout }
  })
}

test "the summary gives the largest error that a percent let through" with scenarios {
  with_tool(() => {
    write_file("t.csv", table_of(district()))
    write_file("limits.csv", district_limits)
    stdout = """
      corrected Kuşdili at 21:30: 2400s -> 1009s
      Corrected 1 time on 1 street, where entering later meant leaving earlier.
      Packed 8 streets into 622 bytes.
        shared profiles:       1
        streets that share:    6
        exceptions:            2
        largest error:         66s

      """
    expect run_command("pack t.csv -o t.pack {district_options}") == CommandResult { stdout }
  })
}

test "with no profiles, the summary counts every street as an exception" with scenarios {
  with_tool(() => {
    write_file("t.csv", table_of(rainy_streets()))
    write_file("limits.csv", rainy_limits)
    stdout = """
      No times needed correcting.
      Packed 5 streets into 1,102 bytes.
        shared profiles:       0
        streets that share:    0
        exceptions:            5
        largest error:         0s

      """
    expect run_command("pack t.csv -o t.pack {rainy_options}") == CommandResult { stdout }
  })
}

test "streets that close at different hours still share one profile" with scenarios {
  with_tool(() => {
    write_file("t.csv", table_of(closing_streets()))
    stdout = """
      No times needed correcting.
      Packed 7 streets into 357 bytes.
        shared profiles:       1
        streets that share:    7
        exceptions:            0
        largest error:         0s

      """
    expect run_command("pack t.csv -o t.pack") == CommandResult { stdout }
  })
}

// What it stores.

test "pack follows its options" with scenarios {
  with_tool(() => {
    expect run_command("pack city.csv -o a -t 0").stdout.contains("largest error:         0s")
    expect run_command("pack city.csv -o a --profiles 0").stdout
      .contains("exceptions:            4")
    expect run_command("pack city.csv -o a -t {each("-1", "65536", "1.5")}").exit_code == 2
  })
}

test "pack uses all of the tolerance and no more, which is 5 seconds by default" with scenarios {
  (option, tolerance) = each(("", 5), ("-t 0", 0), ("-t 4", 4), ("--tolerance 9", 9))
  with_tool(() => {
    write_file("bumpy.csv", table_of(bumpy_streets()))
    expect run_command("pack bumpy.csv -o a {option}").stdout
      .ends_with("largest error:         {tolerance}s\n")
    bytes = read_file_bytes("a") else []
    file = packfile.open(bytes)
    var worst = 0
    for street in bumpy_streets() {
      for q, time in file.find(street.name)?.times else panic("the street is lost") {
        worst = max(worst, (Int(time else 0) - Int(street.times[q] else 0)).abs())
      }
    }

    expect worst == tolerance and file.leeway.tolerance == tolerance
  })
}

test "at --percent 100, a street's margin is its slowest time" with scenarios {
  with_tool(() => {
    expect run_command("pack city.csv -o a --percent 100").exit_code == 0
    expect run_command("list a").stdout.lines().map(line => "{line.cut_last(',').1 else ""}")
      == ["margin", "200", "1860", "600", "5"]
  })
}

test "with no percent, pack writes the bytes that it did before there was a version 2"
    with scenarios {
  with_tool(() => {
    expect run_command("pack city.csv -o a {each("", "--percent 0")}").exit_code == 0
    bytes = read_file_bytes("a") else []
    expect bytes.size == 443 and crc.crc32(0, bytes[..439]) == 0xe829a064
  })
}

test "limits hold without a percent, and make a file of version 2" with scenarios {
  with_tool(() => {
    write_file("limits.csv", "street,seconds\nAkarsu,0\nModa,0\nYasak,9\n")
    expect run_command("pack city.csv -o a --limits limits.csv").stdout
      .ends_with("largest error:         0s\n")
    expect read_file_bytes("a")?.get(4) == 2
    expect run_command("list a").stdout.lines().map(line => "{line.cut_last(',').1 else ""}")
      == ["margin", "0", "5", "0", "5"]
  })
}

test "the order of the rows makes no difference, in the table or the limits" with scenarios {
  with_packed_district(() => {
    write_file("t.csv", table_of(district().reversed()))
    write_file(
      "limits.csv",
      "street,seconds\n" + district_limits.lines()[1..].reversed().join("\n"),
    )
    expect run_command("pack t.csv -o u.pack {district_options}").exit_code == 0
    expect read_file_bytes("u.pack") == read_file_bytes("t.pack")
  })
}

// When it fails, or runs beside another command.

test "pack leaves every file alone when it can't go ahead" with scenarios {
  with_tool(() => {
    write_file("old", "kept")
    write_file("bad.csv", city() + "Moda,1\n")
    expect run_command("pack bad.csv -o old")
      == error(1, "bad.csv: line 6: expected a name and 96 times, but found 2 cells")
    expect run_command("pack x -o old") == error(2, `"x": no such file or folder`)
    expect run_command("pack city.csv -o no/folder").exit_code == 3
    expect read_file("old") == "kept" and read_file("city.csv") == city()
  })
}

test "if the corrections can't be printed, nothing is saved" with scenarios {
  with_tool(() => {
    process = start_command("pack city.csv -o city.pack")
    process.close_output()
    expect process.wait_for_exit(1m) == 3
    expect read_file_bytes("city.pack") is none
  })
}

test "whatever fails, the packed file is the old one or the new one" with scenarios {
  with_tool(() => {
    expect run_command("pack village.csv -o city.pack").exit_code == 0
    check_all_or_nothing("pack city.csv -o city.pack")
  })
}

test "two commands at once act as if one ran after the other" (
  first: Concurrent,
  second: Concurrent,
) with scenarios {
  with_tool(() => check_concurrent(first.arguments, second.arguments))
}
