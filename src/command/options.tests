// Options that are refused, whichever command they're given to.
import server/scenarios { read_file_bytes, run_command }
import ../main { error, with_packed_city, with_rainy_streets, with_tool }

// The options that take a number from 0 up to some limit.
table Bounded | command: Str                      | option: Str   | highest: Int {
  tolerance   | "pack village.csv -o a"           | "--tolerance" | 65535
  percent     | "pack village.csv -o a"           | "--percent"   | 100
  slower      | "route city.pack --at 08:00 Moda" | "--slower"    | 100
}

test "a number is accepted, or else is told the range that would be" (bounded: Bounded, drawn: Int)
    with scenarios {
  with_packed_city(() => {
    for number in [drawn, 0, bounded.highest, bounded.highest + 1] {
      outcome = run_command("{bounded.command} {bounded.option} {number}")
      if 0 <= number <= bounded.highest {
        expect outcome.exit_code == 0
      } else {
        expect outcome.exit_code == 2 and outcome.stdout == ""
        expect outcome.stderr.starts_with("streetpack: {bounded.option} must be ")
        expect outcome.stderr.ends_with(" 0 to {bounded.highest} (see --help)\n")
      }
    }
  })
}

test "a percent is a whole number from 0 to 100" with scenarios {
  with_tool(() => {
    for percent in ["-1", "101", "256", "1.5", "10%", "ten"] {
      outcome = run_command("pack city.csv -o a --percent {percent}")
      expect outcome.exit_code == 2 and outcome.stdout == "" and read_file_bytes("a") is none
    }

    expect run_command("pack city.csv -o a --percent 100").exit_code == 0
    expect run_command("list a").stdout.lines().map(line => "{line.cut_last(',').1 else ""}")
      == ["margin", "200", "1860", "600", "5"]
  })
}

test "the message for a percent that's out of range gives the right range" with scenarios {
  (command, option) = each(("pack x -o a", "--percent"), ("route x --at 08:00 Moda", "--slower"))
  with_tool(() => {
    expect run_command("{command} {option} {each("-1", "101", "300")}")
      == error(2, "{option} must be 0 to 100 (see --help)")
  })
}

test "--slower is a whole number from 0 to 100" with scenarios {
  with_rainy_streets(() => {
    for percent in ["101", "-1", "256", "1.5", "20%", "wet", `""`] {
      outcome = run_command(`route t.pack --at 08:00 --slower ` + percent + ` "Moda Caddesi"`)
      expect outcome.exit_code == 2 and outcome.stdout == "" and outcome.stderr.contains("--slower")
    }
  })
}

test "an option that's given twice is named, before any file is read" with scenarios {
  // None of these files exists.
  (command, first, second, name) = each(
    ("pack x -o u.pack --percent 10", "--limits a.csv", "--limits b.csv", "--limits"),
    ("pack x -o u.pack", "--limits a.csv", "--limits=a.csv", "--limits"),
    ("pack x -o u.pack", "-t 5", "--tolerance 5", "--tolerance"),
    ("pack x -o u.pack", "--tolerance 5", "-t0", "--tolerance"),
    ("pack x -o u.pack", "--percent 0", "--percent 0", "--percent"),
    ("pack x -o u.pack", "--profiles 1", "--profiles 2", "--profiles"),
    ("pack x", "-o u.pack", "--out v.pack", "--out"),
    ("route x Moda", "--at 08:00", "--at 08:00", "--at"),
    ("route x Moda --at 08:00", "--compare a.csv", "--compare b.csv", "--compare"),
    ("route x Moda --at 08:00", "--slower 20", "--slower 0", "--slower"),
  )
  with_tool(() => {
    expect run_command("{command} {first} {second}")
      == error(2, "{name} was given twice (see --help)")
  })
}
