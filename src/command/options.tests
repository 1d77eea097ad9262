// Options that are refused, whichever command they're given to.
import server/scenarios { CommandResult, read_file_bytes, remove_file, run_command }
import ../main { error, with_packed_city, with_tool }

// The options that take a whole number from 0 up to some limit.
table Bounded | option: Str   | highest: Int | range: Str        | file: Str {
  tolerance   | "--tolerance" | 65535        | "from 0 to 65535" | "city.csv"
  percent     | "--percent"   | 100          | "0 to 100"        | "city.csv"
  slower      | "--slower"    | 100          | "0 to 100"        | "city.pack"
}

fn Bounded.run(self, file: Str, value: Str) -> CommandResult {
  command = match self {
    :tolerance | :percent => "pack {file} -o out.pack"
    :slower => "route {file} --at 08:00 Moda"
  }

  run_command("{command} {@option} {value}")
}

test "a number is accepted if it's in range, and is otherwise told the range" (drawn: Int)
    with scenarios {
  bounded = each(Bounded.all)
  with_packed_city(() => {
    for number in [drawn, -1, 0, bounded.highest, bounded.highest + 1, 256, 300] {
      outcome = bounded.run(bounded.file, "{number}")
      if 0 <= number <= bounded.highest {
        expect outcome.exit_code == 0
        if read_file_bytes("out.pack") is not none { remove_file("out.pack") }
      } else {
        expect outcome == error(2, "{bounded.option} must be {bounded.range} (see --help)")
        expect read_file_bytes("out.pack") is none

        // That's said before any file is read.
        expect bounded.run("missing", "{number}") == outcome
      }
    }
  })
}

test "what isn't a whole number is refused, and its option is named" with scenarios {
  bounded = each(Bounded.all)
  with_packed_city(() => {
    for value in ["1.5", "10%", "20%", "ten", "wet", `""`] {
      outcome = bounded.run(bounded.file, value)
      expect outcome.exit_code == 2 and outcome.stderr.contains(bounded.option)
      expect outcome.stdout == "" and read_file_bytes("out.pack") is none
    }
  })
}

test "an option that's given twice is named, before any file is read" with scenarios {
  // None of these files exists.
  (command, first, second, name) = each(
    ("pack x -o u.pack --percent 10", "--limits a.csv", "--limits b.csv", "--limits"),
    ("pack x -o u.pack", "--limits a.csv", "--limits=a.csv", "--limits"),
    ("pack x -o u.pack", "-t 5", "--tolerance 5", "--tolerance"),
    ("pack x -o u.pack", "--tolerance 5", "-t0", "--tolerance"),
    ("pack x -o u.pack", "--percent 0", "--percent 0", "--percent"),
    ("pack x -o u.pack", "--profiles 1", "--profiles 2", "--profiles"),
    ("pack x", "-o u.pack", "--out v.pack", "--out"),
    ("route x Moda", "--at 08:00", "--at 08:00", "--at"),
    ("route x Moda --at 08:00", "--compare a.csv", "--compare b.csv", "--compare"),
    ("route x Moda --at 08:00", "--slower 20", "--slower 0", "--slower"),
  )
  with_tool(() => {
    expect run_command("{command} {first} {second}")
      == error(2, "{name} was given twice (see --help)")
  })
}
