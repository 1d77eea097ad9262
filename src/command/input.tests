// Reading the table and the limits from files.
import csv
import server/scenarios { CommandResult, read_file, read_file_bytes, run_command, write_file }
import ../samples { flat }
import ./tables { district_limits, night_spreadsheet, night_streets, table_of }

// Three streets, of which the one at this position has a name of this many letters.
fn table_with_long_name(position: Int, letters: Size) -> Text {
  var names: List<Text> = ["A", "B"]
  names.insert(position, "x".repeat(letters))
  table_of(names.map(name => Street { name, times: flat(60) }))
}

test "no row is skipped for its name, and the last one needs no line ending" with scenarios {
  with_tool(() => {
    // These are in byte order, as unpack prints them.
    names: List<Text> = [" a", `"b", c`, "#1", "-1", "//", ";", "=1", "closed", "street", "Çarşı"]
    text = table_of(names.map(name => Street { name, times: flat(9) }))
    write_file("odd.csv", text.trim_suffix("\n"))
    expect run_command("pack odd.csv -o odd.pack").exit_code == 0
    expect run_command("unpack odd.pack") == CommandResult { stdout: text }
  })
}

test "a street with a name of 5,000 letters is packed" with scenarios {
  with_tool(() => {
    write_file("long.csv", table_with_long_name(1, 5000))
    stdout = """
      No times needed correcting.
      Packed 3 streets into 5,266 bytes.
        shared profiles:       1
        streets that share:    3
        exceptions:            0
        largest error:         0s

      """
    expect run_command("pack long.csv -o long.pack") == CommandResult { stdout }
  })
}

test "no row is skipped for its length or its place" with scenarios {
  // The file is read in chunks of 4 to 64 KB, and a CSV row's usual limit is 1 MB.
  (position, letters) = (each(0..3), each(1, 5000, 70_000, 1_100_000))
  with_tool(() => {
    write_file("long.csv", table_with_long_name(position, letters))
    expect run_command("pack long.csv -o long.pack").exit_code == 0
    expect run_command("unpack long.pack")
      == CommandResult { stdout: table_with_long_name(2, letters) }
  })
}

test "a street can have a limit, however long its name" with scenarios {
  with_tool(() => {
    name = "x".repeat(1_100_000)
    write_file("long.csv", table_with_long_name(1, name.size))
    write_file("limits.csv", "street,seconds\n{name},1\nA,2")
    expect run_command("pack long.csv -o long.pack --limits limits.csv").exit_code == 0
    expect run_command("list long.pack")
      == CommandResult { stdout: "street,profile,margin\nA,0,2\nB,0,5\n{name},0,1\n" }
  })
}

test "a line that isn't a new street is refused, and never passed over" with scenarios {
  row = Street { name: "a", times: flat(9) }.line()
  one_cell = "expected a name and 96 times, but found 1 cell"
  (line, problem) = each(
    (row, "this street is already on line 2"),
    (timetable.header_line(), "00:00 must be closed, or whole seconds from 0 to 65535"),
    (",".repeat(96) + "\n", "the street's name is empty or has a control character"),
    (" \n", one_cell),
    ("# a comment\n", one_cell),
    ("x".repeat(5000), one_cell),
  )
  with_tool(() => {
    // The blank line holds no street, but it's counted.
    write_file("bad.csv", timetable.header_line() + row + "\n" + line)
    expect run_command("pack bad.csv -o bad.pack") == error(1, "bad.csv: line 4: {problem}")
  })
}

test "a street's second row is refused in the table and in the limits, even if it's the same"
    with scenarios {
  with_night_streets(() => {
    [_, _, shut, night] = night_streets() else panic("there are four")
    write_file("twice.csv", table_of([night]) + "\n" + shut.line() + night.line())
    expect run_command("pack twice.csv -o u.pack")
      == error(1, "twice.csv: line 5: this street is already on line 2")
    write_file("limits.csv", "street,seconds\nYasak,3\nGece,0\nGece,0\n")
    expect run_command("pack t.csv -o u.pack --limits limits.csv")
      == error(1, "limits.csv: line 4: this street is already on line 3")
    expect read_file_bytes("u.pack") is none and read_file("t.csv") == night_spreadsheet()
  })
}

test "a line that isn't valid CSV is refused, wherever it is in the table or the limits"
    with scenarios {
  (name, kind) = each(
    (concat([`Ali "Bey" Sokak`]), csv.ErrorKind.bare_quote),
    (concat([`"Ali" Bey`]), csv.ErrorKind.text_after_quote),
    (concat([`"Ali Bey`]), csv.ErrorKind.unclosed_quote),
    (concat(["Ali\rBey"]), csv.ErrorKind.bare_cr),
    (concat(["Ali ", [0xfe]]), csv.ErrorKind.invalid_utf8),
  )
  (input, position) = (each(Input.all), each(1..=3))
  with_tool(() => {
    write_sound_inputs()
    var lines =
      input.text("1", "2").lines().filter(line => not line.is_empty()).map(line => concat([line]))
    lines.insert(position, concat([
      name,
      lines[1].strip_prefix("first") else panic("it's that row"),
    ]))
    write_file(input.file, lines.join("\n"))
    expect run_command(input.command)
      == error(1, "{input.file}: line {position + 1}: {kind.message()}")
    expect read_file_bytes("out.pack") is none
  })
}

test "with limits that won't do, nothing is saved and there's no report" with scenarios {
  with_packed_district(() => {
    write_file("typo.csv", "street,seconds\nKöprü,0\nTunel,0\nKöprü,5\n")
    expect run_command("pack t.csv -o u.pack --percent 10 --limits typo.csv")
      == error(1, "typo.csv: line 3: the table has no such street")
    expect run_command("pack t.csv -o u.pack --limits t.csv")
      == error(1, "t.csv: line 1: expected the header street,seconds")
    expect run_command("pack t.csv -o u.pack --limits x") == error(2, `"x": no such file or folder`)
    expect read_file_bytes("u.pack") is none and read_file("limits.csv") == district_limits
  })
}
