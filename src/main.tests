// The setup for the tests in command/, which run the real main on a simulated machine.
import server/scenarios { CommandResult, run_command, write_file }
import ./command/tables {
  city, closing_streets, district, district_limits, district_options, night_spreadsheet,
  rainy_limits, rainy_options, rainy_streets, table_of,
}
import ./samples { flat }

// Runs a test's commands on a machine that starts with two tables.
pub fn with_tool(scene: fn()) {
  village = table_of([Street { name: "Akarsu", times: flat(9) }])
  scenarios.run(
    main,
    autostart: false,
    files: [("city.csv", city()), ("village.csv", village)],
    scene,
  )
}

pub fn error(exit_code: u8, message: Str) -> CommandResult {
  CommandResult { exit_code, stderr: "streetpack: {message}\n" }
}

// The same machine, once city.csv has been packed as city.pack.
pub fn with_packed_city(scene: fn()) {
  with_tool(() => {
    expect run_command("pack city.csv -o city.pack").exit_code == 0
    scene()
  })
}

// The same machine, once a table of streets that close has been packed as t.pack.
pub fn with_closing_streets(options: Str, scene: fn()) {
  with_tool(() => {
    write_file("t.csv", table_of(closing_streets()))
    expect run_command("pack t.csv -o t.pack {options}").exit_code == 0
    scene()
  })
}

// The same machine, once the district has been packed as t.pack.
pub fn with_packed_district(scene: fn()) {
  with_tool(() => {
    write_file("t.csv", table_of(district()))
    write_file("limits.csv", district_limits)
    expect run_command("pack t.csv -o t.pack {district_options}").exit_code == 0
    scene()
  })
}

// The same machine, once some streets to slow have been packed as t.pack, in version 2.
pub fn with_rainy_streets(scene: fn()) {
  with_tool(() => {
    write_file("t.csv", table_of(rainy_streets()))
    write_file("limits.csv", rainy_limits)
    expect run_command("pack t.csv -o t.pack {rainy_options}").exit_code == 0
    scene()
  })
}

// The same machine, once the night streets have been saved as t.csv and packed as t.pack.
pub fn with_night_streets(scene: fn()) {
  with_tool(() => {
    write_file("t.csv", night_spreadsheet())
    expect run_command("pack t.csv -o t.pack --profiles 0").exit_code == 0
    scene()
  })
}

// Each way for a command to read a CSV file.
pub table Input | file: Str    | command: Str {
  times         | "t.csv"      | "pack t.csv -o out.pack --limits limits.csv --profiles 0"
  limits        | "limits.csv" | "pack t.csv -o out.pack --limits limits.csv --profiles 0"
  compared      | "t.csv"      | "route t.pack --at 00:00 --compare t.csv first last"
}

// A version of the file, with these numbers in its first and last rows. Blank lines keep those rows
// in different chunks.
pub fn Input.text(self, first: Str, last: Str) -> Text {
  (header, other_cells) = match self {
    :limits => ("street,seconds\n", "")
    else => (timetable.header_line(), ",60".repeat(95))
  }

  "{header}first,{first}{other_cells}\n{"\n".repeat(5000)}last,{last}{other_cells}\n"
}

pub fn write_sound_inputs() {
  write_file("t.csv", Input.times.text("1", "2"))
  write_file("limits.csv", Input.limits.text("1", "2"))
  expect run_command("pack t.csv -o t.pack").exit_code == 0
}
