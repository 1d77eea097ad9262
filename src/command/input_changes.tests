// A table or limits that change while a command reads them.
import file_details
import io
import sim
import server/scenarios {
  CommandResult, main_host, read_file_bytes, remove_file, run_command, write_file,
}
import ../day { Seconds }
import ../main { Input, error, with_tool, write_sound_inputs }
import ../samples { flat, flat_but }
import ../timetable { Street }
import ./tables { table_of }

// Streets that take 60s all day, but for the first one's first cell. They're read in several
// chunks.
fn long_table(first_cell: Seconds) -> Text {
  table_of(List.filled_by(50, i => Street {
    name: "street {i}",
    times: if i == 0 { flat_but(60, [(0, first_cell)]) } else { flat(60) },
  }))
}

// Runs a command, and calls `change` just before the command's file operation of this number. It
// also returns whether there was such an operation.
fn run_interrupted(command: Str, operation: Int, change: concurrent fn()) -> (CommandResult, Bool) {
  (outcome, changed) =
    sim.pause_at_file_operation(operation, 1m, () => run_command(command), _ => change())
  (outcome, changed is not none)
}

fn changed_error(file: Str) -> CommandResult {
  error(2, "\"{file}\": it has changed since it was read")
}

type Edit = same_size | longer | shorter | longer_at_same_time | mended | spoiled | emptied

// What the file holds before and after.
fn Edit.versions(self, input: Input) -> (Text, Text) {
  match self {
    :same_size => (input.text("1", "2"), input.text("3", "4"))
    :longer | :longer_at_same_time => (input.text("1", "2"), input.text("300", "4"))
    :shorter => (input.text("100", "2"), input.text("3", "4"))
    :mended => (input.text("x", "2"), input.text("3", "4"))
    :spoiled => (input.text("1", "2"), input.text("3", "x"))
    :emptied => (input.text("1", "2"), "")
  }
}

fn Edit.save_over(self, input: Input) {
  main_host().run_function(() => {
    path: Path = "./{input.file}"
    was = io.open(path).stat() catch e { panic("{e}") }
    write_file(input.file, @versions(input).1)
    if self == :longer_at_same_time {
      file_details.set_times(path, was.modified, was.modified) catch e { panic("{e}") }
    }
  })
}

// All that a user gets from a command: what it prints, and the file that it saves.
data Effects { outcome: CommandResult, saved: List<u8>? }

fn take_effects(outcome: CommandResult) -> Effects {
  saved = read_file_bytes("out.pack")
  if saved is not none { remove_file("out.pack") }
  Effects { outcome, saved }
}

// Makes the change before each of the command's file operations in turn. It says which version the
// command went by each time, leaving out repeats.
fn versions_used(input: Input, edit_made: Edit, change: concurrent fn()) -> List<Text> {
  write_sound_inputs()
  (before, after) = edit_made.versions(input)
  [by_old, by_new] = [before, after].map(text => {
    write_file(input.file, text)
    take_effects(run_command(input.command))
  }) else panic("there are two")

  refused = Effects { outcome: changed_error(input.file), saved: none }

  var used = List<Text>(), operation = 1
  loop {
    write_file(input.file, before)
    (outcome, was_changed) = run_interrupted(input.command, operation, change)
    effects = take_effects(outcome)
    used.push(
      if effects == by_old {
        "old"
      } else if effects == by_new {
        "new"
      } else if effects == refused {
        "refused"
      } else {
        "neither: {outcome.stderr}"
      }
    )

    if not was_changed { break }
    operation += 1
  }

  used.dedup()
  used
}

test "a table that's saved over during a pack gives no time that neither version has"
    with scenarios {
  operation = each(1..=20)
  with_tool(() => {
    write_file("t.csv", long_table(60))
    (outcome, _) =
      run_interrupted("pack t.csv -o t.pack", operation, () => write_file("t.csv", long_table(600)))
    if outcome.exit_code == 0 {
      stored = run_command("unpack t.pack").stdout
      expect stored.lines().count(line => line.ends_with(",60".repeat(95))) == 50
    } else {
      expect outcome == changed_error("t.csv") and read_file_bytes("t.pack") is none
    }
  })
}

test "whenever a file is saved over, a command goes by one whole version of it, or refuses"
    with scenarios {
  (input, edit_made) = (each(Input.all), each(Edit.all))
  with_tool(() => {
    expect versions_used(input, edit_made, () => edit_made.save_over(input))
      == ["new", "refused", "old"]
  })
}

test "a file that's replaced by a rename is never refused" with scenarios {
  input = each(Input.all)
  with_tool(() => {
    used = versions_used(input, :longer, () => main_host().run_function(() => {
      io.save("./{input.file}", Edit.longer.versions(input).1) catch e { panic("{e}") }
    }))

    expect used == ["new", "old"]
  })
}
