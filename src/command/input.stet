// Reads the files that a command names: a packed file, a table or its limits.
part of main

fn with_packed<T: Owned>(packed: Path, use: fn(PackedFile) -> T fails Unreadable | Failure) -> T {
  bytes = io.read(packed) catch e { fail Failure.cannot_start("{e}") }
  use(packfile.open(bytes)) catch Unreadable(reason) {
    fail Failure.refused("{packed}: {reason.message}")
  }
}

// `Row` is a parameter of its own so that other claims can name the rows that a call returned.
fn read_csv<Row: Owned + Equal + Copy, L: Layout of Row>(
  source: Path,
  take layout: L,
) -> List<Row> {
  // The rows are just those that the reader found, and no other file is opened for it.
  claim if succeeds { last Reader<L>.finish returned rows and result == rows }

  claim if succeeds { street_csv.names_differ<L>(result) }
  claim before io.open(path) { path == source }

  // That one reader is finished only once it has taken every line, and none is read another way.
  claim street_csv.new_reader.calls.size <= 1
  claim before Reader.finish(_) {
    with_one_version returned _ and io.Reader.each_line returned _ and Reader.add_line never failed
  }

  claim if succeeds {
    after io.Reader.each_line(_, _, _) returned _ { io.File.stat returned _ }
  }

  claim never uses files except [with_one_version, io.Reader.each_line]

  var reader = street_csv.new_reader(layout)
  {
    with_one_version(source, input => input.each_line(system.no_limit, line => {
      // Every line goes to the reader, whatever it holds.
      claim Reader.add_line(_, line) called

      reader.add_line(line)
    }))

    reader.finish()
  } catch e {
    match e {
      street_csv.Mistake(mistake) => fail Failure.refused("{source}: {mistake.message()}")
      io.Error(reason) => fail Failure.cannot_start("{reason}")
    }
  }
}

// Passes the file to `use`, and fails with :changed if it's written to meanwhile, since what was
// read may then be a mix of two versions. That replaces any other failure, which the mix may have
// caused.
fn with_one_version<E>(source: Path, use: fn(take io.Reader) fails E | io.Error) {
  // All of the file is passed on.
  claim never uses files except [io.open, io.File.stat, io.File.reader, use]
  claim before io.File.reader(_, at, max_bytes) { at == 0 and max_bytes == system.no_limit }

  // It's looked at before it's read and again afterward, and has kept its size and its time.
  claim before io.File.reader(_, _, _) { io.File.stat returned _ }
  claim if succeeds {
    io.File.stat.calls.size == 2 and every io.File.stat(_) returned seen {
      last io.File.stat returned at_end
        and if seen.kind is :file {
          seen.size == at_end.size and seen.modified == at_end.modified
        }
    }
  }

  // These look at the open file and not at its name, so a rename over it makes no difference.
  file = io.open(source)
  at_start = file.stat()
  use(file.reader()) catch e {
    fail_if_changed(file, at_start)
    fail e
  }

  fail_if_changed(file, at_start)
}

// A pipe has no versions, though its time moves as it's written to.
fn fail_if_changed(file: io.File, was: io.Stat) {
  now = file.stat()
  if was.kind is :file and (now.size != was.size or now.modified != was.modified) {
    fail file.error(:changed)
  }
}
