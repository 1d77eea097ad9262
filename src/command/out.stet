// What `--out` may be.
part of main

// Fails unless a save there would be made in one step, and would spare all that `pack` uses.
fn check_out(out: Path, source: Path, limits_file: Path?) {
  {
    if is_report_destination(out) { fail bad_out("is where the report is printed") }
    if risks_half_a_file(out) {
      fail bad_out("can't be in /dev or /sys, except /dev/null or under /dev/shm")
    }
  } catch io.Error(e) {
    fail bad_out("{e}")
  }

  // A failure here may be about an input, so its message doesn't begin with --out.
  {
    if io.is_same_file(source, out) { fail bad_out("would overwrite the table") }
    if limits_file is some(path) and io.is_same_file(path, out) {
      fail bad_out("would overwrite the limits")
    }
  } catch io.Error(e) {
    fail Failure.cannot_start("{e}")
  }
}

fn bad_out(reason: Str) -> Failure { :cannot_start("--out {reason}") }

// The report and the file may both be thrown away, which is a way to check a table.
fn is_report_destination(out: Path) -> Bool {
  io.is_same_file(standard_output(), out) and not io.is_same_file(null_device(), out)
}

fn standard_output() -> Path { "/dev/stdout" }

fn null_device() -> Path { "/dev/null" }

// io.save writes straight to a path in /dev or /sys, so a failure can leave half a file there.
// That's harmless for /dev/null, and the files under /dev/shm are ordinary ones.
fn risks_half_a_file(out: Path) -> Bool {
  // A descriptor leads on to its file, so only its spelling shows that it's in /dev.
  if spelling_risks_half_a_file(out.display()) { return true }
  {
    target = file_details.resolve_link(out)
    spelling_risks_half_a_file(target.display())
      or (io.is_within(target, "/dev")
        and not io.is_within(target, "/dev/shm")
        and not io.is_same_file(null_device(), target))
  } catch e {
    // Any other way to a descriptor is denied. A path that leads nowhere is left for the save.
    if io.stat(out) is not none { fail e }
    false
  }
}

// The same question, going by the path's text alone.
fn spelling_risks_half_a_file(path: Str) -> Bool {
  if not path.starts_with("/") { return false }
  match names_in(path) {
    ["dev", "null"] | ["dev", "shm", _, ..] => false
    ["dev", ..] | ["sys", ..] => true
    else => false
  }
}

fn names_in(path: Str) -> List<Str> {
  var names = List<Str>()
  for name in path.split('/') {
    match name {
      "" | "." => {}
      ".." => _ = names.pop()
      else => names.push(name)
    }
  }

  names
}

expect spelling_risks_half_a_file(
  each("/dev", "/dev/fd/3", "//dev/./fd//3", "/dev/null/x", "/dev/shmx/a", "/sys/a")
)

expect spelling_risks_half_a_file(each("/../dev/stderr", "/tmp/../dev/stderr", "/dev/shm/../fd/3"))

expect not spelling_risks_half_a_file(
  each("/dev/null", "//dev/./null", "/dev/shm/a", "/dev/shm/a/b", "/dev/../a")
)

expect not spelling_risks_half_a_file(
  each("/", "dev/a", "./dev/a", "/devices/a", "/tmp/dev/a", "/system/a")
)

// Whether the path was found not to be the table or the limits that were read, or the place of the
// report, unless that's being thrown away.
spec fn overwrites_nothing_in_use(path: Path) -> Bool {
  (every read_csv<Street, TableLayout>(source, _) returned _ {
    io.is_same_file(source, path) returned false
  })
    and (every read_csv<Limit, LimitsLayout>(source, _) returned _ {
      io.is_same_file(source, path) returned false
    })
    and (io.is_same_file(standard_output(), path) returned false
      or io.is_same_file(null_device(), path) returned true)
}

// Whether the path was found not to be one that a save would write directly.
spec fn is_replaced_in_one_step(path: Path) -> Bool {
  risks_half_a_file(path) returned false and not spelling_risks_half_a_file(path.display())
}
