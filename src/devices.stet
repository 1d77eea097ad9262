// Which paths are among the system's devices, going by their text alone.

// io.save writes straight to a path in /dev or /sys, so a failure can leave half a file there.
// That's harmless for /dev/null, and the files under /dev/shm are ordinary ones.
pub fn is_unsafe(path: Str) -> Bool {
  if not path.starts_with("/") { return false }
  match names_in(path) {
    ["dev", "null"] | ["dev", "shm", _, ..] => false
    ["dev", ..] | ["sys", ..] => true
    else => false
  }
}

fn names_in(path: Str) -> List<Str> {
  var names = List<Str>()
  for name in path.split('/') {
    match name {
      "" | "." => {}
      ".." => _ = names.pop()
      else => names.push(name)
    }
  }

  names
}

expect is_unsafe(each("/dev", "/dev/fd/3", "//dev/./fd//3", "/dev/null/x", "/dev/shmx/a", "/sys/a"))
expect is_unsafe(each("/../dev/stderr", "/tmp/../dev/stderr", "/dev/shm/../fd/3"))
expect not is_unsafe(each("/dev/null", "//dev/./null", "/dev/shm/a", "/dev/shm/a/b", "/dev/../a"))
expect not is_unsafe(each("/", "dev/a", "./dev/a", "/devices/a", "/tmp/dev/a", "/system/a"))
