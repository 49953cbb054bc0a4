// Says where `-o` may save the chart.
import io
import ./sheets { Mistake }

// Fails if saving to `path` would put the chart among the measurements, or replace anything but a
// chart.
pub fn check_output(folder: Path, path: Path) {
  // A pipe keeps nothing, and may have no real path to compare.
  stat = io.stat(path)
  if stat?.kind == :pipe { return }

  if is_among_measurements(folder, path) {
    fail Mistake { message: "the chart can't be saved among the measurements" }
  }

  // Saving would follow such a link, but the check above can't tell where to.
  if stat is none and io.stat_no_follow(path) is not none {
    fail Mistake { message: "{path} is a link to a file that isn't there" }
  }

  if not is_standard_stream(path) and holds_other_data(path) {
    fail Mistake { message: "{path} isn't a chart, so it wasn't replaced" }
  }
}

// These are printed to, and not replaced, even if the shell has sent them to a file.
fn is_standard_stream(path: Path) -> Bool {
  match path.display() {
    "/dev/stdout" | "/dev/fd/1" | "/proc/self/fd/1" => true
    "/dev/stderr" | "/dev/fd/2" | "/proc/self/fd/2" => true
    else => false
  }
}

fn is_among_measurements(folder: Path, path: Path) -> Bool {
  io.is_same_file(path, "{folder}/channels.csv")
    or io.is_within(path, "{folder}/filters")
    or io.is_within(path, "{folder}/dyes")
}

// Whether there's a file at `path` with something in it other than a chart.
fn holds_other_data(path: Path) -> Bool {
  stat = io.stat(path) else return false
  if stat.kind is not :file or stat.size == 0 { return false }
  file = io.open(path) catch io.Error { reason: :denied, .. } { return true }
  not (file.read_exact(0, 4) is some(start) and start == "<svg".bytes)
}
