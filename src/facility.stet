// Reads the folder that the staff keep:
//
//     channels.csv
//     filters/NAME.csv
//     dyes/NAME/absorption.csv
//     dyes/NAME/emission.csv
import io
import system
import unicode
import ./channel_files
import ./curve_files
import ./curves { Curve, Kind }
import ./optics { Channel, Dye, Optics }
import ./places { Place }
import ./sheets { Mistake }

pub fn load(folder: Path, dye_names: [Text]) -> Optics {
  channels = load_channels(folder)
  chosen = choose_dyes(offered_dyes(folder), dye_names)
  Optics.new(chosen.map(name => load_dye(folder, name)), channels)
}

// What there is to pick from. `dyes` are those that may fill a place, in the order on offer.
pub data Offer {
  dyes: List<Dye>,
  channels: List<Channel>,
  named: List<Place>,
  added: Int,           // how many more places there are, which any of the dyes may fill
  skipped: List<Text>,  // a warning for each dye that was left out because its files were refused
}

// Each argument is a place, with a / between its alternatives.
pub fn load_offer(folder: Path, arguments: [Text], added: Int) -> Offer {
  channels = load_channels(folder)
  offered = offered_dyes(folder)
  names = choose_places(offered, arguments)
  var dyes = List<Dye>(), skipped = List<Text>()
  for name in offered {
    if names.any(place => place.has(name)) {
      dyes.push(load_dye(folder, name))
    } else if added > 0 {
      dyes.push(load_dye(folder, name)) catch e {
        reason = match e {
          Mistake(mistake) => mistake.message
          io.Error(error) => "{error.unquoted()}"
        }

        skipped.push("{name} was skipped: {system.unquoted_line(reason)}")
      }
    }
  }

  named: List<Place> = names.map(place => place.map(name => {
    dyes.find_where(dye => dye.name == name) else panic("every dye that's named was read")
  }))

  Offer { dyes, channels, named, added, skipped }
}

// Fails if saving to `path` would put the chart among the measurements, or replace anything but a
// chart.
pub fn check_output(folder: Path, path: Path) {
  // A pipe keeps nothing, and may have no real path to compare.
  stat = io.stat(path)
  if stat?.kind == :pipe { return }

  if is_among_measurements(folder, path) {
    fail Mistake { message: "the chart can't be saved among the measurements" }
  }

  // Saving would follow such a link, but the check above can't tell where to.
  if stat is none and io.stat_no_follow(path) is not none {
    fail Mistake { message: "{path} is a link to a file that isn't there" }
  }

  if not is_standard_stream(path) and holds_other_data(path) {
    fail Mistake { message: "{path} isn't a chart, so it wasn't replaced" }
  }
}

// These are printed to, and not replaced, even if the shell has sent them to a file.
fn is_standard_stream(path: Path) -> Bool {
  match path.display() {
    "/dev/stdout" | "/dev/fd/1" | "/proc/self/fd/1" => true
    "/dev/stderr" | "/dev/fd/2" | "/proc/self/fd/2" => true
    else => false
  }
}

fn is_among_measurements(folder: Path, path: Path) -> Bool {
  io.is_same_file(path, "{folder}/channels.csv")
    or io.is_within(path, "{folder}/filters")
    or io.is_within(path, "{folder}/dyes")
}

// Whether there's a file at `path` with something in it other than a chart.
fn holds_other_data(path: Path) -> Bool {
  stat = io.stat(path) else return false
  if stat.kind is not :file or stat.size == 0 { return false }
  file = io.open(path) catch io.Error { reason: :denied, .. } { return true }
  not (file.read_exact(0, 4) is some(start) and start == "<svg".bytes)
}

fn offered_dyes(folder: Path) -> List<Text> {
  io.list("{folder}/dyes")
    .filter(entry => entry.stat.kind is not :file and not entry.name.starts_with("."))
    .map(entry => entry.name)
}

// Finds each name that the visitor typed among those on offer, in whatever case.
fn choose_dyes(offered: [Text], typed: [Text]) -> List<Text> {
  choices = "The dyes are: {offered.join(", ")}"
  if typed.is_empty() {
    fail Mistake { message: "name the dyes to chart. {choices}" }
  }

  var chosen = List<Text>()
  for name in typed {
    found = offered.first_where(each => each == name)
      else offered.first_where(each => unicode.name_key(each) == unicode.name_key(name))
      else fail Mistake { message: "there's no dye called \"{name}\". {choices}" }
    if chosen.has(found) { fail named_twice(found) }
    chosen.push(found)
  }

  chosen
}

// Returns the names of each place's alternatives.
fn choose_places(offered: [Text], arguments: [Text]) -> List<List<Text>> {
  named =
    arguments.map(argument => choose_dyes(offered, argument.split('/').map(name => Text(name))))
  for at, place in named {
    if place is [alone] and named[..at].has(place) { fail named_twice(alone) }
  }

  named
}

fn named_twice(name: Str) -> Mistake { Mistake { message: "{name} is named twice" } }

fn load_dye(folder: Path, name: Str) -> Dye {
  Dye {
    name,
    absorption: load_curve("{folder}/dyes/{name}/absorption.csv", name, :absorption),
    emission: load_curve("{folder}/dyes/{name}/emission.csv", name, :emission),
  }
}

fn load_channels(folder: Path) -> List<Channel> {
  path: Path = "{folder}/channels.csv"
  text = io.read_text(path)
  entries = channel_files.parse(text) catch e { fail in_file(path, e) }
  entries.map(entry => Channel {
    name: entry.name,
    lasers: entry.lasers,
    filters: entry.filters.map(
      name => load_curve("{folder}/filters/{name}.csv", name, :transmission)
    ),
  })
}

fn load_curve(path: Path, name: Str, kind: Kind) -> Curve {
  // Only a header can have more than ASCII in it, and an instrument may not write that as UTF-8.
  text = io.read(path).utf8_lossy()
  curve_files.parse(name, kind, text) catch e { fail in_file(path, e) }
}

fn in_file(path: Path, mistake: Mistake) -> Mistake {
  Mistake { message: "{path}: {mistake.message}" }
}
