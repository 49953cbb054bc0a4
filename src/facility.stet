// Reads the folder that the staff keep:
//
//     channels.csv
//     filters/NAME.csv
//     dyes/NAME/absorption.csv
//     dyes/NAME/emission.csv
import io
import ./channel_files
import ./curve_files
import ./curves { Curve, Kind }
import ./optics { Channel, Dye }
import ./sheets { Mistake }

pub fn offered_dyes(folder: Path) -> List<Text> {
  io.list("{folder}/dyes")
    .filter(entry => entry.stat.kind is not :file and not entry.name.starts_with("."))
    .map(entry => entry.name)
}

pub fn load_dye(folder: Path, name: Str) -> Dye {
  Dye {
    name,
    absorption: load_curve("{folder}/dyes/{name}/absorption.csv", name, :absorption),
    emission: load_curve("{folder}/dyes/{name}/emission.csv", name, :emission),
  }
}

pub fn load_channels(folder: Path) -> List<Channel> {
  path: Path = "{folder}/channels.csv"
  text = io.read_text(path)
  entries = channel_files.parse(text) catch e { fail in_file(path, e) }
  entries.map(entry => Channel {
    name: entry.name,
    lasers: entry.lasers,
    filters: entry.filters.map(
      name => load_curve("{folder}/filters/{name}.csv", name, :transmission)
    ),
  })
}

fn load_curve(path: Path, name: Str, kind: Kind) -> Curve {
  // Only a header can have more than ASCII in it, and an instrument may not write that as UTF-8.
  text = io.read(path).utf8_lossy()
  curve_files.parse(name, kind, text) catch e { fail in_file(path, e) }
}

fn in_file(path: Path, mistake: Mistake) -> Mistake {
  Mistake { message: "{path}: {mistake.message}" }
}
