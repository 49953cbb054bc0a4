// spectra FOLDER DYE...
import cli
import io
import system
import ./facility
import ./sheets { Mistake }

// Estimates what each of a microscope's channels sees of the chosen dyes.
data Options {
  folder: cli.File,  // the folder with channels.csv, filters/ and dyes/
  dyes: List<Text>,  // the dyes in the sample
}

Options is cli.Cli { folder as "FOLDER", dyes as "DYE" }

fn refuse(message: Str) -> u8 { io.report(2, "spectra: {system.unquoted_line(message)}") }

fn main() -> u8 {
  options = cli.read<Options>("spectra") catch e { return cli.report(e) }
  optics = facility.load(options.folder.path(), options.dyes) catch e {
    return match e {
      Mistake(mistake) => refuse(mistake.message)
      io.Error(error) => refuse("{error.unquoted()}")
    }
  }

  for warning in optics.warnings() { io.print_error("warning: {warning}") }
  for dye_index, dye in optics.dyes {
    for channel_index, channel in optics.channels {
      percent = optics.signal(dye_index, channel_index) * 100.0
      Console.print("{dye.name} in {channel.name}: {percent.to_fixed(1)}%")
    }
  }

  0
}
