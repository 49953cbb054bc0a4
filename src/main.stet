// spectra FOLDER DYE...
import cli
import io
import system
import ./facility
import ./planning
import ./sheets { Mistake }
import ./signals { MinSignal, Signals }

// Assigns fluorescent dyes to a microscope's channels.
data Options {
  folder: cli.File,           // the folder with channels.csv, filters/ and dyes/
  dyes: List<Text>,           // the dyes in the sample
  min_signal: MinSignal = 1,  // the percentage of a dye's light that its channel has to see
}

Options is cli.Cli { folder as "FOLDER", dyes as "DYE" }

fn refuse(message: Str) -> u8 { io.report(2, "spectra: {system.unquoted_line(message)}") }

fn main() -> u8 {
  options = cli.read<Options>("spectra") catch e { return cli.report(e) }
  optics = facility.load(options.folder.path(), options.dyes) catch e {
    return match e {
      Mistake(mistake) => refuse(mistake.message)
      io.Error(error) => refuse("{error.unquoted()}")
    }
  }

  for warning in optics.warnings() { io.print_error("warning: {warning}") }
  estimates = Signals.estimate(optics, options.min_signal)
  for dye, own in planning.brightest(estimates).channel_of {
    name = optics.dyes[dye].name
    if own is some(channel) {
      signal = signals.percent_text(estimates.by_dye[dye][channel])
      Console.print("{name}: {optics.channels[channel].name}, which sees {signal} of it")
    } else {
      Console.print("{name}: no channel")
    }
  }

  0
}
