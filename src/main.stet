// spectra FOLDER DYE...
import cli
import io
import system
import ./chart
import ./facility
import ./leaks { Limit }
import ./reports { Report }
import ./sheets { Mistake }
import ./signals { MinSignal }

// Assigns fluorescent dyes to a microscope's channels, and charts their spectra and leaks as SVG.
data Options {
  folder: cli.File,           // the folder with channels.csv, filters/ and dyes/
  dyes: List<Text>,           // the dyes in the sample
  limit: Limit = 5,           // the percentage of cross-talk above which it's a leak
  min_signal: MinSignal = 1,  // the percentage of a dye's light that its channel has to see
}

Options is cli.Cli { folder as "FOLDER", dyes as "DYE" }

fn refuse(message: Str) -> u8 { io.report(2, "spectra: {system.unquoted_line(message)}") }

fn main() -> u8 {
  options = cli.read<Options>("spectra") catch e { return cli.report(e) }
  optics = facility.load(options.folder.path(), options.dyes) catch e {
    return match e {
      Mistake(mistake) => refuse(mistake.message)
      io.Error(error) => refuse("{error.unquoted()}")
    }
  }

  report = Report.new(optics, options.limit, options.min_signal)
  for line in report.lines() { io.print_error(line) }
  io.write_stdout(chart.svg(report)) catch e {
    return io.report(3, "spectra: the chart was lost: {e}")
  }

  0
}
