// spectra FOLDER DYE... [-o FILE]
//
// The chart goes to standard output or the file, and a summary to standard error.
import cli
import io
import system
import ./chart
import ./facility
import ./leaks { Limit }
import ./reports { Report }
import ./sheets { Mistake }
import ./signals { MinShare, MinSignal }

// Assigns fluorescent dyes to a microscope's channels, and charts their spectra and leaks as SVG.
data Options {
  folder: cli.File,           // the folder with channels.csv, filters/ and dyes/
  dyes: List<Text>,           // the dyes in the sample
  out: cli.File?,             // where to save the chart, in place of printing it
  limit: Limit = 5,           // the percentage of cross-talk above which it's a leak
  min_signal: MinSignal = 1,  // the percentage of a dye's light that its channel has to see
  min_share: MinShare = 50,   // the percentage of a dye's brightest signal that its channel needs
}

Options is cli.Cli {
  folder as "FOLDER",
  dyes as "DYE",
  out as "-o --out",
  limit as "--limit PERCENT",
  min_signal as "--min-signal PERCENT",
  min_share as "--min-share PERCENT"
}

// Saving the chart is the only change to any file, and its path has been checked against the folder
// that was read.
claim never uses files except [files.read, io.save_or_print]

claim before io.save_or_print(out, _) {
  if out is some(path) {
    any facility.check_output(checked, output) returned _ {
      identical(output, path)
        and every facility.load(folder, _) returned _ { identical(folder, checked) }
    }
  }
}

// The report is on what was read, with the limits on the command line.
claim before Report.new(optics, limit, min_signal, min_share) {
  any cli.read<Options>(_, _, _, _, _) returned options {
    limit == options.limit
      and min_signal == options.min_signal
      and min_share == options.min_share
      and any facility.load(_, dyes) returned loaded {
        dyes == options.dyes and identical(loaded, optics)
      }
  }
}

fn stop(exit_code: u8, message: Str) -> u8 {
  io.report(exit_code, "spectra: {system.unquoted_line(message)}")
}

fn not_written(error: io.Error) -> u8 { stop(3, "the chart wasn't written: {error.unquoted()}") }

fn main() -> u8 {
  options = cli.read<Options>("spectra") catch e { return cli.report(e) }
  (folder, out) = (options.folder.path(), options.out?.path())
  optics = facility.load(folder, options.dyes) catch e {
    return match e {
      Mistake(mistake) => stop(2, mistake.message)
      io.Error(error) => stop(2, "{error.unquoted()}")
    }
  }

  if out is some(path) {
    facility.check_output(folder, path) catch e {
      return match e {
        Mistake(mistake) => stop(2, mistake.message)
        io.Error(error) => not_written(error)
      }
    }
  }

  report = Report.new(optics, options.limit, options.min_signal, options.min_share)
  for line in report.lines() { io.print_error(line) }
  io.save_or_print(out, add => add(chart.svg(report))) catch e { return not_written(e) }

  0
}
