// spectra FOLDER DYE[/DYE]... [--add N] [--range LOW-HIGH] [-o FILE]
//
// The chart goes to standard output or the file, and a summary to standard error.
import cli
import io
import system
import ./chart
import ./optics { Optics }
import ./picking
import ./ranges { Range }
import ./reports { Report }
import ./saving
import ./selection { Offer }
import ./settings { Limit, MinShare, MinSignal, Settings, defaults }
import ./sheets { Mistake }

type PlaceCount = Int where it >= 1

// Assigns fluorescent dyes to a microscope's channels, and charts their spectra and leaks as SVG.
data Options {
  folder: cli.File,  // the folder with channels.csv, filters/ and dyes/
  dyes: List<Text>,  // a dye in the sample, or alternatives to pick from, as in Cy3/Cy5
  add: PlaceCount?,  // how many more dyes to pick, from all that are on offer
  range: Range?,     // the nanometers to zoom the chart to, as in 490-650
  out: cli.File?,    // where to save the chart, in place of printing it

  // the percentage of cross-talk above which it's a leak
  limit: Limit = defaults.limit,
  // the percentage of a dye's light that its channel has to see
  min_signal: MinSignal = defaults.min_signal,
  // the percentage of a dye's brightest signal that its channel needs
  min_share: MinShare = defaults.min_share,
}

Options is cli.Cli {
  folder as "FOLDER",
  dyes as "DYE",
  add as "--add N",
  range as "--range LOW-HIGH",
  out as "-o --out",
  limit as "--limit PERCENT",
  min_signal as "--min-signal PERCENT",
  min_share as "--min-share PERCENT"
}

fn Options.has_choice(self) -> Bool { @add is not none or @dyes.any(dye => dye.contains("/")) }

fn Options.settings(self) -> Settings {
  Settings { limit: @limit, min_signal: @min_signal, min_share: @min_share }
}

type Input = sample(Optics) | offer(Offer)

// Saving the chart is the only change to any file, and its path has been checked against the folder
// that was read.
claim never uses files except [files.read, io.save_or_print]

claim before io.save_or_print(out, _) {
  if out is some(path) {
    any saving.check_output(checked, output) returned _ {
      identical(output, path)
        and every selection.load_sample(folder, _) returned _ { identical(folder, checked) }
        and every selection.load_offer(folder, _, _) returned _ { identical(folder, checked) }
    }
  }
}

// The report is on what was read, with the settings on the command line.
claim before Report.new(optics, settings) {
  any cli.read<Options>(_, _, _, _, _) returned options {
    settings.limit == options.limit
      and settings.min_signal == options.min_signal
      and settings.min_share == options.min_share
      and (options.has_choice() or any selection.load_sample(_, dyes) returned loaded {
        dyes == options.dyes and identical(loaded, optics)
      })
  }
}

// If there's a choice, it's among what was read for the places on the command line.
claim before picking.pick(offer, _, _) {
  any cli.read<Options>(_, _, _, _, _) returned options {
    any selection.load_offer(_, arguments, added) returned loaded {
      arguments == options.dyes and added == (options.add else 0) and identical(loaded, offer)
    }
  }
}

fn stop(exit_code: u8, message: Str) -> u8 {
  io.report(exit_code, "spectra: {system.unquoted_line(message)}")
}

fn not_written(error: io.Error) -> u8 { stop(3, "the chart wasn't written: {error.unquoted()}") }

fn load(folder: Path, options: Options) -> Input {
  if options.has_choice() {
    :offer(selection.load_offer(folder, options.dyes, options.add else 0))
  } else {
    :sample(selection.load_sample(folder, options.dyes))
  }
}

fn main() -> u8 {
  options = cli.read<Options>("spectra") catch e { return cli.report(e) }
  (folder, out) = (options.folder.path(), options.out?.path())
  input = load(folder, options) catch e {
    return match e {
      Mistake(mistake) => stop(2, mistake.message)
      io.Error(error) => stop(2, "{error.unquoted()}")
    }
  }

  if out is some(path) {
    saving.check_output(folder, path) catch e {
      return match e {
        Mistake(mistake) => stop(2, mistake.message)
        io.Error(error) => not_written(error)
      }
    }
  }

  report = match take input {
    :sample(optics) => Report.new(optics, options.settings())
    :offer(offer) => picking.pick(offer, options.settings()) catch e {
      for warning in e.warnings { io.print_error("Warning: {warning}") }
      return stop(1, e.message)
    }
  }

  for line in report.lines() { io.print_error(line) }
  range = options.range?.span()
  io.save_or_print(out, add => add(chart.svg(report, range))) catch e { return not_written(e) }

  0
}
