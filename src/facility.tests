// From the staff's files to the report.
import random { Rng }
import system { FakeDisk }
import ./curves { Kind }
import ./labs { Lab, PlainChannel, PlainCurve, PlainDye }
import ./reports { Report }
import ./selection
import ./settings { Settings }
import ./signals { full_signal }

with Fs, Disk, FileInfo, FileControl = FakeDisk.new()

fn load_report(lab: Lab, csv: fn(PlainCurve) -> Text) -> Report {
  for (path, text) in lab.files_written_by(csv) { Fs.files[path] = copy text.bytes }
  Report.new(selection.load_sample("lab", lab.dye_names()), Settings {})
}

test "each signal is what a plain calculation gets from the files" (seed: u32) {
  lab = Lab.generate(seed)
  report = load_report(lab, curve => curve.csv())
  for row, dye in lab.dyes {
    expect report.dye_name(row) == dye.name
    for column, channel in lab.channels {
      expect report.channel_name(column) == channel.name

      // An emission that's cut off takes 0.001 nm to reach 0, which the model's integral leaves
      // out.
      tolerance = dye.excitation(channel) * 0.001 / dye.emitted() + 1e-8
      signal = F64(report.signals.by_dye[row][column]) / F64(full_signal)
      expect (signal - dye.signal(channel)).abs() <= tolerance
    }
  }
}

// The same shape as another instrument would export it: with more samples, unevenly spaced, in any
// order, and in another unit and notation.
fn resampled(curve: PlainCurve, edit rng: Rng) -> Text {
  var picometers = Set.of(curve.points.map(point => point.0 * 1000))
  for _ in 0..rng.below(40) {
    picometers.add(curve.low() * 1000 + rng.below((curve.high() - curve.low()) * 1000))
  }

  // The nearest samples that there can be to each end.
  if rng.below(2) == 0 {
    picometers.extend([curve.low() * 1000 + 1, curve.high() * 1000 - 1])
  }

  unit = if curve.kind == :transmission { 1.0 } else { [1.0, 0.003, 73_000.0][rng.below(3)] }
  var rows = picometers.map(at => {
    wavelength = F64(at) / 1000.0
    "{wavelength};{curve.level(wavelength) * unit}\n"
  })

  rng.shuffle(edit rows)
  text = ["", "\u{feff}", "Golflengte;Waarde\n"][rng.below(3)] + rows.join("")
  match rng.below(3) {
    0 => text.replace(".", ",")
    1 => text.replace(";", ",")
    else => text.replace(";", "\t")
  }
}

test "but for its gaps, the report doesn't depend on how the files sample the curves" (
  seed: u32,
  sampling: u32,
) {
  lab = Lab.generate(seed)
  var rng = random.new(sampling)
  coarse = load_report(lab, curve => curve.csv())
  fine = load_report(lab, curve => resampled(curve, edit rng))
  expect without_gaps(fine.warnings) == without_gaps(coarse.warnings)

  // A signal that's halfway between two hundred-millionths may be rounded either way.
  for dye, row in coarse.signals.by_dye {
    for channel, signal in row {
      expect (fine.signals.by_dye[dye][channel] - signal).abs() <= 1
    }
  }

  if fine.signals == coarse.signals {
    expect without_gaps(fine.lines()) == without_gaps(coarse.lines())
  }
}

// The steps and the percentages are on each side of what makes a gap, and some are noise.
test "a curve's widest gap is found among its file's rows, in any order and unit" (
  seed: u32,
  kind: Kind,
) {
  var rng = random.new(seed), at = 300, points: List<(Int, Int)> = [(299, 100)]
  for _ in 0..1 + rng.below(8) {
    points.push((at, [-4, -1, 0, 0, 1, 2, 28, 29, 30, 99, 100][rng.below(11)]))
    at += [1, 50, 51, 51, 120][rng.below(5)]
  }

  unit = if kind == :transmission { 0.01 } else { [1.0, 0.003, 730.0][rng.below(3)] }
  var rows = points.map(((wavelength, percent)) => "{wavelength},{F64(percent) * unit}\n")
  rng.shuffle(edit rows)

  report =
    load_report(flat_lab(), curve => if curve.kind == kind { rows.join("") } else { curve.csv() })
  expect report.warnings.filter(warning => is_about_gap(warning)).join("")
    == (PlainCurve { name: "X", kind, points }.gap_warning() else "")
}

// Near the top, the readings differ by as little as 1 in 100,000. Some of the others are noise.
test "absorption is warned of exactly if no reading is higher than one at an end" (seed: u32) {
  var rng = random.new(seed)
  levels = [-4_000, 0, 50_000, 99_999, 100_000]
  var counts = List.filled_by(2 + rng.below(4), _ => levels[rng.below(levels.size)])
  counts[rng.below(counts.size)] = 100_000
  unit = [1.0, 0.003, 0.7][rng.below(3)]
  var rows = List.filled_by(counts.size, i => "{480 + 10 * i}.5,{F64(counts[i]) * unit}\n")
  rng.shuffle(edit rows)

  report = load_report(flat_lab(), curve => if curve.kind == :absorption {
    rows.join("")
  } else {
    curve.csv()
  })

  ends = [0, counts.size - 1].filter(i => counts[i] == 100_000)
  expect report.warnings.filter_map(
    warning => warning.cut_text(" is highest at ").1.map(rest => Text(rest.cut(',').0))
  ) == ends.first_items(1).map(i => "{480 + 10 * i}.5 nm")
}

fn is_about_gap(line: Str) -> Bool { line.contains(" has no readings between ") }

fn without_gaps(lines: [Text]) -> List<Text> { lines.filter(line => not is_about_gap(line)) }

// One dye and one channel, whose curves are all flat and all called X.
fn flat_lab() -> Lab {
  [absorption, emission, filter] = Kind.all.map(kind => PlainCurve {
    name: "X",
    kind,
    points: [(300, 100), (900, 100)],
  }) else panic("there are three kinds")

  Lab {
    dyes: [PlainDye { name: "X", absorption, emission }],
    channels: [PlainChannel { name: "C", lasers: [488], filters: [filter] }],
  }
}
