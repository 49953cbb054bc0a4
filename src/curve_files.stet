// Reads a curve from a file that has a wavelength and a reading in each row.
import csv
import unicode
import ./curves { Curve, Kind, Nanometers, Sample, Span }
import ./sheets { Mistake, Row }

// A noisy instrument reads a little below 0, or above 100%. This much of the full scale is taken
// for noise, and more than that for a mistake.
const noise = 0.05

// Rounding makes 0.91 - 0.9 a little more than 0.01, and 0.035 / 0.7 a little more than 0.05.
const margin = 1e-12

data Reading { row: read Row, wavelength: Nanometers, value: F64 }

pub fn parse(name: Str, kind: Kind, text: Str) -> Curve {
  claim if succeeds {
    result.span == result.measured and result.name == name and result.kind == kind
  }

  separator = separator_of(text)

  // Broken readings can spoil the guess of a separator, and this comes ahead of them.
  if kind == :transmission and [separator, ',', ';', '\t'].any(each => names_density(text, each)) {
    fail Mistake {
      message: "its header looks like optical density. Give the filter's transmission instead",
    }
  }

  rows = sheets.rows(text, separator)
  header = if rows.first() is some(first) and is_header(first) { rows[..1] } else { rows[..0] }
  readings = readings_in_order(rows[header.size..])
  if readings.size < 2 {
    fail Mistake { message: "a curve needs at least two wavelengths" }
  }

  // Commas between cells go with a decimal point, and semicolons with a decimal comma. Any other
  // mark may be between thousands, though never in a filter's readings.
  if kind != :transmission {
    if separator != ',' { check_not_thousands(readings, ".") }
    if separator != ';' { check_not_thousands(readings, ",") }
  }

  is_in_percent = header.any(row => row.cells.any(cell => cell.contains("%")))
  if kind == :transmission and is_in_percent { check_not_fractions(readings) }
  full_scale = match kind {
    :absorption | :emission => peak(readings)
    :transmission => if is_in_percent { 100.0 } else { 1.0 }
  }

  samples = readings.map(reading => {
    level = reading.value / full_scale
    if level < -noise - margin {
      fail reading.row.mistake("{reading.value} is too far below 0 to be noise")
    }

    if level > 1.0 + noise {
      advice = if is_in_percent { "" } else { ". For percentages, put a % in the header" }
      fail reading.row.mistake("a filter can't pass more than {full_scale}{advice}")
    }

    Sample { wavelength: reading.wavelength, level }
  })

  // Cutting off noise changes levels and adds samples, so a gap is looked for without that.
  Curve.new(name, kind, without_noise(samples), widest_gap(samples))
}

// Whether two neighbors are too far apart, and too different, to trust the line between them.
fn is_gap(before: Sample, after: Sample) -> Bool {
  after.wavelength - before.wavelength > 50 and (after.level - before.level).abs() > 0.01 + margin
}

// Of gaps that are equally wide, it returns the first.
fn widest_gap(samples: [Sample]) -> Span? {
  var widest: Span? = none
  for i in 1..samples.size {
    (before, after) = (samples[i - 1], samples[i])
    if not is_gap(before, after) { continue }
    gap = Span { low: before.wavelength, high: after.wavelength }
    if widest is some(other) and other.high - other.low >= gap.high - gap.low { continue }
    widest = gap
  }

  widest
}

// Cuts the line through the samples off at 0 and at 1. It gets a sample on each side of where it
// crosses one of those, since moving only its ends would tilt it.
fn without_noise(samples: [Sample]) -> List<Sample> {
  var points = copy samples
  for i in 1..samples.size {
    (before, after) = (samples[i - 1], samples[i])
    for bound in [0.0, 1.0] {
      if not (min(before.level, after.level) < bound < max(before.level, after.level)) { continue }
      share = (bound - before.level) / (after.level - before.level)
      steps = (after.wavelength - before.wavelength).units
      below = before.wavelength
        + Nanometers.units((share * F64(steps)).floor().to_int_clamped(0, steps - 1))
      for wavelength in [below, below + curves.step] {
        points.push(Sample { wavelength, level: curves.level_between(before, after, wavelength) })
      }
    }
  }

  // The sort is stable, so where two are at one wavelength, the one that was measured is kept.
  points.sort_by_int(point => point.wavelength.units)
  points.dedup_by(point => point.wavelength)
  points.map(point => Sample { ..point, level: point.level.clamp(0.0, 1.0) })
}

const blanks = ascii_set(" \t")

// Only the rows of numbers have a say, since a header's words may have any punctuation in them.
fn separator_of(text: Str) -> csv.Separator {
  lines = text.trim_prefix("\u{feff}").lines()
  numbers = lines.filter(line => begins_like_number(line.trim_prefix("\""))).join("\n")

  // Tabs beside a semicolon or a comma only line up the columns.
  unpadded = numbers.split(';').map(part => part.trim_chars(blanks)).join(";")
  csv.guess_separator(unpadded.split(',').map(part => part.trim_chars(blanks)).join(","))
}

// A first row with a mistyped wavelength, such as 4O0, isn't a header.
fn is_header(row: Row) -> Bool { not begins_like_number(row.cells[0]) }

const density_words: List<Text> = ["OD", "density", "dichtheid", "absorbance"]

// Whether the text, read with this separator, has a header with one of those words in it.
fn names_density(text: Str, separator: csv.Separator) -> Bool {
  rows = sheets.rows(text, separator, most: 1) catch _ { return false }
  header = rows.first_where(row => is_header(row)) else return false
  titles = header.cells.join(" ")
  words =
    unicode.split_where(titles, char => not (unicode.is_letter(char) or unicode.is_digit(char)))
  words.any(word => density_words.any(known => unicode.equals_no_case(word, known)))
}

fn begins_like_number(text: Str) -> Bool {
  for char in text.chars {
    if not (char.is_space() or char is '+' | '-' | '−' | '.' | ',') { return char.is_digit() }
  }

  false
}

// Many instruments scan from red to blue, so the rows may come in any order.
fn readings_in_order(rows: [Row]) -> List<Reading> {
  var readings = List<Reading>()
  for row in rows {
    [wavelength, value] = row.cells else fail row.mistake("expected a wavelength and one reading")
    readings.push(Reading { row, wavelength: row.wavelength(wavelength), value: row.number(value) })
  }

  readings.sort_by_int(reading => reading.wavelength.units)
  for i in 1..readings.size {
    if readings[i].wavelength == readings[i - 1].wavelength {
      fail readings[i].row.mistake("this wavelength is also on line {readings[i - 1].row.line}")
    }
  }

  readings
}

// Fails if `mark` could be between thousands wherever it's used, and that would give another curve.
fn check_not_thousands(readings: [Reading], mark: Str) {
  var doubtful: Row? = none, has_unmarked = false
  for reading in readings {
    [wavelength, value] = reading.row.cells else panic("a reading has two cells")
    if wavelength.contains(mark) { return }
    if value.contains(mark) {
      if not could_be_thousands(value, mark) { return }
      if doubtful is none { doubtful = reading.row }
    } else if reading.value != 0.0 {
      has_unmarked = true
    }
  }

  if has_unmarked and doubtful is some(row) {
    value = row.cells[1]
    fail row.ambiguous(value, value.replace(mark, ""), "{value}0")
  }
}

// True for 25.000, and not for 0.250, 25.00 or 2500.000.
fn could_be_thousands(number: Str, mark: Str) -> Bool {
  (before, some(after)) = number.cut_text(mark) else return false
  before.to_int() is some(thousands)
    and thousands is -999..=-1 | 1..=999
    and after.size == 3
    and after.bytes.all(byte => byte.is_digit())
}

// Fails if a filter's percentages would do as fractions too, and that would give another curve.
fn check_not_fractions(readings: [Reading]) {
  if readings.max_by(reading => reading.value) is some(top) and 0.0 < top.value <= 1.0 + noise {
    fail Mistake {
      message: "its readings look like fractions, so write them as fractions with no % in the "
        + "header. Do that for a really dark filter too, with 0.01 for 1%",
    }
  }
}

fn peak(readings: [Reading]) -> F64 {
  if readings.max_by(reading => reading.value) is some(top) and top.value > 0.0 { return top.value }
  fail Mistake { message: "no reading is above 0" }
}
