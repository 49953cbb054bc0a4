// Reads a curve from a file that has a wavelength and a reading in each row.
import csv
import ./curves { Curve, Kind, Nanometers, Sample }
import ./sheets { Mistake, Row }

// A noisy instrument reads a little below 0, or above 100%. This much of the full scale is taken
// for noise, and more than that for a mistake.
const noise = 0.05

data Reading { row: read Row, wavelength: Nanometers, value: F64 }

pub fn parse(name: Str, kind: Kind, text: Str) -> Curve {
  claim if succeeds {
    result.span == result.measured and result.name == name and result.kind == kind
  }

  rows = sheets.rows(text, separator_of(text))
  header = if rows.first() is some(first) and is_header(first) { rows[..1] } else { rows[..0] }
  readings = readings_in_order(rows[header.size..])
  if readings.size < 2 {
    fail Mistake { message: "a curve needs at least two wavelengths" }
  }

  is_in_percent = header.any(row => row.cells.any(cell => cell.contains("%")))
  full_scale = match kind {
    :absorption | :emission => peak(readings)
    :transmission => if is_in_percent { 100.0 } else { 1.0 }
  }

  samples = readings.map(reading => {
    level = reading.value / full_scale
    if level < -noise {
      fail reading.row.mistake("{reading.value} is too far below 0 to be noise")
    }

    if level > 1.0 + noise {
      advice = if is_in_percent { "" } else { ". For percentages, put a % in the header" }
      fail reading.row.mistake("a filter can't pass more than {full_scale}{advice}")
    }

    Sample { wavelength: reading.wavelength, level: level.clamp(0.0, 1.0) }
  })

  Curve.new(name, kind, samples)
}

// Only the rows of numbers have a say, since a header's words may have any punctuation in them.
fn separator_of(text: Str) -> csv.Separator {
  lines = text.trim_prefix("\u{feff}").lines()
  csv.guess_separator(lines.filter(line => begins_like_number(line.trim_prefix("\""))).join("\n"))
}

// A first row with a mistyped wavelength, such as 4O0, isn't a header.
fn is_header(row: Row) -> Bool { not begins_like_number(row.cells[0]) }

fn begins_like_number(text: Str) -> Bool {
  for char in text.chars {
    if not (char.is_space() or char is '+' | '-' | '−' | '.' | ',') { return char.is_digit() }
  }

  false
}

// Many instruments scan from red to blue, so the rows may come in any order.
fn readings_in_order(rows: [Row]) -> List<Reading> {
  var readings = List<Reading>()
  for row in rows {
    [wavelength, value] = row.cells else fail row.mistake("expected a wavelength and one reading")
    readings.push(Reading { row, wavelength: row.wavelength(wavelength), value: row.number(value) })
  }

  readings.sort_by_int(reading => reading.wavelength.units)
  for i in 1..readings.size {
    if readings[i].wavelength == readings[i - 1].wavelength {
      fail readings[i].row.mistake("this wavelength is also on line {readings[i - 1].row.line}")
    }
  }

  readings
}

fn peak(readings: [Reading]) -> F64 {
  if readings.max_by(reading => reading.value) is some(top) and top.value > 0.0 { return top.value }
  fail Mistake { message: "no reading is above 0" }
}
