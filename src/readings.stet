// What a dye's file and a filter's have in common: a wavelength and a reading in each row, under an
// optional header.
import csv
import ./curves { Nanometers, Sample }
import ./sheets { Mistake, Row }

// A noisy instrument reads a little below 0, or above 100%. This much of the full scale is taken
// for noise, and more than that for a mistake.
pub const noise = 0.05

// Rounding makes 0.91 - 0.9 a little more than 0.01, and 0.035 / 0.7 a little more than 0.05.
pub const margin = 1e-12

const blanks = ascii_set(" \t")

// Only the rows of numbers have a say, since a header's words may have any punctuation in them.
pub fn separator_of(text: Str) -> csv.Separator {
  lines = text.trim_prefix("\u{feff}").lines()
  numbers = lines.filter(line => begins_like_number(line.trim_prefix("\""))).join("\n")

  // Tabs beside a semicolon or a comma only line up the columns.
  unpadded = numbers.split(';').map(part => part.trim_chars(blanks)).join(";")
  csv.guess_separator(unpadded.split(',').map(part => part.trim_chars(blanks)).join(","))
}

// A first row with a mistyped wavelength, such as 4O0, isn't a header.
pub fn header_of(rows: [Row]) -> read Row? {
  rows.first_items(1).first_where(row => not begins_like_number(row.cells[0]))
}

fn begins_like_number(text: Str) -> Bool {
  for char in text.chars {
    if not (char.is_space() or char is '+' | '-' | '−' | '.' | ',') { return char.is_digit() }
  }

  false
}

pub data Reading { row: read Row, wavelength: Nanometers, value: F64 }

// Returns the readings below any header, by wavelength. Many instruments scan from red to blue, so
// the rows may come in any order.
pub fn readings_in(rows: [Row]) -> List<Reading> {
  first = if header_of(rows) is none { 0 } else { 1 }
  var readings = List<Reading>()
  for row in rows[first..] {
    [wavelength, value] = row.cells else fail row.mistake("expected a wavelength and one reading")
    readings.push(Reading { row, wavelength: row.wavelength(wavelength), value: row.number(value) })
  }

  readings.sort_by_int(reading => reading.wavelength.units)
  for i in 1..readings.size {
    if readings[i].wavelength == readings[i - 1].wavelength {
      fail readings[i].row.mistake("this wavelength is also on line {readings[i - 1].row.line}")
    }
  }

  if readings.size < 2 {
    fail Mistake { message: "a curve needs at least two wavelengths" }
  }

  readings
}

// The reading as a share of the full scale, with any noise still in it.
pub fn Reading.scaled(self, full_scale: F64) -> Sample {
  level = @value / full_scale
  if level < -noise - margin { fail @row.mistake("{@value} is too far below 0 to be noise") }
  Sample { wavelength: @wavelength, level }
}
