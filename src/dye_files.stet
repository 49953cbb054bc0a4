// The rules for a dye's absorption or emission, whose readings may be in any unit.
import ./curves { Sample }
import ./readings { Reading, readings_in, separator_of }
import ./sheets { Mistake, Row }

// Returns each reading as a share of the highest.
pub fn samples_in(text: Str) -> List<Sample> {
  separator = separator_of(text)
  rows = sheets.rows(text, separator)
  readings = readings_in(rows)

  // Commas between cells go with a decimal point, and semicolons with a decimal comma. Any other
  // mark may be between thousands.
  if separator != ',' { check_not_thousands(readings, ".") }
  if separator != ';' { check_not_thousands(readings, ",") }

  full_scale = peak(readings)
  readings.map(reading => reading.scaled(full_scale))
}

// Fails if `mark` could be between thousands wherever it's used, and that would give another curve.
fn check_not_thousands(readings: [Reading], mark: Str) {
  var doubtful: Row? = none, has_unmarked = false
  for reading in readings {
    [wavelength, value] = reading.row.cells else panic("a reading has two cells")
    if wavelength.contains(mark) { return }
    if value.contains(mark) {
      if not could_be_thousands(value, mark) { return }
      if doubtful is none { doubtful = reading.row }
    } else if reading.value != 0.0 {
      has_unmarked = true
    }
  }

  if has_unmarked and doubtful is some(row) {
    value = row.cells[1]
    fail row.ambiguous(value, value.replace(mark, ""), "{value}0")
  }
}

// True for 25.000, and not for 0.250, 25.00 or 2500.000.
fn could_be_thousands(number: Str, mark: Str) -> Bool {
  (before, some(after)) = number.cut_text(mark) else return false
  before.to_int() is some(thousands)
    and thousands is -999..=-1 | 1..=999
    and after.size == 3
    and after.bytes.all(byte => byte.is_digit())
}

fn peak(readings: [Reading]) -> F64 {
  if readings.max_by(reading => reading.value) is some(top) and top.value > 0.0 { return top.value }
  fail Mistake { message: "no reading is above 0" }
}
