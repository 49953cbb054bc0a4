// The rules for a filter, whose readings are its transmission in fractions or in percent.
import csv
import unicode
import ./curves { Sample }
import ./readings { Reading, header_of, noise, readings_in, separator_of }
import ./sheets { Mistake }

// Returns each reading as a share of the light that reaches the filter.
pub fn samples_in(text: Str) -> List<Sample> {
  separator = separator_of(text)
  check_not_density(text, separator)

  rows = sheets.rows(text, separator)
  readings = readings_in(rows)
  is_in_percent = header_of(rows) is some(header) and header.cells.any(cell => cell.contains("%"))
  if is_in_percent { check_not_fractions(readings) }

  full_scale = if is_in_percent { 100.0 } else { 1.0 }
  readings.map(reading => {
    sample = reading.scaled(full_scale)
    if sample.level > 1.0 + noise {
      advice = if is_in_percent { "" } else { ". For percentages, put a % in the header" }
      fail reading.row.mistake("a filter can't pass more than {full_scale}{advice}")
    }

    sample
  })
}

// This comes ahead of any mistake in the readings. Such a mistake can spoil the guess of a
// separator, so the usual ones are tried too.
fn check_not_density(text: Str, guessed: csv.Separator) {
  if [guessed, ',', ';', '\t'].any(separator => names_density(text, separator)) {
    fail Mistake {
      message: "its header looks like optical density. Give the filter's transmission instead",
    }
  }
}

const density_words: List<Text> = ["OD", "density", "dichtheid", "absorbance"]

// Whether the text, read with this separator, has a header with one of those words in it.
fn names_density(text: Str, separator: csv.Separator) -> Bool {
  rows = sheets.rows(text, separator, most: 1) catch _ { return false }
  header = header_of(rows) else return false
  titles = header.cells.join(" ")
  words =
    unicode.split_where(titles, char => not (unicode.is_letter(char) or unicode.is_digit(char)))
  words.any(word => density_words.any(known => unicode.equals_no_case(word, known)))
}

// Fails if a filter's percentages would do as fractions too, and that would give another curve.
fn check_not_fractions(readings: [Reading]) {
  if readings.max_by(reading => reading.value) is some(top) and 0.0 < top.value <= 1.0 + noise {
    fail Mistake {
      message: "its readings look like fractions, so write them as fractions with no % in the "
        + "header. Do that for a really dark filter too, with 0.01 for 1%",
    }
  }
}
