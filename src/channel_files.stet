// Reads a microscope's list of channels, which has rows such as `Green,488,BP525-50 + detector`.
import csv
import unicode
import ./curves { Nanometers }
import ./sheets { Mistake, Row }

pub data Entry { name: Text, lasers: List<Nanometers>, filters: List<Text> }

pub fn parse(text: Str) -> List<Entry> {
  rows = sheets.rows(text, csv.guess_separator(text))
  header = rows.first().map(row => row.cells.join(",").lower_ascii())
  if header != "channel,lasers,filters" {
    fail Mistake { message: "the first row has to be: channel,lasers,filters" }
  }

  var entries = List<Entry>(), names = Set<Text>()
  for row in rows[1..] {
    entry = parse_entry(row)
    if not names.add(unicode.name_key(entry.name)) {
      fail row.mistake("there's already a channel called {entry.name}")
    }

    entries.push(entry)
  }

  if entries.is_empty() { fail Mistake { message: "there are no channels" } }
  entries
}

fn parse_entry(row: Row) -> Entry {
  [name, laser_cell, filter_cell] =
    row.cells else fail row.mistake("expected a channel's name, its lasers and its filters")
  if name.is_empty() { fail row.mistake("the channel has no name") }

  var lasers = List<Nanometers>()
  for part in laser_cell.split('+') {
    laser = parse_laser(row, unicode.trim(part))
    if lasers.has(laser) { fail row.mistake("the laser {part.trim()} is listed twice") }
    lasers.push(laser)
  }

  filters = filter_cell.split('+').map(part => Text(part.trim()))
  if filters.any(filter => filter.is_empty() or filter.contains("/")) {
    fail row.mistake("a filter's name is that of its file, so it can't be empty or have a / in it")
  }

  Entry { name, lasers, filters }
}

fn parse_laser(row: Row, text: Str) -> Nanometers {
  laser = row.wavelength(text)
  (before, some(after)) = text.cut(',') else return laser
  if after.to_float() is some(number) and curves.wavelength(number) is not none {
    fail row.ambiguous(text, "{before} + {after}", "{before}.{after}")
  }

  laser
}
