// CSV as a spreadsheet saves it, whether in English or in Dutch, with semicolons and decimal
// commas.
import csv
import unicode
import ./curves { Nanometers }

// What's wrong with a file, in words for the person who keeps it.
pub data Mistake { message: Text }

pub data Row { line: Size, cells: List<Text> }

pub fn Row.mistake(self, message: Str) -> Mistake { Mistake { message: "line {@line}: {message}" } }

pub fn Row.ambiguous(self, cell: Str, one: Str, other: Str) -> Mistake {
  @mistake("{cell} could mean {one} or {other}. Write it as one of those")
}

// Returns the rows that aren't blank, without the spaces around a cell or the empty cells at the
// end. It reads no further once it has `most` of them.
pub fn rows(text: Str, separator: csv.Separator, most: Int = Int.max_value()) -> List<Row> {
  var reader = csv.reader(text, separator), found = List<Row>()
  while found.size < most and (reader.next() catch e { fail Mistake { message: "{e}" } }) {
    var cells = reader.row.map(cell => Text(unicode.trim(cell)))
    while cells.last() == "" { _ = cells.pop() }
    if not cells.is_empty() { found.push(Row { line: reader.line, cells }) }
  }

  found
}

pub fn Row.number(self, cell: Str) -> F64 {
  if cell.replace(",", ".").to_float() is some(number) and number.is_finite() { return number }
  fail @mistake("\"{cell}\" isn't a number")
}

pub fn Row.wavelength(self, cell: Str) -> Nanometers {
  curves.wavelength(@number(cell))
    else fail @mistake("{cell} isn't a wavelength in nanometers, from 100 to 10000")
}
