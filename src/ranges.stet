// The wavelengths that a visitor zooms the chart to.
import ./curves { Nanometers, Span }

// In whole nanometers.
pub type Range { low: Int, high: Int }
  claim 100 <= @low and @low + 20 <= @high and @high <= 10_000

Range is Shown {
  fn text(self) -> Text { "{@low}-{@high}" }
}

pub Range is FromText {
  misfit = "must be like 490-650: whole nanometers from 100 to 10000, "
    + "with the second at least 20 more than the first"

  fn read(text: Str) -> Range? {
    (first, second) = text.cut('-')
    Range.between(try whole_number(first), try whole_number(try second))
  }
}

fn whole_number(digits: Str) -> Int? { Int.of(try digits.parse_digits(10)) }

fn Range.between(low: Int, high: Int) -> Range? {
  claim (result is not none)
    == (100 <= low <= 10_000 and 100 <= high <= 10_000 and high - low >= 20)
  claim if result is some(range) { range.low == low and range.high == high }

  if low < 100 or high > 10_000 or high < low or high - low < 20 { return none }
  Range { low, high }
}

pub fn Range.span(self) -> Span {
  Span { low: Nanometers.units(@low * 1000), high: Nanometers.units(@high * 1000) }
}
