// These go through `parse`, and so test readings.stet, dye_files.stet and filter_files.stet too.
import random
import ./fixtures { curve, nm, span }

fn refusal(kind: Kind, text: Str) -> Text {
  _ = parse("X", kind, text) catch e { return e.message }
  "accepted"
}

test "English and Dutch spreadsheets, and an instrument's export, give the same curve" {
  text = each(
    "nm,T\n500,0.25\n510,1\n",
    "500,0.25\n510,1",
    "\u{feff}Golflengte;Transmissie\r\n500,0;0,25\r\n510,0;1\r\n;\r\n",
    "500;0,25\n510;1\n",
    "nm\t%T\n510\t100\t\n500\t2.5e1\t\n",
    "nm, T (%)\n500,\"25,0\"\n\n510, 100\n",
  )
  expect parse("X", :transmission, text) == curve(:transmission, [(500, 0.25), (510, 1.0)])
}

test "a dye's curve is scaled to its peak, and a filter's isn't" {
  text = "500,0.125\n510,0.5\n"
  expect parse("X", :emission, text) == curve(:emission, [(500, 0.25), (510, 1.0)])
  expect parse("X", :transmission, text) == curve(:transmission, [(500, 0.125), (510, 0.5)])
}

test "a little noise is cut off" {
  parsed = parse("X", :transmission, "nm,%\n500,-0.3\n510,100.4\n")
  expect parsed.measured == span(500, 510)
  expect parsed.level_at(500) == 0.0 and parsed.level_at(500.029) == 0.0
  expect parsed.level_at(505).is_near(0.5005, 1e-12)
  expect parsed.level_at(509.961) == 1.0 and parsed.level_at(510) == 1.0
}

test "noise of exactly 5% of a dye's peak is cut off" {
  expect refusal(:emission, "300,0\n480,-0.035\n510,0.7\n550,0\n1100,0\n") == "accepted"
}

type Peak = Int where 1 <= it <= 9999

test "in any unit, a dye's reading is noise down to 5% of its peak below 0, and no further" (
  peak: Peak,
) {
  (kind, power) = (each(Kind.absorption, Kind.emission), each(-6..=2))
  top = "510,{peak}e{power}"
  expect refusal(kind, "500,-{peak * 5}e{power - 2}\n{top}") == "accepted"
  expect refusal(kind, "500,-{peak * 5_000_001}e{power - 8}\n{top}").contains("too far below 0")
}

test "each mistake is explained, with its line" {
  expect refusal(:emission, each("", "nm,T\n", "500,1\n"))
    == "a curve needs at least two wavelengths"
  expect refusal(:emission, "500,0\n510,0\n") == "no reading is above 0"
  expect refusal(:emission, "4O0,1\n510,1\n") == "line 1: \"4O0\" isn't a number"
  expect refusal(:emission, "500,1\n510,inf\n") == "line 2: \"inf\" isn't a number"
  expect refusal(:emission, "500,1\n510,0,5\n") == "line 2: expected a wavelength and one reading"
  expect refusal(:emission, "500,1\n510,\n") == "line 2: expected a wavelength and one reading"
  expect refusal(:emission, "500,1\n510,1\n500,2\n") == "line 3: this wavelength is also on line 1"
  expect refusal(:emission, "500,1\n510,-0.5\n") == "line 2: -0.5 is too far below 0 to be noise"
  expect refusal(:emission, "0.5,1\n0.6,1\n")
    == "line 1: 0.5 isn't a wavelength in nanometers, from 100 to 10000"
  expect refusal(:transmission, "500,0\n510,93\n")
    == "line 2: a filter can't pass more than 1. For percentages, put a % in the header"
  expect refusal(:transmission, "nm,%\n500,0\n510,930\n")
    == "line 3: a filter can't pass more than 100"
  expect refusal(:emission, "500,\"1\n").contains("line 1")
}

// In tenths of a percent, with as much noise as is allowed.
type Passed = Int where -50 <= it <= 1050

test "a filter is read as meant in either unit, unless a % header could be hiding fractions" (
  drawn: List<Passed>,
) {
  peak = each(-1, 0, 1, 10, 11, 900, 1000, 1050)
  header = each("nm,%T", "nm,T (%)", "% passed")
  passed = drawn.map(tenths => min(tenths, peak)) + [peak, -50]
  (fractions, percents) = (rows_of(passed, 1000.0), rows_of(passed, 10.0))
  meant = area_of(:transmission, "nm,T\n{fractions}")

  // Where nothing passes, the unit makes no difference.
  if peak > 0 {
    expect refusal(:transmission, "{header}\n{fractions}").contains("look like fractions")
  } else {
    expect area_of(:transmission, "{header}\n{fractions}") == 0.0 and meant == 0.0
  }

  if 0 < peak <= 10 {
    expect refusal(:transmission, "{header}\n{percents}").contains("look like fractions")
  } else {
    expect (area_of(:transmission, "{header}\n{percents}") - meant).abs() < 1e-9
  }
}

fn rows_of(values: [Int], divisor: F64) -> Text {
  List.filled_by(values.size, i => "{500 + i},{F64(values[i]) / divisor}\n").join("")
}

test "a % in the header is doubted up to a reading of 1.05, and only in a filter's file" {
  expect refusal(:transmission, "nm,%\n500,0\n510,1.05\n").contains("look like fractions")
  expect refusal(:transmission, "nm,%\n500,0\n510,1.0501\n") == "accepted"
  expect refusal(each(:absorption, :emission), "nm,%\n500,0\n510,0.9\n") == "accepted"
}

// Each neighbor of the word comes with whether it's a letter or a digit.
test "a filter is refused for a word of density that stands alone, whatever its readings" (
  seed: u32,
) {
  var rng = random.new(seed)
  neighbors = [
    ("", false),
    (" ", false),
    ("_", false),
    ("-", false),
    (" (%)", false),
    ("\u{a0}", false),
    ("·", false),
    (".", false),
    ("s", true),
    ("X", true),
    ("1", true),
    ("é", true),
    ("λ", true),
  ]
  ((before, joins_before), (after, joins_after)) =
    (neighbors[rng.below(neighbors.size)], neighbors[rng.below(neighbors.size)])
  var word = ""
  for letter in each("od", "density", "dichtheid", "absorbance").bytes {
    word.push_char(Char(if rng.below(2) == 0 { letter } else { letter.upper_ascii() }))
  }

  title = "\"Optical{[" ", "\n"][rng.below(2)]}{before}{word}{after}\""
  header = ["nm,{title}", "{title},T", "\u{feff}\n,\nnm,T,{title}"][rng.below(3)]
  rows = each("500,0\n510,1", "500,0\n510,6", "500,-1\n510,1", "500,1\n500,x", "500,\"1", "")
  text = "{header}\n{rows}".replace(",", [",", ";", "\t"][rng.below(3)])
  plain = text.replace(word, "Q")
  if joins_before or joins_after {
    expect refusal(:transmission, text) == refusal(:transmission, plain)
  } else {
    expect refusal(:transmission, text).contains("optical density")
  }

  for kind in [Kind.absorption, Kind.emission] {
    expect refusal(kind, text) == refusal(kind, plain)
  }
}

test "a quoted header of density is found above readings that don't show the separator" {
  expect refusal(:transmission, "\"nm\";\"OD\"\n{each("500;\"1", "")}").contains("optical density")
}

test "damaged input is refused, or gives levels from 0 to 1" (kind: Kind, edits: List<(u8, u8)>) {
  var bytes = copy "nm;%T\n500,5;1e-2\n\"510\";99\n520;-0,1\n".bytes
  for (position, byte) in edits { bytes[Int(position) % bytes.size] = byte }
  parsed = parse("X", kind, bytes.utf8_lossy()) catch _ { return }
  for point in curves.corners([parsed], parsed.span) { expect 0.0 <= parsed.level_at(point) <= 1.0 }
}

test "a first row isn't taken for a header because of a sign or an unseen space" {
  start = each("+", "\u{a0}")
  expect parse("X", :transmission, "{start}520,1\n500,0\n550,0\n")
    == curve(:transmission, [(500, 0.0), (520, 1.0), (550, 0.0)])
  expect refusal(:transmission, "-520,1\n500,0\n550,0\n")
    == "line 1: -520 isn't a wavelength in nanometers, from 100 to 10000"
}

test "a row of numbers counts the same wherever it is in the file" {
  space = each("", " ", "\u{a0}", "\u{2009}")
  sign = each("", "+", "-", "\u{2212}")
  number = each("520", "0520", "520,5", "5.2E+02", ".52e3", ",52e3")
  row = "\"{space}{sign}{number}\";1\n"
  (first, last) = ("{row}500;0\n550;0\n", "500;0\n550;0\n{row}")
  expect refusal(:transmission, first) == refusal(:transmission, last).replace("line 3", "line 1")
  if refusal(:transmission, last) == "accepted" {
    expect parse("X", :transmission, first) == parse("X", :transmission, last)
  }
}

test "a comma in a Dutch file's header isn't taken for its separator" {
  header = each("Golflengte, nm;Transmissie, %", "BP525, in %")
  expect parse("X", :transmission, "{header}\n500;25,0\n510;100,0\n")
    == curve(:transmission, [(500, 0.25), (510, 1.0)])
}

test "the words in a header have no say in how the rows are split" (titles: [List<u8>; 2]) {
  (separator, mark) = each((",", "."), (";", ","), (";", "."), ("\t", ","), ("\t", "."))
  ending = each("\n", "{separator}\r\n")
  quote = each("", "\"")
  words = [" nm", ",", ";", "|", " 0,5", " 488", "\n(air)"]
  header = titles.map(picks => {
    title = "Title" + picks.map(pick => words[Int(pick) % words.size]).join("")
    if title.contains(separator) or title.contains("\n") { "\"{title}\"" } else { title }
  })

  var text = header.join(separator) + "\n"
  for row in [["500", "0.25"], ["510", "1.0"]] {
    text.add(row.map(cell => "{quote}{cell.replace(".", mark)}{quote}").join(separator) + ending)
  }

  expect parse("X", :transmission, text) == curve(:transmission, [(500, 0.25), (510, 1.0)])
}

test "a count with a mark between its thousands isn't read as a thousandth of that" {
  expect refusal(:emission, "500;987\n510;25.000\n520;640\n")
    == "line 2: 25.000 could mean 25000 or 25.0000. Write it as one of those"
  expect refusal(:absorption, "500,987\n510,\"1,234\"\n520,640\n")
    == "line 2: 1,234 could mean 1234 or 1,2340. Write it as one of those"
}

type Count = Int where 0 <= it <= 3000

test "a spreadsheet's counts are read as meant, or refused if their thousands are marked" (
  drawn: List<Count>,
) {
  (separator, decimal, thousands) =
    each((",", ".", ","), (";", ",", "."), ("\t", ".", ","), ("\t", ",", "."))
  (is_marked, fraction) = (each(false, true), each("", "{decimal}0", "{decimal}000"))
  counts = drawn + [0, 3000]
  var text = "", points = List<(Int, F64)>()
  for i, count in counts {
    whole = if is_marked { count.with_commas().replace(",", thousands) } else { "{count}" }
    text.add("{500 + i}{separator}\"{whole}{fraction}\"\n")
    points.push((500 + i, F64(count) / 3000.0))
  }

  if is_marked and refusal(:emission, text) != "accepted" { return }

  // If every count is marked they all shrink alike, which changes only the last bit of a level.
  parsed = parse("X", :emission, text)
  for (at, level) in points {
    expect (parsed.level_at(nm(at)) - level).abs() <= if is_marked { F64.epsilon() } else { 0.0 }
  }
}

test "three decimals are read as that wherever the file leaves no doubt" {
  text = each(
    "500,0\n510,1.125\n520,9",
    "500;0\n510;1,125\n520;9",
    "500.0;0\n510;1.125\n520;9",
    "500\t0,0\n510\t1,125\n520\t9",
    "500\t0\n510\t1.125\n520\t9.000",
  )
  expect parse("X", :emission, text) == curve(:emission, [(500, 0.0), (510, 0.125), (520, 1.0)])
  expect parse("X", :transmission, "nm;%\n500;12.500\n510;100")
    == curve(:transmission, [(500, 0.125), (510, 1.0)])
}

fn gap_in(text: Str) -> Span? { parse("X", :transmission, text).gap }

test "a gap is more than 50 nm wide, between readings that are more than 1% apart" {
  expect gap_in("500.1,0\n550.1,1\n") is none
  expect gap_in("500.1,0\n550.101,1\n") == Span { low: 500.1, high: 550.101 }
  expect gap_in("500,0.9\n600,0.91\n") is none
  expect gap_in("500,0.9\n600,0.910001\n") == span(500, 600)
}

fn area_of(kind: Kind, text: Str) -> F64 {
  parsed = parse("X", kind, text)
  curves.area_of_product([parsed], parsed.span)
}

test "a line that dips below 0 ends where it crosses, whether or not there's a sample there" {
  crossing = each("", "610,0\n")
  expect area_of(:transmission, "560,0.04\n{crossing}660,-0.04\n").is_near(1.0, 1e-9)
}

type Gap = Int where 1 <= it <= 60

test "a noisy line has the same area however finely it's sampled" (gap: Gap) {
  percents = [-4.0, -0.5, 0.0, 3.0, 60.0, 100.0, 101.0, 104.0]
  (from, to) = (percents[each(0..percents.size)], percents[each(0..percents.size)])
  rows = List.filled_by(gap + 1, i => "{500 + i},{from + (to - from) * F64(i) / F64(gap)}\n")
  coarse = area_of(:transmission, "nm,%\n{rows[0]}{rows[gap]}")
  fine = area_of(:transmission, "nm,%\n{rows.join("")}")
  expect (coarse - fine).abs() < 1e-9
}

test "blanks that line up the columns aren't taken for the separator" {
  (separator, mark) = each((",", "."), (";", ","), (";", "."))
  (before, after) = (each("", " ", "\t"), each("", " ", "\t", "\t\t", " \t"))
  between = "{before}{separator}{after}"
  header = each("", "nm{separator}T\n", "nm{between}T\n")
  expect parse("X", :transmission, "{header}500{between}0{mark}25\n510{mark}0{between}1\n")
    == curve(:transmission, [(500, 0.25), (510, 1.0)])
}
