// Generated facilities, and a plain model of what the program should find in them. The model
// follows README.md and NOTES.md, and uses none of the program's code.
import random { Rng }
import ./curves { Kind }

// Whole nanometers in rising order, each with a whole percentage. A dye's peak is 100.
pub data PlainCurve { name: Text, kind: Kind, points: List<(Int, Int)> }
pub data PlainDye { name: Text, absorption: PlainCurve, emission: PlainCurve }
pub data PlainChannel { name: Text, lasers: List<Int>, filters: List<PlainCurve> }
pub data Lab { dyes: List<PlainDye>, channels: List<PlainChannel> }

pub fn Lab.generate(seed: u32) -> Lab {
  var rng = random.new(seed)
  dyes = List.filled_by(1 + rng.below(4), i => PlainDye {
    name: "D{i}",
    absorption: any_curve(edit rng, "D{i}", :absorption),
    emission: any_curve(edit rng, "D{i}", :emission),
  })

  // Channels often share a filter. Six channels take two rows of close-ups.
  filters = List.filled_by(5, i => any_curve(edit rng, "F{i}", :transmission))
  channels = List.filled_by(pick(edit rng, [1, 2, 3, 4, 6]), i => {
    laser = 440 + 20 * rng.below(8)
    PlainChannel {
      name: "C{i}",
      lasers: List.filled_by(1 + rng.below(2), nth => laser + 41 * nth),
      filters: List.filled_by(1 + rng.below(2), _ => filters[rng.below(5)]),
    }
  })

  Lab { dyes, channels }
}

fn pick(edit rng: Rng, choices: [Int]) -> Int { choices[rng.below(choices.size)] }

// Most wavelengths are round, so that curves often end at a laser, or where another curve does.
fn any_curve(edit rng: Rng, name: Str, kind: Kind) -> PlainCurve {
  var points = List<(Int, Int)>(), at = 420 + 20 * rng.below(7)
  for _ in 0..2 + rng.below(4) {
    points.push((at, pick(edit rng, [0, 0, 1, 10, 45, 80, 100])))
    at += pick(edit rng, [1, 7, 20, 20, 40, 60])
  }

  if kind != :transmission { points[rng.below(points.size)].1 = 100 }

  // Either end may go on to be measured far beyond all the light.
  if rng.below(2) == 0 { points = [(300, 0), (points[0].0 - 20, 0)] + points }
  if rng.below(2) == 0 { points += [(at, 0), (900, 0)] }
  PlainCurve { name, kind, points }
}

pub fn Lab.dye_names(self) -> List<Text> { @dyes.map(dye => dye.name) }

pub fn PlainCurve.low(self) -> Int { @points[0].0 }

pub fn PlainCurve.high(self) -> Int { @points[@points.size - 1].0 }

// From 0 to 1, at any wavelength.
pub fn PlainCurve.level(self, at: F64) -> F64 {
  nearest = at.clamp(F64(@low()), F64(@high()))
  if @kind == :emission and at != nearest {
    return @level(nearest) * max(1.0 - (at - nearest).abs() / 0.001, 0.0)
  }

  if at <= F64(@low()) { return F64(@points[0].1) / 100.0 }
  for i in 1..@points.size {
    ((low, from), (high, to)) = (@points[i - 1], @points[i])
    if at <= F64(high) {
      return (F64(from) + F64(to - from) * (at - F64(low)) / F64(high - low)) / 100.0
    }
  }

  F64(@points[@points.size - 1].1) / 100.0
}

// Two points in each nanometer, placed as Gauss found, are exact for a product of three lines.
pub fn integral(low: Int, high: Int, level: fn(F64) -> F64) -> F64 {
  offset = 0.5 / F64(3).sqrt()
  var sum = 0.0
  for at in low..high {
    sum += (level(F64(at) + 0.5 - offset) + level(F64(at) + 0.5 + offset)) / 2.0
  }

  sum
}

pub fn PlainDye.emitted(self) -> F64 {
  integral(@emission.low(), @emission.high(), at => @emission.level(at))
}

pub fn PlainDye.excitation(self, channel: PlainChannel) -> F64 {
  channel.lasers.sum(laser => @absorption.level(F64(laser)))
}

// The dye's light at one wavelength, once it has passed the channel's filters.
pub fn PlainDye.light(self, channel: PlainChannel, at: F64) -> F64 {
  var light = @emission.level(at)
  for filter in channel.filters { light *= filter.level(at) }
  light
}

// How much of that light there is from `low` to `high`.
pub fn PlainDye.passed(self, channel: PlainChannel, low: F64, high: F64) -> F64 {
  integral(@emission.low(), @emission.high(), at => {
    if low <= at <= high { @light(channel, at) } else { 0.0 }
  })
}

pub fn PlainDye.signal(self, channel: PlainChannel) -> F64 {
  passed = integral(@emission.low(), @emission.high(), at => @light(channel, at))
  @excitation(channel) * passed / @emitted()
}

pub fn PlainCurve.csv(self) -> Text {
  // A really dark filter has to be given in fractions.
  if @points.map(point => point.1).max() == 1 {
    return "nm,T\n" + @points.map(((at, percent)) => "{at},{F64(percent) / 100.0}\n").join("")
  }

  "nm,%\n" + @points.map(((at, percent)) => "{at},{percent}\n").join("")
}

// The path and the text of each file in the folder lab/.
pub fn Lab.files(self) -> List<(Text, Text)> { @files_written_by(curve => curve.csv()) }

pub fn Lab.files_written_by(self, csv: fn(PlainCurve) -> Text) -> List<(Text, Text)> {
  var files = Map<Text, Text>(), list = "channel,lasers,filters\n"
  for dye in @dyes {
    files["lab/dyes/{dye.name}/absorption.csv"] = csv(dye.absorption)
    files["lab/dyes/{dye.name}/emission.csv"] = csv(dye.emission)
  }

  for channel in @channels {
    lasers = channel.lasers.map(laser => "{laser}").join("+")
    list.add("{channel.name},{lasers},{channel.filters.map(filter => filter.name).join("+")}\n")
    for filter in channel.filters { files["lab/filters/{filter.name}.csv"] = csv(filter) }
  }

  files["lab/channels.csv"] = list
  files.map((path, text) => (path, text))
}

// The wavelengths across which a curve has to be measured.
pub fn Lab.needed(self, kind: Kind) -> (F64, F64) {
  var ends = List<F64>()
  if kind == :absorption {
    for channel in @channels { ends += channel.lasers.map(laser => F64(laser)) }
  } else {
    lit = @dyes.map(dye => dye.emission) + @channels.flat_map(channel => channel.filters)
    for curve in lit {
      for i in 1..curve.points.size {
        ((low, from), (high, to)) = (curve.points[i - 1], curve.points[i])
        if from > 0 or to > 0 { ends += [F64(low), F64(high)] }
      }
    }

    // A glow that's cut off goes on a little further.
    for dye in @dyes {
      for (end, beyond) in [(dye.emission.low(), -0.001), (dye.emission.high(), 0.001)] {
        if dye.emission.level(F64(end)) > 0.0 { ends.push(F64(end) + beyond) }
      }
    }
  }

  (ends.min() else panic("there's a laser"), ends.max() else panic("there's a dye"))
}

pub fn Lab.shortfall_warning(self, curve: PlainCurve) -> Text? {
  (low, high) = @needed(curve.kind)
  var guesses = ""
  if low < F64(curve.low()) { guesses.add(" Below that it's {guess(curve, curve.low())}.") }
  if high > F64(curve.high()) {
    guesses.add(" Above that it's {guess(curve, curve.high())}.")
  }

  if guesses.is_empty() { return none }
  "The {curve.kind.name} of {curve.name} was only measured from {curve.low()} to {curve.high()} nm.{guesses}"
}

fn guess(curve: PlainCurve, end: Int) -> Text {
  percent = (curve.level(F64(end)) * 100.0).round()
  if percent == 0.0 { return "taken as 0" }
  if curve.kind == :emission { return "taken as 0, though it ends at {percent}.0%" }
  "held at {percent}.0%"
}

pub fn PlainCurve.gap_warning(self) -> Text? {
  var gaps = List<(Int, Int)>()
  for i in 1..@points.size {
    ((low, from), (high, to)) = (@points[i - 1], @points[i])
    if high - low > 50 and (to - from).abs() > 1 { gaps.push((low, high)) }
  }

  gaps.sort_by(((low, high)) => (low - high, low))
  (start, end) = try gaps.first()
  "The {@kind.name} of {@name} has no readings between {start} and {end} nm. It's taken to be a straight line there."
}

fn PlainCurve.peak_warning(self) -> Text? {
  if @kind != :absorption { return none }
  highest = @points.map(point => point.1).max()
  (end, _) = try [@points[0], @points[@points.size - 1]].first_where(point => point.1 == highest)
  "The absorption of {@name} is highest at {end} nm, where its readings end. If it peaks beyond that, its signals are too high."
}

// Each dye's, and then each filter's, once.
pub fn Lab.warnings(self) -> List<Text> {
  of_dyes = @dyes.flat_map(dye => [dye.absorption, dye.emission])
  var warnings = List<Text>()
  for curve in of_dyes + @channels.flat_map(channel => channel.filters) {
    if @shortfall_warning(curve) is some(warning) { warnings.push_unique(warning) }
    if curve.gap_warning() is some(warning) { warnings.push_unique(warning) }
    if curve.peak_warning() is some(warning) { warnings.push_unique(warning) }
  }

  warnings
}
