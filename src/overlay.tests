// Where each leak is shaded, and how large, in the emission plot and in the close-ups.
import ./chart
import ./curve_files
import ./fixtures
import ./labs { Lab, PlainChannel, PlainCurve, PlainDye, integral }
import ./leaks { Limit }
import ./pictures { DrawnPlot, Picture, Point, area_below, expect_stretch, height_of }

fn PlainCurve.curve(self) -> Curve {
  fixtures.curve(@kind, @points.map(((at, percent)) => (at, F64(percent) / 100.0)), @name)
}

fn Lab.report(self, limit: Limit) -> Report {
  dyes = @dyes.map(dye => Dye {
    name: dye.name,
    absorption: dye.absorption.curve(),
    emission: dye.emission.curve(),
  })

  channels = @channels.map(channel => {
    fixtures.channel(channel.name, channel.lasers, channel.filters.map(filter => filter.curve()))
  })

  Report.new(Optics.new(dyes, channels), limit, 1, 0)
}

// How far off an area may be: a strip half a pixel wide, and the rounding of heights to 0.1 pixel.
fn slack(plot: DrawnPlot, shape: [Point]) -> F64 {
  height_of(shape) * max(plot.pixel(), 1.0) / 2.0
    + 0.05 * (shape[shape.size - 1].wavelength - shape[0].wavelength)
}

// The light that passes the channel's filters, from the plot's left edge up to `cut`.
fn PlainDye.passed(self, channel: PlainChannel, plot: DrawnPlot, cut: F64 = 10_000.0) -> F64 {
  integral(@emission.low(), @emission.high(), at => {
    if plot.low <= at <= min(plot.high, cut) { @light(channel, at) } else { 0.0 }
  })
}

// A trace is thinned to a thousand columns across the chart, which here spans under 650 nm. So even
// in a close-up, it can leave the axis this much before the light begins.
const column_width = 0.65

fn expect_follows_light(plot: DrawnPlot, shade: [Point], dye: PlainDye, channel: PlainChannel) {
  (first, last) = (shade[0].wavelength, shade[shade.size - 1].wavelength)
  expect area_below(shade) > 0.0 and height_of(shade) >= 2.0
  expect plot.low <= first and last <= plot.high and height_of(shade) <= plot.height

  // It begins and ends where there's light, and leaves out only a faint tail.
  marks = List.filled_by(1200, i => 300.0 + F64(i) / 2.0)
    + [F64(dye.emission.low()) - 0.0005, F64(dye.emission.high()) + 0.0005]
  lit = marks.filter(at => dye.light(channel, at) > 0.0).sorted_by(at => at)
  reach = 0.5 + column_width + 2.0 * plot.pixel()
  expect lit[0] - reach <= first and last <= lit[lit.size - 1] + reach
  peak = lit.map(at => dye.light(channel, at)).max() else 0.0
  faint = peak / 100.0 * (1.0 + 1e-9)  // Light of exactly 1% may be rounded either way.
  expect lit.all(at => first - reach <= at <= last + reach or dye.light(channel, at) <= faint)

  // Its area is spread over the wavelengths as the light is. The model has none to spread if all of
  // the light is in the 0.001 nm that a cut-off glow takes to reach 0.
  whole = dye.passed(channel, plot)
  if whole == 0.0 { return }
  for step in 0..30 {
    cut = 420.0 + 13.0 * F64(step)
    expected = area_below(shade) * dye.passed(channel, plot, cut) / whole
    expect (area_below(shade, cut) - expected).abs() <= slack(plot, shade)
  }
}

// A shade that would be under two pixels high or wide is enlarged to that.
fn is_to_scale(plot: DrawnPlot, shape: [Point]) -> Bool {
  width = (shape[shape.size - 1].wavelength - shape[0].wavelength) / plot.pixel()
  height_of(shape) > 2.05 and width > 2.05
}

fn expect_area(plot: DrawnPlot, shade: [Point], expected: F64, tolerance: F64) {
  expect area_below(shade) >= expected - tolerance
  if is_to_scale(plot, shade) { expect area_below(shade) <= expected + tolerance }
}

test "in the emission plot, a shade is the part of the dye's glow that leaks" (
  seed: u32,
  is_strict: Bool,
) {
  lab = Lab.generate(seed)
  report = lab.report(if is_strict { 0 } else { 5 })
  plot = Picture.read(chart.svg(report)).emission
  expect plot.groups("leak").size == report.leaks.size
  for leak in report.leaks {
    (dye, channel) = (lab.dyes[leak.dye], lab.channels[leak.channel])
    [shade] = plot.shades(report.describe_leak(leak)) else panic("it's shaded once")
    expect_follows_light(plot, shade, dye, channel)

    full_height = height_of(plot.solid_line(plot.groups("dye")[leak.dye]))
    strongest = lab.channels.map(each => dye.excitation(each)).max() else 0.0
    expected = full_height * dye.passed(channel, plot) * dye.excitation(channel) / strongest
    expect_area(plot, shade, expected, slack(plot, shade) + expected / 1000.0)
  }
}

test "a leak is shaded in its channel's close-up and no other, with an area to match its percentage" (
  seed: u32,
  is_strict: Bool,
) {
  lab = Lab.generate(seed)
  report = lab.report(if is_strict { 0 } else { 5 })
  close_ups = Picture.read(chart.svg(report)).close_ups
  expect close_ups.map(plot => plot.title) == lab.channels.map(channel => channel.name)
  for column, plot in close_ups {
    channel = lab.channels[column]
    var lights = List<(Size, List<Point>)>()
    for leak in report.leaks.filter(leak => leak.channel == column) {
      [shade] = plot.shades(report.describe_leak(leak)) else panic("it's shaded once")
      expect_follows_light(plot, shade, lab.dyes[leak.dye], channel)
      lights.push((leak.dye, shade))
    }

    expect plot.groups("leak").size == lights.size
    if report.assignment.dye_in(column) is some(own) { lights.push((own, plot.own_light())) }

    shares = lights.map(((row, _)) => {
      dye = lab.dyes[row]
      dye.excitation(channel) * dye.passed(channel, plot) / dye.emitted()
        / F64(report.reference(row))
    })

    // The largest shape that wasn't enlarged sets the scale for the others.
    largest = lights.find_max_by(((_, shape)) => (is_to_scale(plot, shape), area_below(shape)))
      else continue
    if not is_to_scale(plot, lights[largest].1) { continue }
    for i, (_, shape) in lights {
      (ratio, unit) = (shares[i] / shares[largest], lights[largest].1)
      expect_area(
        plot,
        shape,
        ratio * area_below(unit),
        slack(plot, shape) + ratio * slack(plot, unit),
      )
    }
  }
}

test "a leak that's too faint or too narrow to draw to scale still has a shade, where it leaks" {
  // The last filter opens only in the 0.001 nm in which the glow drops to 0.
  (filter, low, high) = each(
    ("300,0\n580,0\n581,0.0001\n900,0.0001", 580.0, 600.0),
    ("300,0\n590,0\n590.005,1\n590.01,0\n900,0", 590.0, 590.0),
    ("300,0\n600,0\n600.001,1\n900,1", 600.0, 600.0),
  )
  cut_off = Dye {
    ..fixtures.dye("GFP", 490, 520),
    emission: fixtures.curve(:emission, [(500, 0.0), (520, 1.0), (600, 0.5)]),
  }

  channels = [
    fixtures.channel("Green", [490], [fixtures.band(500, 550)]),
    fixtures.channel("Red", [490], [curve_files.parse("X", :transmission, filter)]),
  ]
  report = Report.new(Optics.new([cut_off], channels), 0, 1, 0)
  [leak] = report.leaks else panic("GFP leaks into Red")
  picture = Picture.read(chart.svg(report))
  for plot in [picture.emission, picture.close_ups[1]] {
    [shade] = plot.shades(report.describe_leak(leak)) else panic("it's shaded once")
    expect area_below(shade) / plot.pixel() > 3.9
    expect (shade[0].wavelength - low).abs() < column_width + 2.0 * plot.pixel()
    expect (shade[shade.size - 1].wavelength - high).abs() < column_width + 2.0 * plot.pixel()
  }
}

// Hatching dims whatever was drawn before it, and all hatching looks alike. So a leak can only be
// told from the others if its outline comes after all the hatching.
fn expect_outlines_on_top(plot: DrawnPlot, report: Report) {
  tags = plot.source.split('<').list()
  last_hatch = tags.find_last_where(tag => tag.contains("url(#hatch)")) else return
  for leak in report.leaks {
    color = dye_color(report.optics.dyes[leak.dye])
    for shade in plot.shades(report.describe_leak(leak)) {
      expect tags[last_hatch..].any(
        tag => tag.contains("stroke=\"{color}\"") and plot.shape(tag, " points") == shade
      )
    }
  }
}

test "a leak into a wide channel that's unused doesn't bury one that matters" {
  channels = [
    fixtures.channel("Green", [490], [fixtures.band(470, 560)]),
    fixtures.channel("Red", [550], [fixtures.band(580, 700)]),
    fixtures.channel("Wide", [490, 550], [fixtures.band(450, 700)]),
  ]
  dyes = [fixtures.dye("GFP", 490, 520), fixtures.dye("Cy3", 525, 580)]
  report = Report.new(Optics.new(dyes, channels), 5, 1, 0)
  expect report.leaks.map(leak => leak.channel) == [0, 2, 2]
  expect_outlines_on_top(Picture.read(chart.svg(report)).emission, report)
}

test "in every plot, each leak's outline is on top of all the hatching" (seed: u32) {
  report = Lab.generate(seed).report(0)
  picture = Picture.read(chart.svg(report))
  for plot in [picture.emission] + picture.close_ups { expect_outlines_on_top(plot, report) }
}

// Checks that each close-up draws at least 99% of every light in it.
fn expect_uncropped(lab: Lab) {
  report = lab.report(0)
  for column, plot in Picture.read(chart.svg(report)).close_ups {
    var lights = List<(Size, List<Point>)>()
    for leak in report.leaks {
      for shade in plot.shades(report.describe_leak(leak)) { lights.push((leak.dye, shade)) }
    }

    if report.assignment.dye_in(column) is some(own) { lights.push((own, plot.own_light())) }

    for (row, shape) in lights {
      (dye, channel) = (lab.dyes[row], lab.channels[column])
      drawn = dye.passed(channel, plot, shape[shape.size - 1].wavelength + plot.pixel())
        - dye.passed(channel, plot, shape[0].wavelength - plot.pixel())
      whole = integral(dye.emission.low(), dye.emission.high(), at => dye.light(channel, at))
      expect drawn >= 0.99 * whole
    }
  }
}

type PeakWidth = Int where 1 <= it <= 20
type TailLength = Int where 30 <= it <= 250
type Wing = Int where 0 <= it <= 100

// A narrow glow at 600 nm with a faint tail on each side, and two channels that pass `wing` percent
// of the tails. The dye gets one, and leaks into the other.
fn lab_with_tails(width: PeakWidth, below: TailLength, above: TailLength, wing: Wing) -> Lab {
  glow: List<(Int, Int)> = [
    (600 - below, 1),
    (600 - width, 1),
    (600, 100),
    (600 + width, 1),
    (600 + above, 1),
  ]
  passed: List<(Int, Int)> = [
    (300, wing),
    (589, wing),
    (590, 100),
    (610, 100),
    (611, wing),
    (900, wing),
  ]
  dye = PlainDye {
    name: "D",
    absorption: PlainCurve { name: "D", kind: :absorption, points: [(480, 100), (500, 100)] },
    emission: PlainCurve { name: "D", kind: :emission, points: glow },
  }

  filter = PlainCurve { name: "F", kind: :transmission, points: passed }
  channels = List.filled_by(2, i => PlainChannel { name: "C{i}", lasers: [490], filters: [filter] })
  Lab { dyes: [dye], channels }
}

test "a close-up keeps a faint tail that's long enough to count" {
  expect_uncropped(lab_with_tails(5, 30, 250, 45))
}

test "a close-up draws nearly all of each light, whatever its shape" (
  seed: u32,
  width: PeakWidth,
  below: TailLength,
  above: TailLength,
  wing: Wing,
) {
  expect_uncropped(Lab.generate(seed))
  expect_uncropped(lab_with_tails(width, below, above, wing))
}

type RangeStart = Int where 380 <= it <= 760
type RangeWidth = Int where 20 <= it <= 400

// Half of the ranges are round, so that their edges meet lasers and the corners of curves.
data Zoom { start: RangeStart, width: RangeWidth, is_round: Bool }

fn Zoom.ends(self) -> (Int, Int) {
  step = if @is_round { 20 } else { 1 }
  (@start.round_up(step), @start.round_up(step) + @width.round_up(step))
}

fn zoomed(report: Report, low: Int, high: Int) -> Picture {
  Picture.read(chart.svg(report, fixtures.span(low, high)))
}

// Checks that the plot runs from `low` to `high`, and that no shape in it goes any further.
fn expect_cut_off(plot: DrawnPlot, low: Int, high: Int) {
  expect (plot.low - F64(low)).abs() < plot.pixel() and (plot.high - F64(high)).abs() < plot.pixel()
  for tag in plot.source.split('<') {
    for point in plot.shape(tag, " points") else [] { expect plot.has(point) }
  }
}

// `scale` is the height of a level of 1, in pixels.
fn expect_follows_curve(plot: DrawnPlot, group: Str, curve: PlainCurve, scale: F64) {
  line = plot.solid_line(group)
  expect_stretch(plot, line, F64(curve.low()), F64(curve.high()))
  for point in line {
    nearby = [-1.0, 0.0, 1.0].map(side => {
      curve.level(
        (point.wavelength + side * plot.pixel()).clamp(F64(curve.low()), F64(curve.high()))
      )
    })

    corners = curve.points
      .filter(((at, _)) => (F64(at) - point.wavelength).abs() <= plot.pixel())
      .map(((_, percent)) => F64(percent) / 100.0)
    expect (nearby + corners).any(level => level * scale <= point.level + 0.1)
    expect (nearby + corners).any(level => level * scale >= point.level - 0.1)
  }
}

test "zoomed plots show the range from edge to edge, on the usual vertical scale" (
  seed: u32,
  zoom: Zoom,
) {
  (lab, (low, high)) = (Lab.generate(seed), zoom.ends())
  Picture { absorption, emission, .. } = zoomed(lab.report(0), low, high)
  for plot in [absorption, emission] { expect_cut_off(plot, low, high) }
  for i, dye in lab.dyes {
    expect_follows_curve(absorption, absorption.groups("dye")[i], dye.absorption, 150.0 / 1.04)
    expect_follows_curve(emission, emission.groups("dye")[i], dye.emission, 250.0 / 1.03)
  }
}

test "just the lasers in the range have a line and a label" (seed: u32, zoom: Zoom) {
  (lab, (low, high)) = (Lab.generate(seed), zoom.ends())
  plot = zoomed(lab.report(5), low, high).absorption
  lasers = Set.of(lab.channels.flat_map(channel => channel.lasers))
    .keys()
    .filter(laser => low <= laser <= high)
    .sorted()
  expect plot.below.map(label => label.text) == lasers.map(laser => "{laser} nm laser")
  expect plot.source.count(`class="laser"`) == lasers.size
  for laser in lasers {
    x = (1040.0 * F64(laser - low) / F64(high - low)).round_to(1)
    expect plot.source.contains("class=\"laser\" x1=\"{x}\"")
  }
}

test "a dye whose peak is outside the range has its name at the nearer edge" {
  dyes = [
    fixtures.dye("Low", 400, 450),
    fixtures.dye("Mid", 540, 560),
    fixtures.dye("Top", 700, 750),
  ]
  channels = [fixtures.channel("Green", [540], [fixtures.band(500, 600)])]
  picture = zoomed(Report.new(Optics.new(dyes, channels), 5, 1, 0), 500, 600)
  for (plot, middle) in [(picture.absorption, 416.0), (picture.emission, 624.0)] {
    expect plot.above.map(label => (label.text, label.x))
      == [("Low", 11.1), ("Mid", middle), ("Top", 1028.9)]
  }
}

// Whether any of the dye's light passes the channel's filters between the two. Every corner is at a
// whole nanometer, but for the end of a cut-off glow.
fn PlainDye.passes_within(self, channel: PlainChannel, low: Int, high: Int) -> Bool {
  List
    .filled_by(high - low, i => F64(low + i))
    .any(at => [0.0005, 0.5, 0.9995].any(offset => @light(channel, at + offset) > 0.0))
}

test "a zoomed plot shades the part of each leak that's in the range" (seed: u32, zoom: Zoom) {
  (lab, (low, high)) = (Lab.generate(seed), zoom.ends())
  report = lab.report(0)
  plot = DrawnPlot { ..zoomed(report, low, high).emission, low: F64(low), high: F64(high) }
  for leak in report.leaks {
    (dye, channel) = (lab.dyes[leak.dye], lab.channels[leak.channel])
    if not dye.passes_within(channel, low, high) {
      expect plot.shades(report.describe_leak(leak)).is_empty()
      continue
    }

    [shade] = plot.shades(report.describe_leak(leak)) else panic("it's shaded once")
    expect area_below(shade) > 0.0 and height_of(shade) >= 2.0
    strongest = lab.channels.map(each => dye.excitation(each)).max() else 0.0
    expected = 250.0 / 1.03 * dye.passed(channel, plot) * dye.excitation(channel) / strongest
    expect_area(plot, shade, expected, slack(plot, shade) + expected / 1000.0)
  }
}

// GFP glows from 470 to 570 nm, goes in Green, and leaks through `filter` into Red.
fn leaking_through(filter: Str) -> Report {
  channels = [
    fixtures.channel("Green", [490], [fixtures.band(480, 540)]),
    fixtures.channel("Red", [490], [curve_files.parse("X", :transmission, filter)]),
  ]
  report = Report.new(Optics.new([fixtures.dye("GFP", 490, 520)], channels), 0, 1, 50)
  expect report.leaks.map(leak => leak.channel) == [1]
  report
}

test "a sliver of a leak at an edge is widened into the plot" {
  (low, high, left) = each((560, 700, 0.0), (400, 550, 1038.0))
  report = leaking_through("300,0\n549.99,0\n550,1\n560,1\n560.01,0\n900,0")
  plot = zoomed(report, low, high).emission
  [shade] = plot.shades(report.describe_leak(report.leaks[0])) else panic("it's shaded once")
  expect shade.map(point => ((point.wavelength - plot.low) / plot.pixel()).round_to(1))
    == [left, left, left + 2.0, left + 2.0]
}

test "a tail that's too faint to scale up doesn't spoil the picture" {
  report = leaking_through("300,0\n500,{each("1e-290", "1e-315")}\n549,0\n550,1\n900,1")
  picture = chart.svg(report, fixtures.span(480, 530))
  expect not picture.contains("NaN") and not picture.contains("inf")
}

// The bar in the range, in pixels, of a channel with just this filter.
fn bar_in(filter: Str, low: Int, high: Int) -> (F64, F64)? {
  channels = [fixtures.channel("X", [490], [curve_files.parse("X", :transmission, filter)])]
  report = Report.new(Optics.new([fixtures.dye("GFP", 490, 520)], channels), 5, 1, 50)
  label = try zoomed(report, low, high).emission.below.first()
  label.bar
}

test "a bar is measured against the channel's best, wherever that is" {
  // The unzoomed chart ends long before 2000 nm.
  filter = "300,0\n499,0\n500,0.4\n600,0.4\n1800,0.4\n2000,1\n2200,0"
  expect bar_in(filter, 480, 620) is none
  expect bar_in(filter, 1900, 2000) == (0.0, 1040.0)
  expect bar_in(filter, 2050, 2150) == (0.0, 520.0)
  expect bar_in(filter, 2101, 2200) is none
}

test "a bar that just touches an edge is inside, and one that's 1 nm away isn't" {
  // Half of the best is at 507 and 630 nm, and the first is worked out as a hair less.
  filter = "300,0\n500,0.15\n521,0.6\n600,0.6\n660,0\n900,0"
  expect bar_in(filter, 400, 507) == (1038.0, 1040.0) and bar_in(filter, 400, 506) is none
  expect bar_in(filter, 630, 700) == (0.0, 2.0) and bar_in(filter, 631, 700) is none
}

test "a bar ends at the right pixel, however wide its filter is" {
  (left, right) = bar_in("100,0\n500,0\n1301,1\n10000,1", 890, 910) else panic("it has a bar")
  expect (left - 546.0).abs() < 2.0 and (right - 1040.0).abs() < 0.11
}

test "a bar still spans the dark between two bands, and a dark channel has none" {
  expect bar_in("300,0\n499,0\n500,1\n510,0\n600,0\n610,1\n611,0\n900,0", 530, 580) == (0.0, 1040.0)
  expect bar_in("300,0\n900,0", 100, 10_000) is none
}

// From the first to the last wavelength where the channel passes `share` of its best, to within
// 0.05 nm.
fn Lab.bar(self, channel: PlainChannel, share: F64) -> (F64, F64)? {
  (low, high) = @needed(:transmission)
  marks = List.filled_by(12_001, i => 300.0 + F64(i) / 20.0).filter(at => low <= at <= high)
  levels = marks.map(at => {
    var level = 1.0
    for filter in channel.filters { level *= filter.level(at) }
    level
  })

  best = levels.max() else 0.0
  first = try levels.find_where(level => level > 0.0 and level >= best * share)
  last = try levels.find_last_where(level => level > 0.0 and level >= best * share)
  (marks[first], marks[last])
}

test "each bar is the channel's whole one, cut off at the edges" (seed: u32, zoom: Zoom) {
  (lab, (low, high)) = (Lab.generate(seed), zoom.ends())
  plot = zoomed(lab.report(5), low, high).emission
  reach = 0.05 + 3.0 * plot.pixel()
  for channel in lab.channels {
    bar = plot.below.first_where(label => label.text == channel.name)?.bar.map(((left, right)) => {
      expect 0.0 <= left and right <= 1040.1
      (F64(low) + left * plot.pixel(), F64(low) + right * plot.pixel())
    })

    // The best of a product is only sampled, so the bar lies between two that are nearly the same.
    if lab.bar(channel, 0.501) is some((first, last)) and first <= F64(high) and F64(low) <= last {
      (from, to) = bar else panic("{channel.name} has no bar")
      expect from <= max(first, F64(low)) + reach and to >= min(last, F64(high)) - reach
    }

    if bar is some((from, to)) {
      (first, last) = lab.bar(channel, 0.499) else panic("{channel.name} is dark")
      expect first - 0.05 <= F64(high) and F64(low) <= last + 0.05
      expect from >= first - reach and to <= last + reach
    }
  }
}

fn expect_leaks_shown(report: Report, low: Int, high: Int) {
  svg = chart.svg(report, fixtures.span(low, high))
  close_ups = Picture.read(svg).close_ups
  for leak in report.leaks {
    expect pictures.words_in(svg, "listed").contains(report.describe_leak(leak))
    plot = close_ups.first_where(each => each.title == report.channel_name(leak.channel))
      else panic("{report.channel_name(leak.channel)} has no close-up")
    [shade] = plot.shades(report.describe_leak(leak)) else panic("it's shaded once")
    expect area_below(shade) > 0.0 and height_of(shade) >= 2.0
  }
}

test "whatever the range, every leak is listed, and shaded in its channel's close-up" (
  seed: u32,
  zoom: Zoom,
) {
  (lab, (low, high)) = (Lab.generate(seed), zoom.ends())
  report = lab.report(0)
  expect_leaks_shown(report, low, high)

  // These two ranges have just the first and the last nanometer of a leak.
  leak = report.leaks.first() else return
  lit = List
    .filled_by(602, i => 299 + i)
    .filter(at => lab.dyes[leak.dye].passes_within(lab.channels[leak.channel], at, at + 1))
  (first, last) = (lit[0], lit[lit.size - 1])
  expect_leaks_shown(report, first - 19, first + 1)
  expect_leaks_shown(report, last, last + 20)
}

test "a close-up remains, unchanged, just for a bar or for a leak" (
  seed: u32,
  zoom: Zoom,
  is_strict: Bool,
) {
  (lab, (low, high)) = (Lab.generate(seed), zoom.ends())
  report = lab.report(if is_strict { 0 } else { 100 })
  picture = zoomed(report, low, high)
  var expected = List<DrawnPlot>()
  for column, plot in Picture.read(chart.svg(report)).close_ups {
    has_bar = picture.emission.below.any(label => label.text == plot.title)
    if has_bar or report.leaks.any(leak => leak.channel == column) { expected.push(plot) }
  }

  expect picture.close_ups == expected
}

test "a channel with no bar keeps its close-up, whether or not its leak is in the range" {
  // The leak begins at 540 nm, and Red's bar at 550.
  report = leaking_through("300,0\n540,0\n560,1\n900,1")
  expect zoomed(report, 480, 540).close_ups.map(plot => plot.title) == ["Green", "Red"]
  expect zoomed(report, 480, 541).close_ups.map(plot => plot.title) == ["Green", "Red"]
  expect zoomed(report, 100, 200).close_ups.map(plot => plot.title) == ["Red"]
}

test "a round edge is numbered, so that the narrowest range has a scale" {
  report = leaking_through("300,0\n540,0\n560,1\n900,1")
  expect pictures.words_in(zoomed(report, 600, 620).emission.source, "tick") == "600 610 620"
  expect pictures.words_in(zoomed(report, 601, 621).emission.source, "tick") == "610 620"
}

test "the widest range still has the colors of visible light, each in its place" {
  plot = zoomed(leaking_through("300,0\n540,0\n560,1\n900,1"), 100, 10_000).emission
  for (at, color) in [(440.0, "#6973ff"), (510.0, "#28e673"), (600.0, "#ff9128")] {
    expect plot.source.contains("offset=\"{(at - 100.0) / 9900.0}\" stop-color=\"{color}\"")
  }
}
