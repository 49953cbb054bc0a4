// What a zoomed chart shows: its axes, curves, lasers, shades and bars, and which close-ups remain.
import ./chart
import ./curve_files
import ./fixtures { any_share, report_on }
import ./labs { Lab, PlainChannel, PlainCurve, PlainDye }
import ./pictures { DrawnPlot, Picture, area_below, expect_area, expect_stretch, height_of, slack }
import ./settings { Settings }

type RangeStart = Int where 380 <= it <= 760
type RangeWidth = Int where 20 <= it <= 400

// Half of the ranges are round, so that their edges meet lasers and the corners of curves.
data Zoom { start: RangeStart, width: RangeWidth, is_round: Bool }

fn Zoom.ends(self) -> (Int, Int) {
  step = if @is_round { 20 } else { 1 }
  (@start.round_up(step), @start.round_up(step) + @width.round_up(step))
}

fn zoomed(report: Report, low: Int, high: Int) -> Picture {
  Picture.read(chart.svg(report, fixtures.span(low, high)))
}

// GFP glows from 470 to 570 nm, goes in Green, and leaks through `filter` into Red.
fn leaking_through(filter: Str) -> Report {
  channels = [
    fixtures.channel("Green", [490], [fixtures.band(480, 540)]),
    fixtures.channel("Red", [490], [curve_files.parse("X", :transmission, filter)]),
  ]
  report = Report.new(Optics.new([fixtures.dye("GFP", 490, 520)], channels), Settings { limit: 0 })
  expect report.leaks.map(leak => leak.channel) == [1]
  report
}

// Whether any of the dye's light passes the channel's filters between the two. Every corner is at a
// whole nanometer, but for the end of a cut-off glow.
fn PlainDye.passes_within(self, channel: PlainChannel, low: Int, high: Int) -> Bool {
  List
    .filled_by(high - low, i => F64(low + i))
    .any(at => [0.0005, 0.5, 0.9995].any(offset => @light(channel, at + offset) > 0.0))
}

// Checks that the plot runs from `low` to `high`, and that no shape in it goes any further.
fn expect_cut_off(plot: DrawnPlot, low: Int, high: Int) {
  expect (plot.low - F64(low)).abs() < plot.pixel() and (plot.high - F64(high)).abs() < plot.pixel()
  for tag in plot.source.split('<') {
    for point in plot.shape(tag, " points") else [] { expect plot.has(point) }
  }
}

// `scale` is the height of a level of 1, in pixels.
fn expect_follows_curve(plot: DrawnPlot, group: Str, curve: PlainCurve, scale: F64) {
  line = plot.solid_line(group)
  expect_stretch(plot, line, F64(curve.low()), F64(curve.high()))
  for point in line {
    nearby = [-1.0, 0.0, 1.0].map(side => {
      curve.level(
        (point.wavelength + side * plot.pixel()).clamp(F64(curve.low()), F64(curve.high()))
      )
    })

    corners = curve.points
      .filter(((at, _)) => (F64(at) - point.wavelength).abs() <= plot.pixel())
      .map(((_, percent)) => F64(percent) / 100.0)
    expect (nearby + corners).any(level => level * scale <= point.level + 0.1)
    expect (nearby + corners).any(level => level * scale >= point.level - 0.1)
  }
}

test "zoomed plots show the range from edge to edge, on the usual vertical scale" (
  seed: u32,
  zoom: Zoom,
) {
  (lab, (low, high)) = (Lab.generate(seed), zoom.ends())
  Picture { absorption, emission, .. } = zoomed(report_on(lab, limit: 0), low, high)
  for plot in [absorption, emission] { expect_cut_off(plot, low, high) }
  for i, dye in lab.dyes {
    expect_follows_curve(absorption, absorption.groups("dye")[i], dye.absorption, 150.0 / 1.04)
    expect_follows_curve(emission, emission.groups("dye")[i], dye.emission, 250.0 / 1.03)
  }
}

test "a round edge is numbered, so that the narrowest range has a scale" {
  report = leaking_through("300,0\n540,0\n560,1\n900,1")
  expect pictures.words_in(zoomed(report, 600, 620).emission.source, "tick") == "600 610 620"
  expect pictures.words_in(zoomed(report, 601, 621).emission.source, "tick") == "610 620"
}

test "the widest range still has the colors of visible light, each in its place" {
  plot = zoomed(leaking_through("300,0\n540,0\n560,1\n900,1"), 100, 10_000).emission
  for (at, color) in [(440.0, "#6973ff"), (510.0, "#28e673"), (600.0, "#ff9128")] {
    expect plot.source.contains("offset=\"{(at - 100.0) / 9900.0}\" stop-color=\"{color}\"")
  }
}

test "just the lasers in the range have a line and a label" (seed: u32, zoom: Zoom) {
  (lab, (low, high)) = (Lab.generate(seed), zoom.ends())
  plot = zoomed(report_on(lab, limit: 5), low, high).absorption
  lasers = Set.of(lab.channels.flat_map(channel => channel.lasers))
    .keys()
    .filter(laser => low <= laser <= high)
    .sorted()
  expect plot.below.map(label => label.text) == lasers.map(laser => "{laser} nm laser")
  expect plot.source.count(`class="laser"`) == lasers.size
  for laser in lasers {
    x = (1040.0 * F64(laser - low) / F64(high - low)).round_to(1)
    expect plot.source.contains("class=\"laser\" x1=\"{x}\"")
  }
}

test "a dye whose peak is outside the range has its name at the nearer edge" {
  dyes = [
    fixtures.dye("Low", 400, 450),
    fixtures.dye("Mid", 540, 560),
    fixtures.dye("Top", 700, 750),
  ]
  channels = [fixtures.channel("Green", [540], [fixtures.band(500, 600)])]
  picture = zoomed(Report.new(Optics.new(dyes, channels), any_share), 500, 600)
  for (plot, middle) in [(picture.absorption, 416.0), (picture.emission, 624.0)] {
    expect plot.above.map(label => (label.text, label.x))
      == [("Low", 11.1), ("Mid", middle), ("Top", 1028.9)]
  }
}

test "a zoomed plot shades the part of each leak that's in the range" (seed: u32, zoom: Zoom) {
  (lab, (low, high)) = (Lab.generate(seed), zoom.ends())
  report = report_on(lab, limit: 0)
  plot = DrawnPlot { ..zoomed(report, low, high).emission, low: F64(low), high: F64(high) }
  for leak in report.leaks {
    (dye, channel) = (lab.dyes[leak.dye], lab.channels[leak.channel])
    if not dye.passes_within(channel, low, high) {
      expect plot.shades(report.describe_leak(leak)).is_empty()
      continue
    }

    [shade] = plot.shades(report.describe_leak(leak)) else panic("it's shaded once")
    expect area_below(shade) > 0.0 and height_of(shade) >= 2.0
    strongest = lab.channels.map(each => dye.excitation(each)).max() else 0.0
    expected =
      250.0 / 1.03 * dye.passed(channel, plot.low, plot.high) * dye.excitation(channel) / strongest
    expect_area(plot, shade, expected, slack(plot, shade) + expected / 1000.0)
  }
}

test "a sliver of a leak at an edge is widened into the plot" {
  (low, high, left) = each((560, 700, 0.0), (400, 550, 1038.0))
  report = leaking_through("300,0\n549.99,0\n550,1\n560,1\n560.01,0\n900,0")
  plot = zoomed(report, low, high).emission
  [shade] = plot.shades(report.describe_leak(report.leaks[0])) else panic("it's shaded once")
  expect shade.map(point => ((point.wavelength - plot.low) / plot.pixel()).round_to(1))
    == [left, left, left + 2.0, left + 2.0]
}

test "a tail that's too faint to scale up doesn't spoil the picture" {
  report = leaking_through("300,0\n500,{each("1e-290", "1e-315")}\n549,0\n550,1\n900,1")
  picture = chart.svg(report, fixtures.span(480, 530))
  expect not picture.contains("NaN") and not picture.contains("inf")
}

// The bar in the range, in pixels, of a channel with just this filter.
fn bar_in(filter: Str, low: Int, high: Int) -> (F64, F64)? {
  channels = [fixtures.channel("X", [490], [curve_files.parse("X", :transmission, filter)])]
  report = Report.new(Optics.new([fixtures.dye("GFP", 490, 520)], channels), Settings {})
  label = try zoomed(report, low, high).emission.below.first()
  label.bar
}

test "a bar is measured against the channel's best, wherever that is" {
  // The unzoomed chart ends long before 2000 nm.
  filter = "300,0\n499,0\n500,0.4\n600,0.4\n1800,0.4\n2000,1\n2200,0"
  expect bar_in(filter, 480, 620) is none
  expect bar_in(filter, 1900, 2000) == (0.0, 1040.0)
  expect bar_in(filter, 2050, 2150) == (0.0, 520.0)
  expect bar_in(filter, 2101, 2200) is none
}

test "a bar that just touches an edge is inside, and one that's 1 nm away isn't" {
  // Half of the best is at 507 and 630 nm, and the first is worked out as a hair less.
  filter = "300,0\n500,0.15\n521,0.6\n600,0.6\n660,0\n900,0"
  expect bar_in(filter, 400, 507) == (1038.0, 1040.0) and bar_in(filter, 400, 506) is none
  expect bar_in(filter, 630, 700) == (0.0, 2.0) and bar_in(filter, 631, 700) is none
}

test "a bar ends at the right pixel, however wide its filter is" {
  (left, right) = bar_in("100,0\n500,0\n1301,1\n10000,1", 890, 910) else panic("it has a bar")
  expect (left - 546.0).abs() < 2.0 and (right - 1040.0).abs() < 0.11
}

test "a bar still spans the dark between two bands, and a dark channel has none" {
  expect bar_in("300,0\n499,0\n500,1\n510,0\n600,0\n610,1\n611,0\n900,0", 530, 580) == (0.0, 1040.0)
  expect bar_in("300,0\n900,0", 100, 10_000) is none
}

// From the first to the last wavelength where the channel passes `share` of its best, to within
// 0.05 nm.
fn Lab.bar(self, channel: PlainChannel, share: F64) -> (F64, F64)? {
  (low, high) = @needed(:transmission)
  marks = List.filled_by(12_001, i => 300.0 + F64(i) / 20.0).filter(at => low <= at <= high)
  levels = marks.map(at => {
    var level = 1.0
    for filter in channel.filters { level *= filter.level(at) }
    level
  })

  best = levels.max() else 0.0
  first = try levels.find_where(level => level > 0.0 and level >= best * share)
  last = try levels.find_last_where(level => level > 0.0 and level >= best * share)
  (marks[first], marks[last])
}

test "each bar is the channel's whole one, cut off at the edges" (seed: u32, zoom: Zoom) {
  (lab, (low, high)) = (Lab.generate(seed), zoom.ends())
  plot = zoomed(report_on(lab, limit: 5), low, high).emission
  reach = 0.05 + 3.0 * plot.pixel()
  for channel in lab.channels {
    bar = plot.below.first_where(label => label.text == channel.name)?.bar.map(((left, right)) => {
      expect 0.0 <= left and right <= 1040.1
      (F64(low) + left * plot.pixel(), F64(low) + right * plot.pixel())
    })

    // The best of a product is only sampled, so the bar lies between two that are nearly the same.
    if lab.bar(channel, 0.501) is some((first, last)) and first <= F64(high) and F64(low) <= last {
      (from, to) = bar else panic("{channel.name} has no bar")
      expect from <= max(first, F64(low)) + reach and to >= min(last, F64(high)) - reach
    }

    if bar is some((from, to)) {
      (first, last) = lab.bar(channel, 0.499) else panic("{channel.name} is dark")
      expect first - 0.05 <= F64(high) and F64(low) <= last + 0.05
      expect from >= first - reach and to <= last + reach
    }
  }
}

fn expect_leaks_shown(report: Report, low: Int, high: Int) {
  svg = chart.svg(report, fixtures.span(low, high))
  close_ups = Picture.read(svg).close_ups
  for leak in report.leaks {
    expect pictures.words_in(svg, "listed").contains(report.describe_leak(leak))
    plot = close_ups.first_where(each => each.title == report.channel_name(leak.channel))
      else panic("{report.channel_name(leak.channel)} has no close-up")
    [shade] = plot.shades(report.describe_leak(leak)) else panic("it's shaded once")
    expect area_below(shade) > 0.0 and height_of(shade) >= 2.0
  }
}

test "whatever the range, every leak is listed, and shaded in its channel's close-up" (
  seed: u32,
  zoom: Zoom,
) {
  (lab, (low, high)) = (Lab.generate(seed), zoom.ends())
  report = report_on(lab, limit: 0)
  expect_leaks_shown(report, low, high)

  // These two ranges have just the first and the last nanometer of a leak.
  leak = report.leaks.first() else return
  lit = List
    .filled_by(602, i => 299 + i)
    .filter(at => lab.dyes[leak.dye].passes_within(lab.channels[leak.channel], at, at + 1))
  (first, last) = (lit[0], lit[lit.size - 1])
  expect_leaks_shown(report, first - 19, first + 1)
  expect_leaks_shown(report, last, last + 20)
}

test "a close-up remains, unchanged, just for a bar or for a leak" (
  seed: u32,
  zoom: Zoom,
  is_strict: Bool,
) {
  (lab, (low, high)) = (Lab.generate(seed), zoom.ends())
  report = report_on(lab, limit: if is_strict { 0 } else { 100 })
  picture = zoomed(report, low, high)
  var expected = List<DrawnPlot>()
  for column, plot in Picture.read(chart.svg(report)).close_ups {
    has_bar = picture.emission.below.any(label => label.text == plot.title)
    if has_bar or report.leaks.any(leak => leak.channel == column) { expected.push(plot) }
  }

  expect picture.close_ups == expected
}

test "a channel with no bar keeps its close-up, whether or not its leak is in the range" {
  // The leak begins at 540 nm, and Red's bar at 550.
  report = leaking_through("300,0\n540,0\n560,1\n900,1")
  expect zoomed(report, 480, 540).close_ups.map(plot => plot.title) == ["Green", "Red"]
  expect zoomed(report, 480, 541).close_ups.map(plot => plot.title) == ["Green", "Red"]
  expect zoomed(report, 100, 200).close_ups.map(plot => plot.title) == ["Red"]
}
