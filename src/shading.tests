// Where each leak is shaded, and how large, in the emission plot and in the close-ups.
import ./chart
import ./curve_files
import ./fixtures { any_share, report_on }
import ./labs { Lab, PlainChannel, PlainCurve, PlainDye, integral }
import ./optics { Dye, Optics }
import ./palette { dye_color }
import ./pictures {
  DrawnPlot, Picture, Point, area_below, expect_area, height_of, is_to_scale, slack,
}
import ./reports { Report }
import ./settings { Settings }

// A trace is thinned to a thousand columns across the chart, which here spans under 650 nm. So even
// in a close-up, it can leave the axis this much before the light begins.
const column_width = 0.65

fn expect_follows_light(plot: DrawnPlot, shade: [Point], dye: PlainDye, channel: PlainChannel) {
  (first, last) = (shade[0].wavelength, shade[shade.size - 1].wavelength)
  expect area_below(shade) > 0.0 and height_of(shade) >= 2.0
  expect plot.low <= first and last <= plot.high and height_of(shade) <= plot.height

  // It begins and ends where there's light, and leaves out only a faint tail.
  marks = List.filled_by(1200, i => 300.0 + F64(i) / 2.0)
    + [F64(dye.emission.low()) - 0.0005, F64(dye.emission.high()) + 0.0005]
  lit = marks.filter(at => dye.light(channel, at) > 0.0).sorted_by(at => at)
  reach = 0.5 + column_width + 2.0 * plot.pixel()
  expect lit[0] - reach <= first and last <= lit[lit.size - 1] + reach
  peak = lit.map(at => dye.light(channel, at)).max() else 0.0
  faint = peak / 100.0 * (1.0 + 1e-9)  // Light of exactly 1% may be rounded either way.
  expect lit.all(at => first - reach <= at <= last + reach or dye.light(channel, at) <= faint)

  // Its area is spread over the wavelengths as the light is. The model has none to spread if all of
  // the light is in the 0.001 nm that a cut-off glow takes to reach 0.
  whole = dye.passed(channel, plot.low, plot.high)
  if whole == 0.0 { return }
  for step in 0..30 {
    cut = 420.0 + 13.0 * F64(step)
    expected = area_below(shade) * dye.passed(channel, plot.low, min(plot.high, cut)) / whole
    expect (area_below(shade, cut) - expected).abs() <= slack(plot, shade)
  }
}

test "in the emission plot, a shade is the part of the dye's glow that leaks" (
  seed: u32,
  is_strict: Bool,
) {
  lab = Lab.generate(seed)
  report = report_on(lab, limit: if is_strict { 0 } else { 5 })
  plot = Picture.read(chart.svg(report)).emission
  expect plot.groups("leak").size == report.leaks.size
  for leak in report.leaks {
    (dye, channel) = (lab.dyes[leak.dye], lab.channels[leak.channel])
    [shade] = plot.shades(report.describe_leak(leak)) else panic("it's shaded once")
    expect_follows_light(plot, shade, dye, channel)

    full_height = height_of(plot.solid_line(plot.groups("dye")[leak.dye]))
    strongest = lab.channels.map(each => dye.excitation(each)).max() else 0.0
    expected =
      full_height * dye.passed(channel, plot.low, plot.high) * dye.excitation(channel) / strongest
    expect_area(plot, shade, expected, slack(plot, shade) + expected / 1000.0)
  }
}

test "a leak is shaded in its channel's close-up and no other, with an area to match its percentage" (
  seed: u32,
  is_strict: Bool,
) {
  lab = Lab.generate(seed)
  report = report_on(lab, limit: if is_strict { 0 } else { 5 })
  close_ups = Picture.read(chart.svg(report)).close_ups
  expect close_ups.map(plot => plot.title) == lab.channels.map(channel => channel.name)
  for column, plot in close_ups {
    channel = lab.channels[column]
    var lights = List<(Size, List<Point>)>()
    for leak in report.leaks.filter(leak => leak.channel == column) {
      [shade] = plot.shades(report.describe_leak(leak)) else panic("it's shaded once")
      expect_follows_light(plot, shade, lab.dyes[leak.dye], channel)
      lights.push((leak.dye, shade))
    }

    expect plot.groups("leak").size == lights.size
    if report.assignment.dye_in(column) is some(own) { lights.push((own, plot.own_light())) }

    shares = lights.map(((row, _)) => {
      dye = lab.dyes[row]
      dye.excitation(channel) * dye.passed(channel, plot.low, plot.high) / dye.emitted()
        / F64(report.reference(row))
    })

    // The largest shape that wasn't enlarged sets the scale for the others.
    largest = lights.find_max_by(((_, shape)) => (is_to_scale(plot, shape), area_below(shape)))
      else continue
    if not is_to_scale(plot, lights[largest].1) { continue }
    for i, (_, shape) in lights {
      (ratio, unit) = (shares[i] / shares[largest], lights[largest].1)
      expect_area(
        plot,
        shape,
        ratio * area_below(unit),
        slack(plot, shape) + ratio * slack(plot, unit),
      )
    }
  }
}

test "a leak that's too faint or too narrow to draw to scale still has a shade, where it leaks" {
  // The last filter opens only in the 0.001 nm in which the glow drops to 0.
  (filter, low, high) = each(
    ("300,0\n580,0\n581,0.0001\n900,0.0001", 580.0, 600.0),
    ("300,0\n590,0\n590.005,1\n590.01,0\n900,0", 590.0, 590.0),
    ("300,0\n600,0\n600.001,1\n900,1", 600.0, 600.0),
  )
  cut_off = Dye {
    ..fixtures.dye("GFP", 490, 520),
    emission: fixtures.curve(:emission, [(500, 0.0), (520, 1.0), (600, 0.5)]),
  }

  channels = [
    fixtures.channel("Green", [490], [fixtures.band(500, 550)]),
    fixtures.channel("Red", [490], [curve_files.parse("X", :transmission, filter)]),
  ]
  report = Report.new(Optics.new([cut_off], channels), Settings { ..any_share, limit: 0 })
  [leak] = report.leaks else panic("GFP leaks into Red")
  picture = Picture.read(chart.svg(report))
  for plot in [picture.emission, picture.close_ups[1]] {
    [shade] = plot.shades(report.describe_leak(leak)) else panic("it's shaded once")
    expect area_below(shade) / plot.pixel() > 3.9
    expect (shade[0].wavelength - low).abs() < column_width + 2.0 * plot.pixel()
    expect (shade[shade.size - 1].wavelength - high).abs() < column_width + 2.0 * plot.pixel()
  }
}

// Hatching dims whatever was drawn before it, and all hatching looks alike. So a leak can only be
// told from the others if its outline comes after all the hatching.
fn expect_outlines_on_top(plot: DrawnPlot, report: Report) {
  tags = plot.source.split('<').list()
  last_hatch = tags.find_last_where(tag => tag.contains("url(#hatch)")) else return
  for leak in report.leaks {
    color = dye_color(report.optics.dyes[leak.dye])
    for shade in plot.shades(report.describe_leak(leak)) {
      expect tags[last_hatch..].any(
        tag => tag.contains("stroke=\"{color}\"") and plot.shape(tag, " points") == shade
      )
    }
  }
}

test "a leak into a wide channel that's unused doesn't bury one that matters" {
  channels = [
    fixtures.channel("Green", [490], [fixtures.band(470, 560)]),
    fixtures.channel("Red", [550], [fixtures.band(580, 700)]),
    fixtures.channel("Wide", [490, 550], [fixtures.band(450, 700)]),
  ]
  dyes = [fixtures.dye("GFP", 490, 520), fixtures.dye("Cy3", 525, 580)]
  report = Report.new(Optics.new(dyes, channels), any_share)
  expect report.leaks.map(leak => leak.channel) == [0, 2, 2]
  expect_outlines_on_top(Picture.read(chart.svg(report)).emission, report)
}

test "in every plot, each leak's outline is on top of all the hatching" (seed: u32) {
  report = report_on(Lab.generate(seed), limit: 0)
  picture = Picture.read(chart.svg(report))
  for plot in [picture.emission] + picture.close_ups { expect_outlines_on_top(plot, report) }
}

// Checks that each close-up draws at least 99% of every light in it.
fn expect_uncropped(lab: Lab) {
  report = report_on(lab, limit: 0)
  for column, plot in Picture.read(chart.svg(report)).close_ups {
    var lights = List<(Size, List<Point>)>()
    for leak in report.leaks {
      for shade in plot.shades(report.describe_leak(leak)) { lights.push((leak.dye, shade)) }
    }

    if report.assignment.dye_in(column) is some(own) { lights.push((own, plot.own_light())) }

    for (row, shape) in lights {
      (dye, channel) = (lab.dyes[row], lab.channels[column])
      from = max(shape[0].wavelength - plot.pixel(), plot.low)
      to = min(shape[shape.size - 1].wavelength + plot.pixel(), plot.high)
      drawn = dye.passed(channel, from, to)
      whole = integral(dye.emission.low(), dye.emission.high(), at => dye.light(channel, at))
      expect drawn >= 0.99 * whole
    }
  }
}

type PeakWidth = Int where 1 <= it <= 20
type TailLength = Int where 30 <= it <= 250
type Wing = Int where 0 <= it <= 100

// A narrow glow at 600 nm with a faint tail on each side, and two channels that pass `wing` percent
// of the tails. The dye gets one, and leaks into the other.
fn lab_with_tails(width: PeakWidth, below: TailLength, above: TailLength, wing: Wing) -> Lab {
  glow: List<(Int, Int)> = [
    (600 - below, 1),
    (600 - width, 1),
    (600, 100),
    (600 + width, 1),
    (600 + above, 1),
  ]
  passed: List<(Int, Int)> = [
    (300, wing),
    (589, wing),
    (590, 100),
    (610, 100),
    (611, wing),
    (900, wing),
  ]
  dye = PlainDye {
    name: "D",
    absorption: PlainCurve { name: "D", kind: :absorption, points: [(480, 100), (500, 100)] },
    emission: PlainCurve { name: "D", kind: :emission, points: glow },
  }

  filter = PlainCurve { name: "F", kind: :transmission, points: passed }
  channels = List.filled_by(2, i => PlainChannel { name: "C{i}", lasers: [490], filters: [filter] })
  Lab { dyes: [dye], channels }
}

test "a close-up keeps a faint tail that's long enough to count" {
  expect_uncropped(lab_with_tails(5, 30, 250, 45))
}

test "a close-up draws nearly all of each light, whatever its shape" (
  seed: u32,
  width: PeakWidth,
  below: TailLength,
  above: TailLength,
  wing: Wing,
) {
  expect_uncropped(Lab.generate(seed))
  expect_uncropped(lab_with_tails(width, below, above, wing))
}
