import ./fixtures { band, channel, curve, dye }
import ./optics { Channel, Dye, Optics }
import ./pictures { Picture, area_below }
import ./settings { Limit, MinShare, MinSignal, Settings }

fn chart_of(dyes: [Dye], channels: [Channel]) -> Text {
  svg(Report.new(Optics.new(dyes, channels), Settings {}))
}

test "the chart names each dye, laser and channel, and gives a dye the color of its glow" {
  picture = chart_of([dye("GFP", 490, 510)], [channel("Green", [488], [band(500, 550)])])
  expect picture.starts_with("<svg xmlns=") and picture.ends_with("</svg>\n")
  expect picture.count(`fill="#28e673">GFP</text>`) == 3  // In two plots and the table.
  expect picture.contains(">488 nm laser<") and picture.contains(">Green<")
  expect not picture.contains(`class="guess"`)
}

test "the part of a curve that wasn't measured is dotted, and its warning is on the chart" {
  short = curve(:transmission, [(490, 0.0), (500, 1.0), (520, 1.0)])
  picture = chart_of([dye("GFP", 490, 510)], [channel("Green", [488], [short])])
  expect picture.contains(`class="guess"`)
  expect picture.contains(">The transmission of X was only measured from 490 to 520 nm.")
}

test "a name can't add markup" {
  picture = chart_of([dye("<b>&\u{1}", 490, 510)], [channel("<b>", [488], [band(500, 550)])])
  expect picture.contains("&lt;b&gt;&amp;") and not picture.contains("<b>")
  expect not picture.contains("\u{1}")
}

test "in a close-up, a leak's area is to the own dye's as the leak is to 100%" {
  channels = [channel("Green", [490], [band(470, 560)]), channel("Red", [550], [band(580, 700)])]
  report =
    Report.new(Optics.new([dye("GFP", 490, 520), dye("Cy3", 525, 580)], channels), Settings {})
  [leak] = report.leaks else panic("only Cy3 leaks")
  Picture { emission, close_ups, .. } = Picture.read(svg(report))
  expect emission.shades(report.describe_leak(leak)).size == 1
  [shade] = close_ups[0].shades(report.describe_leak(leak)) else panic("it's shaded once in Green")
  ratio = area_below(shade) / area_below(close_ups[0].own_light())
  expect (ratio * 1000.0 - F64(leak.percent.units)).abs() < 3.0
}

// Up to four dyes and four channels, close enough together to overlap.
data Setup { dyes: [(u8, u8); 4], channels: [(u8, u8, u8); 4], dye_count: u8, channel_count: u8 }

fn Setup.optics(self) -> Optics {
  dyes = List.filled_by(1 + @dye_count % 4, i => {
    absorbs = 480 + Int(@dyes[i].0 % 64)
    dye("Dye {i}", absorbs, absorbs + Int(@dyes[i].1 % 64))
  })

  channels = List.filled_by(1 + @channel_count % 4, i => {
    (laser, low) = (480 + Int(@channels[i].0 % 64), 490 + Int(@channels[i].1 % 128))
    channel("Channel {i}", [laser], [band(low, low + 1 + Int(@channels[i].2))])
  })

  Optics.new(dyes, channels)
}

test "every leak is shaded, listed and marked in the table, and nothing else is" (
  setup: Setup,
  limit: Limit,
  min_share: MinShare,
) {
  report = Report.new(setup.optics(), Settings { limit, min_share })
  picture = svg(report)
  expect picture.count(`class="leak"`) == 2 * report.leaks.size
  expect picture.count(`class="listed"`) == report.leaks.size
  expect picture.count(`leak-cell"`) + picture.count(`harmless-cell"`) == report.leaks.size
  expect picture.count(`class="left-out"`) == report.assignment.left_out_count()
  expect not picture.contains("NaN") and not picture.contains("inf")

  Picture { emission, close_ups, .. } = Picture.read(picture)
  expect (close_ups + [emission]).all(plot => plot.width <= 1040.0 and plot.height <= 250.0)
  for leak in report.leaks {
    expect picture.contains("class=\"listed\" y=\"14\">{report.describe_leak(leak)}<")
    for plot in [emission, close_ups[leak.channel]] {
      [shade] = plot.shades(report.describe_leak(leak)) else panic("it's shaded once in each")
      expect shade.size >= 3 and shade.all(point => plot.has(point))
    }
  }
}

test "the chart names each dye that's left out, with the true reason" (
  setup: Setup,
  min_signal: MinSignal,
  min_share: MinShare,
) {
  report = Report.new(setup.optics(), Settings { min_signal, min_share })
  minimum = min_signal.text().without_trailing_zeros()
  var sentences = List<Text>()
  for dye, row in report.signals.by_dye {
    if report.assignment.channel_of[dye] is not none { continue }
    seeing = List
      .filled_by(row.size, channel => Size(channel))
      .filter(channel => row[channel] >= min_signal.units * 100_000)
      .filter(
        channel => row.all(
          other => (2 * row[channel] + 1) * 1000 >= min_share.units * (2 * other - 1)
        )
      )
    expect seeing.all(channel => report.assignment.channel_of.has(channel))
    reason = if seeing.is_empty() {
      "none gets a signal of {minimum}% from it"
    } else {
      "each one that sees it well enough is taken"
    }

    sentences.push("Dye {dye} has no channel: {reason}.")
  }

  expect pictures.words_in(svg(report), "left-out") == sentences.join(" ")
}
