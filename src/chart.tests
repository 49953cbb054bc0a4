import ./fixtures { band, channel, curve, dye }
import ./optics { Channel, Dye, Optics }

fn chart_of(dyes: [Dye], channels: [Channel]) -> Text {
  svg(Report.new(Optics.new(dyes, channels), 5, 1))
}

test "the chart names each dye, laser and channel, and gives a dye the color of its glow" {
  picture = chart_of([dye("GFP", 490, 510)], [channel("Green", [488], [band(500, 550)])])
  expect picture.starts_with("<svg xmlns=") and picture.ends_with("</svg>\n")
  expect picture.count(`fill="#28e673">GFP</text>`) == 2
  expect picture.contains(">488 nm laser<") and picture.contains(">Green<")
  expect not picture.contains(`class="guess"`)
}

test "the part of a curve that wasn't measured is dotted" {
  short = curve(:transmission, [(490, 0.0), (500, 1.0), (520, 1.0)])
  expect chart_of([dye("GFP", 490, 510)], [channel("Green", [488], [short])])
    .contains(`class="guess"`)
}

test "a name can't add markup" {
  picture = chart_of([dye("<b>&\u{1}", 490, 510)], [channel("<b>", [488], [band(500, 550)])])
  expect picture.contains("&lt;b&gt;&amp;") and not picture.contains("<b>")
  expect not picture.contains("\u{1}")
}
