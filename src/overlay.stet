// The two wide plots: absorption against the lasers, and emission against the filters.
import markup
import ./curves { Sample, Span }
import ./drawing { Block, Label, Plot, axis_height, heading, label_rows, page_width, stacked }
import ./leaks { Leak }
import ./optics { Optics }
import ./palette { dye_color }
import ./reports { Report }
import ./shapes
import ./traces
import ./views { View }

pub fn absorption(report: Report, view: View) -> Block {
  plot = view.plot(id: 0, height: 150.0, top_level: 1.04)
  var parts: List<Html> = [plot.frame()], names = List<Label>()
  for dye in report.optics.dyes {
    parts.push(shapes.spectrum(plot, dye, dye.absorption, 0.22))
    names.push(Label { text: dye.name, x: plot.x(dye.absorption.peak()), color: dye_color(dye) })
  }

  var lasers = List<Label>()
  for laser in Set.of(report.optics.channels.flat_map(channel => channel.lasers)) {
    if not plot.span.has(laser) { continue }
    (x, color) = (plot.x(laser), palette.hex_of(laser))
    parts.push(
      "<line class=\"laser\" x1=\"{x}\" x2=\"{x}\" y2=\"{plot.height}\" stroke=\"{color}\"/>"
    )
    lasers.push(Label { text: "{curves.number_text(laser)} nm laser", x, color })
  }

  title = heading(
    "Absorption and lasers",
    "Each curve is scaled to its peak. A dotted line wasn't measured.",
  )
  labeled_plot(title, names, plot, parts, lasers)
}

pub fn emission(report: Report, view: View) -> Block {
  plot = view.plot(id: 1, height: 250.0, top_level: 1.03)
  var parts: List<Html> = [plot.frame()], bars = List<Label>()
  for channel in report.optics.channels {
    parts.push(shapes.filter_shape(plot, channel))
    bar = view.bar_of(report.optics, channel) else continue
    (left, right) = (plot.x(bar.low), plot.x(bar.high))
    bars.push(Label {
      text: channel.name,
      x: plot.middle(left, right),
      color: "#c9d1e3",
      bar_width: max(right - left, drawing.least_size),
    })
  }

  var names = List<Label>()
  for dye in report.optics.dyes {
    parts.push(shapes.spectrum(plot, dye, dye.emission, 0.42))
    names.push(Label { text: dye.name, x: plot.x(dye.emission.peak()), color: dye_color(dye) })
  }

  leaked = report.leaks.filter_map(leak => (leak, try leaked_light(report.optics, leak, plot.span)))
  parts.push(shapes.shading(plot, report, leaked))

  title = heading(
    "Emission and channels",
    "Gray is what a channel's filters pass. Hatching is light that leaks into a wrong channel.",
  )
  labeled_plot(title, names, plot, parts, bars)
}

// Light that's any fainter counts as none, since scaling it up to be seen could overflow.
const faintest = 1e-300

// The part of a dye's emission that reaches the wrong detector. It's lowered where that channel's
// lasers excite the dye less than another's do, so it always lies under the dye's curve. Returns
// none if none of it is in `span`.
fn leaked_light(optics: Optics, leak: Leak, span: Span) -> List<Sample>? {
  var strongest = 0.0
  for channel in 0..optics.channels.size {
    strongest = max(strongest, optics.excitation(leak.dye, channel))
  }

  trace = traces.of_product(optics.light_path(leak.dye, leak.channel), span)
  light = traces.scaled(trace, optics.excitation(leak.dye, leak.channel) / strongest)
  if traces.height(light) >= faintest { light } else { none }
}

fn labeled_plot(title: Block, above: [Label], plot: Plot, parts: [Html], below: [Label]) -> Block {
  body = Block { body: Html.join(parts), height: plot.height + axis_height }
  stacked([title, label_rows(above), body, label_rows(below)], 3.0)
}
