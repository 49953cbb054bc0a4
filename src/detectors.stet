// A close-up for each channel, with its own dye's light and the leaks on top of it.
import markup
import unicode
import ./curves { Sample, Span }
import ./drawing { Block, Plot, axis_height, heading, line_height, moved, page_width, stacked }
import ./leaks { Leak }
import ./palette
import ./reports { Report }
import ./shapes
import ./traces
import ./views

const most_columns = 5
const gap = 16.0

// A close-up is the same, whatever the range and whichever others there are.
pub fn close_ups(report: Report, channels: [Size], whole_span: Span) -> Block {
  count = report.optics.channels.size
  columns = max(count.ceil_div(count.ceil_div(most_columns)), 3)
  width = drawing.px((page_width + gap) / F64(columns) - gap)
  cards = channels.map(channel => card(report, channel, whole_span, width))

  var rows: List<Block> = [
    heading(
      "What each detector sees",
      "The channel's own dye is solid and each leak is hatched, with an area to match its percentage.",
    ),
  ]
  for row in cards.chunks(columns) {
    var parts = List<Html>(), height = 0.0
    for column, each in row {
      parts.push(moved(each.body, F64(column) * (width + gap), 0.0))
      height = max(height, each.height)
    }

    rows.push(Block { body: Html.join(parts), height })
  }

  stacked(rows, 12.0)
}

// One dye's light in a channel. `leak` is none for the channel's own dye.
data Light { dye: Size, leak: Leak?, trace: List<Sample> }

// Each trace is scaled so that its area is the dye's cross-talk.
fn lights_in(report: Report, channel: Size, whole_span: Span) -> List<Light> {
  var sources = List<(Size, Leak?)>()
  if report.assignment.dye_in(channel) is some(dye) { sources.push((dye, none)) }
  for leak in report.leaks {
    if leak.channel == channel { sources.push((leak.dye, leak)) }
  }

  sources.map(((dye, leak)) => {
    scale = report.optics.excitation(dye, channel)
      / (report.optics.emitted(dye) * F64(report.reference(dye)))
    trace = traces.of_product(report.optics.light_path(dye, channel), whole_span)
    Light { dye, leak, trace: traces.scaled(trace, scale) }
  })
}

fn card(report: Report, index: Size, whole_span: Span, width: F64) -> Block {
  channel = report.optics.channels[index]
  lights = lights_in(report, index, whole_span)
  var span = views.bar_within(channel, whole_span) else whole_span
  for light in lights {
    if traces.span_above(light.trace, 0.01) is some(lit) { span = span.joined(lit) }
    if traces.span_without_tails(light.trace, 0.004) is some(bulk) { span = span.joined(bulk) }
  }

  plot = Plot {
    id: 2 + index,
    span: Span { low: span.low - 10, high: span.high + 10 },
    width,
    height: 110.0,
  }

  tallest =
    lights.map(light => traces.height(light.trace)).filter(height => height > 0.0).max() else 1.0
  light_plot = Plot { ..plot, top_level: tallest * 1.08 }

  var parts: List<Html> = [plot.frame(), shapes.filter_shape(plot, channel)], key = List<Block>()
  var leaked = List<(Leak, List<Sample>)>()
  if not report.assignment.is_used(index) { key.push(key_line("Unused", "", width)) }
  for light in lights {
    trace = light.trace.filter(sample => plot.span.has(sample.wavelength))
    color = palette.dye_color(report.optics.dyes[light.dye])
    if light.leak is some(leak) {
      leaked.push((leak, trace))
      key.push(
        key_line(
          "{leak.percent}% {report.dye_name(leak.dye)}",
          "{drawing.hatched(swatch)}{drawing.edge(swatch, color)}",
          width,
        )
      )
    } else {
      parts.push(light_plot.rainbow(trace, 0.85))
      key.push(
        key_line(
          report.dye_name(light.dye),
          "<polygon points=\"{swatch}\" fill=\"{color}\"/>",
          width,
        )
      )
    }
  }

  parts.push(shapes.shading(light_plot, report, leaked))

  lasers = channel.lasers.map(laser => curves.number_text(laser)).join(" + ")
  title = Block {
    body: """
      <text class="name" y="13">{fitted(channel.name, width)}</text>
      <text class="note" y="30">{fitted("Lit at {lasers} nm", width)}</text>
      """,
    height: 2.0 * line_height,
  }

  stacked(
    [title, Block { body: Html.join(parts), height: plot.height + axis_height }, stacked(key, 0.0)],
    3.0,
  )
}

const swatch = "1,3 13,3 13,15 1,15"

fn key_line(text: Str, mark: Html, width: F64) -> Block {
  Block {
    body: "{mark}<text x=\"20\" y=\"14\">{fitted(text, width - 20.0)}</text>",
    height: line_height,
  }
}

fn fitted(text: Str, width: F64) -> Text {
  unicode.truncate(text, (width / drawing.text_width("x")).floor().to_int_clamped(1, 1000))
}
