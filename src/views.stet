// Which wavelengths the chart shows. All that zooming changes is decided here.
import ./curves { Span }
import ./drawing { Plot }
import ./optics { Channel, Optics }
import ./reports { Report }
import ./traces

// The wavelengths across the two wide plots.
pub type View =
  | whole(Span)   // all that there is to see, with some to spare at each edge
  | zoomed(Span)  // the range that the visitor chose, whose edges may cut through anything

// The wavelengths that the chart shows unless it's zoomed: every laser and absorption peak, all of
// every dye's glow, and so of every leak, and the start of each channel's bar.
pub fn whole_span(optics: Optics) -> Span {
  var span = optics.laser_span
  for dye in optics.dyes {
    span = span.joined(dye.glow()).joined(Span.at(dye.absorption.peak()))
  }

  for channel in optics.channels {
    if bar_within(channel, optics.window) is some(bar) { span = span.joined(Span.at(bar.low)) }
  }

  Span { low: span.low - 30, high: span.high + 15 }
}

// A plot of this view that's as wide as the page.
pub fn View.plot(self, id: Int, height: F64, top_level: F64) -> Plot {
  width = drawing.page_width
  match self {
    :whole(span) => Plot { id, span, width, height, top_level }
    :zoomed(range) => Plot {
      id,
      span: range,
      width,
      height,
      top_level,
      // A range may be far wider than visible light, which needs a color every 10 nm or so.
      blends: max((range.high - range.low).units / 10_000, drawing.usual_blends),
      // The narrowest range could otherwise have just one number, and so no scale.
      numbers_edges: true,
      widens_inward: true,
    }
  }
}

// The part of a channel's bar that's in view.
pub fn View.bar_of(self, optics: Optics, channel: Channel) -> Span? {
  match self {
    :whole(span) => bar_within(channel, span)
    :zoomed(range) => bar_cut_to(range, optics, channel)
  }
}

// A channel's bar runs from the first wavelength where it passes half of its best to the last. This
// looks no further than `span`, even for that best.
pub fn bar_within(channel: Channel, span: Span) -> Span? {
  traces.span_above(traces.of_product(channel.filters, span), 0.5)
}

// Measures the bar against the channel's best, which may be far outside the range, and then cuts it
// off at the edges.
fn bar_cut_to(range: Span, optics: Optics, channel: Channel) -> Span? {
  // The range is traced by itself, so that its edges are read, and the bar is as fine as the plot.
  whole = optics.window.joined(range)
  parts = [Span { ..whole, high: range.low }, range, Span { ..whole, low: range.high }]
  trace = parts.flat_map(part => traces.of_product(channel.filters, part))

  // Exactly half at an edge is enough, however it was rounded.
  bar = try traces.span_above(trace, 0.5 - 1e-12)
  bar.overlap(range)
}

// Every channel gets a close-up, but a zoomed chart keeps just those with a bar, and those that a
// leak goes into.
pub fn View.close_up_channels(self, report: Report) -> List<Size> {
  claim every channel in 0..report.optics.channels.size {
    if self is :whole(_) or @bar_of(report.optics, report.optics.channels[channel]) is not none {
      result.has(channel)
    }
  }

  // No range hides a leak.
  claim every leak in report.leaks {
    if leak.channel < report.optics.channels.size { result.has(leak.channel) }
  }

  optics = report.optics
  List.filled_by(optics.channels.size, channel => Size(channel)).filter(channel => {
    self is :whole(_)
      or @bar_of(optics, optics.channels[channel]) is not none
      or report.leaks.any(leak => leak.channel == channel)
  })
}
