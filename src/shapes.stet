// The shapes inside a plot, whether it's a wide one or a close-up: spectra, filters and shades.
import markup
import ./curves { Curve, Sample, Span }
import ./drawing { Plot }
import ./leaks { Leak }
import ./optics { Channel, Dye }
import ./palette { dye_color }
import ./reports { Report }
import ./traces

pub fn spectrum(plot: Plot, dye: Dye, curve: Curve, opacity: F64) -> Html {
  fill = plot.rainbow(traces.of_product([curve], plot.span), opacity)
  "{fill}<g class=\"dye\" stroke=\"{dye_color(dye)}\">{outline(plot, [curve])}</g>\n"
}

pub fn filter_shape(plot: Plot, channel: Channel) -> Html {
  area = plot.area(traces.of_product(channel.filters, plot.span))
  "<g class=\"filter\"><polygon points=\"{area}\"/>{outline(plot, channel.filters)}</g>\n"
}

// Draws the product of the curves, with dots wherever one of them is a guess.
fn outline(plot: Plot, factors: [Curve]) -> Html {
  var low = plot.span.low, high = plot.span.high, lines = List<Html>()
  for factor in factors {
    low = max(low, factor.measured.low)
    high = min(high, factor.measured.high)
  }

  if factors.any(factor => factor.span != factor.measured) {
    lines.push(
      "<polyline class=\"guess\" points=\"{plot.line(traces.of_product(factors, plot.span))}\"/>"
    )
  }

  if low <= high {
    lines.push("<polyline points=\"{plot.line(traces.of_product(factors, Span { low, high }))}\"/>")
  }

  Html.join(lines)
}

// Hatching dims what's under it, so the outlines come after all of it.
pub fn shading(plot: Plot, report: Report, leaked: [(Leak, List<Sample>)]) -> Html {
  var fills = List<Html>(), edges = List<Html>()
  for (leak, trace) in leaked {
    points = plot.visible_area(traces.trimmed(trace))
    title = report.describe_leak(leak)
    fills.push("<g class=\"leak\"><title>{title}</title>{drawing.hatched(points)}</g>\n")
    edges.push(drawing.edge(points, dye_color(report.optics.dyes[leak.dye])))
  }

  Html.join(fills + edges)
}
