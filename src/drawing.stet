// The pieces that the parts of the chart are drawn with. Lengths are in pixels.
import markup
import unicode
import ./curves { Nanometers, Sample, Span }
import ./palette
import ./traces

// The page's width inside its margins, unless a table needs more.
pub const page_width = 1040.0
pub const line_height = 18.0

// A part of the page, drawn with its top left corner at 0, 0.
pub data Block { body: Html, height: F64, width: F64 = page_width }

pub fn stacked(blocks: [Block], gap: F64) -> Block {
  var parts = List<Html>(), bottom = 0.0, width = 0.0
  for i, block in blocks {
    if i > 0 { bottom += gap }
    parts.push(moved(block.body, 0.0, bottom))
    bottom += block.height
    width = max(width, block.width)
  }

  Block { body: Html.join(parts), height: bottom, width }
}

pub fn moved(body: Html, x: F64, y: F64) -> Html {
  "<g transform=\"translate({px(x)} {px(y)})\">{body}</g>\n"
}

pub fn px(length: F64) -> F64 { length.round_to(1) }

// A generous guess, since the font is up to whatever shows the picture.
pub fn text_width(text: Str) -> F64 { F64(unicode.display_width(text)) * 7.4 }

pub fn heading(title: Str, note: Str = "") -> Block {
  Block {
    body: "<text y=\"14\"><tspan class=\"heading\">{title}</tspan><tspan class=\"note\" dx=\"14\">{note}</tspan></text>",
    height: line_height,
  }
}

pub const usual_blends = 40

// Maps wavelengths across, and levels from 0 to `top_level` upward. `id` is unique on the page.
pub data Plot {
  id: Int,
  span: Span,
  width: F64,
  height: F64,
  top_level: F64 = 1.0,
  blends: Int = usual_blends,   // how many times its rainbow fades from one color to the next
  numbers_edges: Bool = false,  // whether a round wavelength gets its number even at an edge
  widens_inward: Bool = false,  // whether a thin shade or bar at an edge is kept inside the plot
}

pub fn Plot.x(self, wavelength: Nanometers) -> F64 {
  px(@width * curves.to_float(wavelength - @span.low) / curves.to_float(@span.high - @span.low))
}

fn Plot.y(self, level: F64) -> F64 { px(@height * (1.0 - level / @top_level)) }

// The `points` of a line along the trace.
pub fn Plot.line(self, trace: [Sample]) -> Text {
  trace.map(sample => "{@x(sample.wavelength)},{@y(sample.level)}").join(" ")
}

// The `points` of the area under the trace.
pub fn Plot.area(self, trace: [Sample]) -> Text {
  [first, ..] = trace else return ""
  last = trace[trace.size - 1]
  "{@x(first.wavelength)},{@height} {@line(trace)} {@x(last.wavelength)},{@height}"
}

pub const least_size = 2.0

// Where to center a shade or a bar from `left` to `right`, which may be widened to `least_size`.
pub fn Plot.middle(self, left: F64, right: F64) -> F64 {
  (middle, margin) = ((left + right) / 2.0, least_size / 2.0)
  if @widens_inward { middle.clamp(margin, @width - margin) } else { middle }
}

// Like `area`, but at least `least_size` high and wide. A faint or narrow one would otherwise be
// rounded to a line on the axis, among the curves that run along it.
pub fn Plot.visible_area(self, trace: [Sample]) -> Text {
  [first, ..] = trace else return ""
  (level, least_level) = (traces.height(trace), @top_level * least_size / @height)
  (left, right) = (@x(first.wavelength), @x(trace[trace.size - 1].wavelength))
  if right - left < least_size {
    (from, top) = (px(@middle(left, right) - least_size / 2.0), @y(max(level, least_level)))
    to = px(from + least_size)
    return "{from},{@height} {from},{top} {to},{top} {to},{@height}"
  }

  if 0.0 < level < least_level {
    @area(traces.scaled(trace, least_level / level))
  } else {
    @area(trace)
  }
}

// Fills the area under the trace with the color of each wavelength.
pub fn Plot.rainbow(self, trace: [Sample], opacity: F64) -> Html {
  "<polygon points=\"{@area(trace)}\" fill=\"url(#rainbow{@id})\" opacity=\"{opacity}\"/>\n"
}

// The background and the wavelength axis, which takes `axis_height` below the plot.
pub const axis_height = 24.0

pub fn Plot.frame(self) -> Html {
  range = (@span.high - @span.low).units
  stops = List.filled_by<Html>(@blends + 1, i => {
    color = palette.hex_of(@span.low + Nanometers.units(range * i / @blends))
    "<stop offset=\"{F64(i) / F64(@blends)}\" stop-color=\"{color}\"/>"
  })

  var ticks = List<Html>()
  step = @tick_step()
  inset = if @numbers_edges { 0 } else { 1 }
  for units in (@span.low.units + inset).round_up(step)..=@span.high.units - inset by step {
    x = @x(Nanometers.units(units))
    ticks.push("""
      <line class="grid" x1="{x}" x2="{x}" y2="{@height}"/><text class="tick" x="{x}" y="{@height + 20.0}">{units / 1000}</text>
      """)
  }

  """
    <linearGradient id="rainbow{@id}" gradientUnits="userSpaceOnUse" x1="0" x2="{@width}">{stops}</linearGradient>
    <rect class="plot" width="{@width}" height="{@height}"/>{ticks}
    <rect y="{@height + 2.0}" width="{@width}" height="4" fill="url(#rainbow{@id})"/>

    """
}

// The smallest round step that leaves room for the labels, in a wavelength's units.
fn Plot.tick_step(self) -> Int {
  steps = [10, 20, 50, 100, 200, 500, 1000, 2000]
  most_ticks = @width / 44.0
  range = curves.to_float(@span.high - @span.low)
  (steps.first_where(step => range / F64(step) <= most_ticks) else 5000) * 1000
}

// `bar_width` is the width of a bar that's drawn above the text, or 0 for none.
pub data Label { text: Text, x: F64, color: Text, bar_width: F64 = 0.0 }

// Centers each label on its `x`, in the first row where it doesn't touch another.
pub fn label_rows(labels: [Label]) -> Block {
  var row_ends = List<F64>(), parts = List<Html>()
  row_height = if labels.any(label => label.bar_width > 0.0) { 26.0 } else { line_height }
  for label in labels.sorted_by(label => label.x) {
    half = min(max(text_width(label.text), label.bar_width), page_width) / 2.0
    center = label.x.clamp(half, page_width - half)
    row = row_ends.find_where(end => end + 6.0 <= center - half) else row_ends.size
    row_ends.grow_to(row + 1, 0.0)
    row_ends[row] = center + half
    top = F64(row) * row_height
    if label.bar_width > 0.0 {
      parts.push("""
        <rect x="{px(label.x - label.bar_width / 2.0)}" y="{top + 2.0}" width="{px(label.bar_width)}" height="4" rx="2" fill="{label.color}"/>
        """)
    }

    parts.push("""
      <text class="label" x="{px(center)}" y="{top + row_height - 5.0}" fill="{label.color}">{label.text}</text>
      """)
  }

  Block { body: Html.join(parts), height: F64(row_ends.size) * row_height }
}

// The page has to have this once, for `hatched`.
pub fn hatch_pattern() -> Html {
  """
    <pattern id="hatch" width="5" height="5" patternUnits="userSpaceOnUse" patternTransform="rotate(45)">
    <rect width="5" height="5" fill="#0e1119" opacity="0.55"/><rect width="1.6" height="5" fill="#fff"/>
    </pattern>
    """
}

pub fn hatched(points: Str) -> Html {
  "<polygon class=\"hatched\" points=\"{points}\" fill=\"url(#hatch)\"/>"
}

// The outline of a hatched area, which keeps even a very thin one in sight.
pub fn edge(points: Str, color: Str) -> Html {
  "<polygon class=\"edge\" points=\"{points}\" stroke=\"{color}\"/>"
}
