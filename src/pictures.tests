// Reads a chart back as its viewer would: a close-up by its title, and wavelengths from the axis.
// It also measures the shapes that it finds.

// `level` is a height above the axis, in pixels.
pub data Point { wavelength: F64, level: F64 }

// `x` is its middle, and `bar` has the ends of the bar that's over it, in pixels.
pub data DrawnLabel { text: Text, x: F64, bar: (F64, F64)? }

// `low` and `high` are the wavelengths at the edges. `source` is all that's drawn in the plot, and
// `above` and `below` are its labels.
pub data DrawnPlot {
  title: Text,
  low: F64,
  high: F64,
  width: F64,
  height: F64,
  source: Text,
  above: List<DrawnLabel>,
  below: List<DrawnLabel>,
}

pub data Picture { absorption: DrawnPlot, emission: DrawnPlot, close_ups: List<DrawnPlot> }

pub fn Picture.read(svg: Str) -> Picture {
  parts = svg.split_text("<linearGradient").list()
  plots = List.filled_by(parts.size - 1, i => {
    title = after_each(parts[i], `<text class="name" y="13">`).last().map(text => text.cut('<').0)
    before = parts[i].split_text("<g transform").list()
    rest = parts[i + 1].split_text("<g transform").list()
    read_plot(title else "", rest[0], labels_in(before[before.size - 2]), labels_in(rest[1]))
  })

  Picture { absorption: plots[0], emission: plots[1], close_ups: plots[2..] }
}

fn read_plot(title: Str, source: Str, above: [DrawnLabel], below: [DrawnLabel]) -> DrawnPlot {
  frame = after(source, `<rect class="plot"`)
  ticks = after_each(source, `<text class="tick"`).map(tick => {
    (number(attribute(tick, "x")), number(after(tick, ">").cut('<').0))
  })

  ((first_x, first), (last_x, last)) = (ticks[0], ticks[ticks.size - 1])
  (width, pixel) = (number(attribute(frame, "width")), (last - first) / (last_x - first_x))
  low = first - first_x * pixel
  height = number(attribute(frame, "height"))
  DrawnPlot { title, low, high: low + width * pixel, width, height, source, above, below }
}

fn labels_in(block: Str) -> List<DrawnLabel> {
  block.split_text("</text>").filter_map(part => {
    (before, rest) = part.cut_text(`<text class="label"`)
    tag = try rest
    bar = before.cut_text("<rect").1.map(rect => {
      left = number(attribute(rect, "x"))
      (left, left + number(attribute(rect, "width")))
    })

    DrawnLabel { text: after(tag, ">"), x: number(attribute(tag, "x")), bar }
  })
}

// How many nanometers a pixel is.
pub fn DrawnPlot.pixel(self) -> F64 { (@high - @low) / @width }

pub fn DrawnPlot.has(self, point: Point) -> Bool {
  @low <= point.wavelength <= @high and 0.0 <= point.level <= @height
}

// The contents of each group of this class.
pub fn DrawnPlot.groups(self, class: Str) -> List<Text> {
  after_each(@source, "<g class=\"{class}\"").map(group => Text(group.cut_text("</g>").0))
}

// The points of the first shape in `source` that begins with `tag`, up to the word `points`.
pub fn DrawnPlot.shape(self, source: Str, tag: Str) -> List<Point>? {
  rest = try source.cut_text("{tag}=\"").1
  rest.cut('"').0.words().map(pair => {
    [x, y] = pair.split(',').map(part => number(part)) else panic("a bad point: {pair}")
    Point { wavelength: @low + x * @pixel(), level: @height - y }
  })
}

// The solid line of a dye's or a filter's group, which is empty if none of it is in the plot.
pub fn DrawnPlot.solid_line(self, group: Str) -> List<Point> {
  @shape(group, "<polyline points") else []
}

pub fn DrawnPlot.dotted_line(self, group: Str) -> List<Point>? {
  @shape(group, `<polyline class="guess" points`)
}

// The hatched shapes whose title is this description of a leak.
pub fn DrawnPlot.shades(self, description: Str) -> List<List<Point>> {
  @groups("leak")
    .filter(
      group => group.starts_with("><title>{description}</title>") and group.contains("url(#hatch)")
    )
    .filter_map(group => @shape(group, `<polygon class="hatched" points`))
}

// The light of a close-up's own dye, which is the shape that's filled with the plot's rainbow.
pub fn DrawnPlot.own_light(self) -> List<Point> {
  tag = after(@source, "</g>\n<polygon").cut('>').0
  expect attribute(tag, "fill") == "url(#{attribute(@source, "id")})"
  @shape(tag, " points") else panic("a polygon has points")
}

// The texts of this class as one, since a long sentence is wrapped.
pub fn words_in(svg: Str, class: Str) -> Text {
  after_each(svg, "<text class=\"{class}\"")
    .map(text => after(text, ">").cut('<').0)
    .join(" ")
    .replace("&#39;", "'")
}

// The table of cross-talk, and the lists below it.
pub fn tables_in(svg: Str) -> Text {
  rest = svg.cut_text(">Cross-talk<").1 else panic("there's a table")
  rest.split('<').filter(tag => not tag.starts_with("g transform")).join("<")
}

pub fn height_of(shape: [Point]) -> F64 { shape.map(point => point.level).max() else 0.0 }

// In pixels times nanometers.
pub fn area_below(shape: [Point], cut: F64 = 10_000.0) -> F64 {
  var area = 0.0
  for i in 1..shape.size {
    (left, right) = (shape[i - 1], shape[i])
    width = min(right.wavelength, cut) - left.wavelength
    if width <= 0.0 { continue }
    rise = (right.level - left.level) * width / (right.wavelength - left.wavelength)
    area += width * (left.level + rise / 2.0)
  }

  area
}

// How far off an area may be: a strip half a pixel wide, and the rounding of heights to 0.1 pixel.
pub fn slack(plot: DrawnPlot, shape: [Point]) -> F64 {
  height_of(shape) * max(plot.pixel(), 1.0) / 2.0
    + 0.05 * (shape[shape.size - 1].wavelength - shape[0].wavelength)
}

// A shade that would be under two pixels high or wide is enlarged to that.
pub fn is_to_scale(plot: DrawnPlot, shape: [Point]) -> Bool {
  width = (shape[shape.size - 1].wavelength - shape[0].wavelength) / plot.pixel()
  height_of(shape) > 2.05 and width > 2.05
}

pub fn expect_area(plot: DrawnPlot, shade: [Point], expected: F64, tolerance: F64) {
  expect area_below(shade) >= expected - tolerance
  if is_to_scale(plot, shade) { expect area_below(shade) <= expected + tolerance }
}

// Checks that a line runs from `low` to `high`, as far as those are in the plot.
pub fn expect_stretch(plot: DrawnPlot, line: [Point], low: F64, high: F64) {
  (from, to) = (max(low, plot.low), min(high, plot.high))
  if line.is_empty() {
    expect to - from < plot.pixel()
    return
  }

  expect (line[0].wavelength - from).abs() < plot.pixel()
  expect (line[line.size - 1].wavelength - to).abs() < plot.pixel()
}

fn after(text: Str, marker: Str) -> Str {
  from text

  text.cut_text(marker).1 else panic("there's no {marker}")
}

fn after_each(text: Str, marker: Str) -> List<Text> {
  copy text.split_text(marker).map(part => Text(part))[1..]
}

fn attribute(tag: Str, name: Str) -> Text { after(tag, " {name}=\"").cut('"').0 }

fn number(text: Str) -> F64 { text.to_float() else panic("{text} isn't a number") }
