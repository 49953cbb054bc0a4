// Curves over wavelength. A curve can only be read inside its span. `extended` is the one way to
// widen that, and the curve then has a `shortfall_warning` to give.

pub type Nanometers = Decimal(3)

// The smallest difference between two wavelengths.
pub const step: Nanometers = 0.001

// Returns none for a number that can't be a wavelength of light in nanometers, as when it's in
// micrometers or meters.
pub fn wavelength(number: F64) -> Nanometers? {
  if 100.0 <= number <= 10_000.0 { Nanometers.from_float(number, :half_even) } else { none }
}

pub fn to_float(length: Nanometers) -> F64 { F64(length.units) / 1000.0 }

pub fn number_text(length: Nanometers) -> Text { length.text().without_trailing_zeros() }

// Both ends are included.
pub data Span { low: Nanometers, high: Nanometers } where low <= high

pub fn Span.at(point: Nanometers) -> Span { Span { low: point, high: point } }

pub fn Span.has(self, point: Nanometers) -> Bool { @low <= point <= @high }

pub fn Span.covers(self, other: Span) -> Bool { @low <= other.low and other.high <= @high }

// Returns the smallest span that covers both.
pub fn Span.joined(self, other: Span) -> Span {
  Span { low: min(@low, other.low), high: max(@high, other.high) }
}

// Returns the wavelengths that both have, which may be just one.
pub fn Span.overlap(self, other: Span) -> Span? {
  claim every point: Nanometers {
    (result is some(both) and both.has(point)) == (@has(point) and other.has(point))
  }

  (low, high) = (max(@low, other.low), min(@high, other.high))
  if low <= high { Span { low, high } } else { none }
}

pub fn Span.around(points: [Nanometers]) -> Span {
  require not points.is_empty()

  claim every point in points { result.has(point) }

  var span = Span.at(points[0])
  for point in points { span = span.joined(Span.at(point)) }
  span
}

pub fn Span.text(self) -> Text { "{number_text(@low)} to {number_text(@high)} nm" }

// A level is from 0 to 1. It's a share of a dye's peak, or of the light that reaches a filter.
pub data Sample { wavelength: Nanometers, level: F64 }

// `is_held` says whether the curve is extended at its last measured level, or at 0.
pub table Kind | is_held: Bool {
  absorption   | true
  emission     | false
  transmission | true
}

spec fn is_rising(samples: [Sample]) -> Bool {
  every i in 0..samples.size {
    every j in i + 1..samples.size { samples[i].wavelength < samples[j].wavelength }
  }
}

// Between two samples, a curve is a straight line. `gap` is the widest stretch between two readings
// where that line is in doubt.
pub type Curve {
  pub readonly name: Text,
  pub readonly kind: Kind,
  pub readonly measured: Span,
  pub readonly span: Span,
  pub readonly gap: Span?,
  samples: List<Sample>,
}
  claim @samples.size >= 2
  claim is_rising(@samples)
  claim @span.low <= @measured.low < @measured.high <= @span.high
  claim @samples[0].wavelength == @span.low and @samples[@samples.size - 1].wavelength == @span.high
  claim every sample in @samples { @span.has(sample.wavelength) }

pub fn Curve.new(take name: Text, kind: Kind, take samples: List<Sample>, gap: Span?) -> Curve {
  require samples.size >= 2
  require every i in 1..samples.size { samples[i - 1].wavelength < samples[i].wavelength }

  claim result.measured.low == (old samples)[0].wavelength
  claim result.measured.high == (old samples)[(old samples).size - 1].wavelength
  claim result.span == result.measured and result.gap == gap
  claim result.name == old name and result.kind == kind and identical(result.samples, old samples)

  span = Span { low: samples[0].wavelength, high: samples[samples.size - 1].wavelength }
  Curve { name, kind, measured: span, span, gap, samples }
}

pub fn Curve.level_at(self, point: Nanometers) -> F64 {
  proved require @span.has(point)

  // It gives a sample's own level, or else reads the line between the two that are nearest.
  claim every sample in @samples {
    if sample.wavelength == point { identical(result, sample.level) }
  }

  claim every i in 1..@samples.size {
    if @samples[i - 1].wavelength < point < @samples[i].wavelength {
      identical(result, level_between(@samples[i - 1], @samples[i], point))
    }
  }

  next = @samples.partition_point(sample => sample.wavelength < point)
  after = @samples[next]
  if after.wavelength == point { return after.level }
  level_between(@samples[next - 1], after, point)
}

pub fn level_between(before: Sample, after: Sample, point: Nanometers) -> F64 {
  share = to_float(point - before.wavelength) / to_float(after.wavelength - before.wavelength)
  before.level + (after.level - before.level) * share
}

// Returns the span outside of which every sample is 0, or none if they all are.
pub fn Curve.lit_span(self) -> Span? {
  claim if result is some(lit) { @span.covers(lit) }
  claim every i in 1..@samples.size {
    if @samples[i - 1].level > 0.0 or @samples[i].level > 0.0 {
      result is some(lit)
        and lit.has(@samples[i - 1].wavelength)
        and lit.has(@samples[i].wavelength)
    }
  }

  first = try @samples.find_where(sample => sample.level > 0.0)
  last = try @samples.find_last_where(sample => sample.level > 0.0)
  Span {
    low: @samples[max(first - 1, 0)].wavelength,
    high: @samples[min(last + 1, @samples.size - 1)].wavelength,
  }
}

// Whether this is `original` with nothing changed but that it goes further.
pub spec fn Curve.extends(self, original: Curve) -> Bool {
  @name == original.name
    and @kind == original.kind
    and @measured == original.measured
    and @gap == original.gap
    and identical(@samples_in(original.span), original.samples[..])
}

spec fn Curve.samples_in(self, span: Span) -> [Sample] {
  @samples.filter(sample => span.low <= sample.wavelength <= span.high)
}

// Returns the curve with a guess for each part of `needed` that it lacks.
pub fn Curve.extended(self, needed: Span) -> Curve {
  claim result.span == @span.joined(needed)
  claim result.extends(self)

  var samples = List<Sample>()
  if needed.low < @span.low {
    level = if @kind.is_held { @samples[0].level } else { 0.0 }
    samples.push(Sample { wavelength: needed.low, level })
    if needed.low < @span.low - step {
      samples.push(Sample { wavelength: @span.low - step, level })
    }
  }

  samples.extend(@samples)
  if needed.high > @span.high {
    level = if @kind.is_held { @samples[@samples.size - 1].level } else { 0.0 }
    if needed.high > @span.high + step {
      samples.push(Sample { wavelength: @span.high + step, level })
    }

    samples.push(Sample { wavelength: needed.high, level })
  }

  Curve {
    name: @name,
    kind: @kind,
    measured: @measured,
    span: @span.joined(needed),
    gap: @gap,
    samples,
  }
}

// Says what was guessed, if the measurements fell short and the curve has been extended.
pub fn Curve.shortfall_warning(self) -> Text? {
  claim (result is none) == (@span == @measured)

  if @span == @measured { return none }
  var warning = "The {@kind.name} of {@name} was only measured from {@measured.text()}."
  if @span.low < @measured.low {
    warning.add(" Below that it's {@guess_past(@measured.low)}.")
  }

  if @span.high > @measured.high {
    warning.add(" Above that it's {@guess_past(@measured.high)}.")
  }

  warning
}

fn Curve.guess_past(self, end: Nanometers) -> Text {
  last = @samples.first_where(sample => sample.wavelength == end)
    else panic("a curve keeps its measured samples")
  if last.level == 0.0 { return "taken as 0" }
  level = if last.level < 0.001 { "under 0.1%" } else { "{(last.level * 100.0).to_fixed(1)}%" }
  if @kind.is_held { "held at {level}" } else { "taken as 0, though it ends at {level}" }
}

// Names the widest gap between the readings, if there's one.
pub fn Curve.gap_warning(self) -> Text? {
  claim (result is none) == (@gap is none)

  gap = try @gap
  "The {@kind.name} of {@name} has no readings between {number_text(gap.low)} and "
    + "{number_text(gap.high)} nm. It's taken to be a straight line there."
}

// Absorption is scaled to its highest reading, which may not be the peak if it's at an end.
pub fn Curve.peak_warning(self) -> Text? {
  if @kind != :absorption { return none }
  for end in [@measured.low, @measured.high] {
    level = @level_at(end)
    if @samples.all(sample => sample.level <= level) {
      return "The absorption of {@name} is highest at {number_text(end)} nm, where its readings "
        + "end. If it peaks beyond that, its signals are too high."
    }
  }

  none
}

// Returns the ends of `span`, and each wavelength between them where one of the curves has a
// sample, in order. Every curve is straight from one of these to the next.
pub fn corners(curves: [Curve], span: Span) -> List<Nanometers> {
  claim every point in result { span.has(point) }
  claim every i in 1..result.size { result[i - 1] < result[i] }
  claim result.has(span.low) and result.has(span.high)
  claim every curve in curves {
    every sample in curve.samples {
      if span.low <= sample.wavelength <= span.high { result.has(sample.wavelength) }
    }
  }

  var points: List<Nanometers> = [span.low, span.high]
  for curve in curves {
    for sample in curve.samples {
      if span.has(sample.wavelength) { points.push(sample.wavelength) }
    }
  }

  points.sort()
  points.dedup()
  points
}

// Integrates the product of the curves over `span`, with no error but that of rounding.
pub fn area_of_product(curves: [Curve], span: Span) -> F64 {
  proved require every curve in curves { curve.span.covers(span) }

  points = corners(curves, span)
  var area = 0.0
  for i in 1..points.size {
    (left, right) = (points[i - 1], points[i])
    var product: List<F64> = [1.0]
    for curve in curves {
      multiply_by_line(edit product, curve.level_at(left), curve.level_at(right))
    }

    area += to_float(right - left) * product.sum() / F64(product.size)
  }

  area
}

// A product of lines is a polynomial. It's kept as its Bernstein coefficients, whose mean is the
// polynomial's mean. Multiplying only at the ends, as the trapezoid rule does, would be far off
// where two coarse curves slope against each other, and that is where leaks are.
fn multiply_by_line(edit coefficients: List<F64>, left: F64, right: F64) {
  degree = coefficients.size
  coefficients.push(0.0)
  for i in reverse 0..=degree {
    share = F64(i) / F64(degree)
    previous = if i == 0 { 0.0 } else { coefficients[i - 1] }
    coefficients[i] = (1.0 - share) * left * coefficients[i] + share * right * previous
  }
}

pub fn Curve.peak(self) -> Nanometers {
  (@samples.max_by(sample => sample.level) else panic("a curve has samples")).wavelength
}
