// Turns curves into few enough points to draw.
import ./curves { Curve, Nanometers, Sample, Span }

// About one for each pixel of the widest plot.
const columns = 1000

// Returns the product of the curves, over the part of `wanted` that they all cover.
pub fn of_product(factors: [Curve], wanted: Span) -> List<Sample> {
  // Between two corners a product can bend, so there's a point halfway, and one in each column.
  var points = curves.corners(factors, wanted)
  for i in 1..points.size { points.push((points[i - 1] + points[i]).div(2, :down)) }
  width = (wanted.high - wanted.low).units
  for column in 0..columns {
    points.push(wanted.low + Nanometers.units(width * column / columns))
  }

  points.sort()
  points.dedup()

  var samples = List<Sample>()
  for wavelength in points {
    level = product_at(factors, wavelength) else continue

    // There's no wavelength halfway along a single step, but if one curve drops to 0 in it as
    // another rises from 0, all of a leak may be there.
    if level == 0.0
        and samples.last() == Sample { wavelength: wavelength - curves.step, level: 0.0 } {
      samples.push(Sample { wavelength, level: product_just_below(factors, wavelength) })
    }

    samples.push(Sample { wavelength, level })
  }

  thinned(samples, Nanometers.units(width / columns + 1))
}

fn product_at(factors: [Curve], point: Nanometers) -> F64? {
  var product = 1.0
  for factor in factors {
    if not factor.span.has(point) { return none }
    product *= factor.level_at(point)
  }

  product
}

// The product half a step below `point`.
fn product_just_below(factors: [Curve], point: Nanometers) -> F64 {
  var product = 1.0
  for factor in factors {
    below = point - curves.step
    if not (factor.span.has(below) and factor.span.has(point)) { return 0.0 }
    product *= (factor.level_at(below) + factor.level_at(point)) / 2.0
  }

  product
}

// Keeps the ends and the extremes of each column, so that a narrow spike or notch still shows, and
// only the ends of a flat stretch.
fn thinned(samples: [Sample], column_width: Nanometers) -> List<Sample> {
  var kept = List<Sample>()
  for column in samples.chunks_by(sample => sample.wavelength.units / column_width.units) {
    lowest = column.find_min_by(sample => sample.level)
    highest = column.find_max_by(sample => sample.level)
    for i, sample in column {
      if i != 0 and i != column.size - 1 and lowest != i and highest != i { continue }
      if kept.last_items(2) is [a, b] and a.level == b.level == sample.level { _ = kept.pop() }
      kept.push(sample)
    }
  }

  kept
}

pub fn height(trace: [Sample]) -> F64 { trace.max_by(sample => sample.level)?.level else 0.0 }

// Returns the span in which the trace reaches `share` of its height, or none if it's flat at 0.
pub fn span_above(trace: [Sample], share: F64) -> Span? {
  cutoff = height(trace) * share
  first = try trace.first_where(sample => sample.level >= cutoff and sample.level > 0.0)
  last = try trace.last_where(sample => sample.level >= cutoff and sample.level > 0.0)
  Span { low: first.wavelength, high: last.wavelength }
}

// Returns the span that leaves off at most `share` of the trace's area at each end, or none if it
// has no area.
pub fn span_without_tails(trace: [Sample], share: F64) -> Span? {
  var area = 0.0, area_up_to: List<F64> = [0.0]
  for i in 1..trace.size {
    (left, right) = (trace[i - 1], trace[i])
    area += curves.to_float(right.wavelength - left.wavelength) * (left.level + right.level) / 2.0
    area_up_to.push(area)
  }

  if area == 0.0 { return none }
  first = area_up_to.partition_point(part => part <= area * share) - 1
  last = area_up_to.partition_point(part => part < area * (1.0 - share))
  Span { low: trace[first].wavelength, high: trace[last].wavelength }
}

pub fn scaled(trace: [Sample], factor: F64) -> List<Sample> {
  trace.map(sample => Sample { ..sample, level: sample.level * factor })
}

// Leaves off the ends where the trace is 0, but for the points that it rises from.
pub fn trimmed(trace: [Sample]) -> [Sample] {
  first = trace.find_where(sample => sample.level > 0.0) else return trace
  last = trace.find_last_where(sample => sample.level > 0.0) else return trace
  trace[max(first - 1, 0)..min(last + 2, trace.size)]
}
