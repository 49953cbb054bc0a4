// Makes a curve of a dye's or a filter's file. It finds the widest gap, and cuts off the noise.
import ./curves { Curve, Kind, Nanometers, Sample, Span }
import ./dye_files
import ./filter_files
import ./readings { margin }

pub fn parse(name: Str, kind: Kind, text: Str) -> Curve {
  claim if succeeds {
    result.span == result.measured and result.name == name and result.kind == kind
  }

  samples = match kind {
    :absorption | :emission => dye_files.samples_in(text)
    :transmission => filter_files.samples_in(text)
  }

  // Cutting off noise changes levels and adds samples, so a gap is looked for without that.
  Curve.new(name, kind, without_noise(samples), widest_gap(samples))
}

// Whether two neighbors are too far apart, and too different, to trust the line between them.
fn is_gap(before: Sample, after: Sample) -> Bool {
  after.wavelength - before.wavelength > 50 and (after.level - before.level).abs() > 0.01 + margin
}

// Of gaps that are equally wide, it returns the first.
fn widest_gap(samples: [Sample]) -> Span? {
  var widest: Span? = none
  for i in 1..samples.size {
    (before, after) = (samples[i - 1], samples[i])
    if not is_gap(before, after) { continue }
    gap = Span { low: before.wavelength, high: after.wavelength }
    if widest is some(other) and other.high - other.low >= gap.high - gap.low { continue }
    widest = gap
  }

  widest
}

// Cuts the line through the samples off at 0 and at 1. It gets a sample on each side of where it
// crosses one of those, since moving only its ends would tilt it.
fn without_noise(samples: [Sample]) -> List<Sample> {
  var points = copy samples
  for i in 1..samples.size {
    (before, after) = (samples[i - 1], samples[i])
    for bound in [0.0, 1.0] {
      if not (min(before.level, after.level) < bound < max(before.level, after.level)) { continue }
      share = (bound - before.level) / (after.level - before.level)
      steps = (after.wavelength - before.wavelength).units
      below = before.wavelength
        + Nanometers.units((share * F64(steps)).floor().to_int_clamped(0, steps - 1))
      for wavelength in [below, below + curves.step] {
        points.push(Sample { wavelength, level: curves.level_between(before, after, wavelength) })
      }
    }
  }

  // The sort is stable, so where two are at one wavelength, the one that was measured is kept.
  points.sort_by_int(point => point.wavelength.units)
  points.dedup_by(point => point.wavelength)
  points.map(point => Sample { ..point, level: point.level.clamp(0.0, 1.0) })
}
