// Helpers that the tests share.
import ./curves { Curve, Kind, Nanometers, Sample, Span }

pub fn nm(whole: Int) -> Nanometers { Nanometers.units(whole * 1000) }

pub fn span(low: Int, high: Int) -> Span { Span { low: nm(low), high: nm(high) } }

pub fn curve(kind: Kind, points: [(Int, F64)], name: Str = "X") -> Curve {
  Curve.new(name, kind, points.map(((at, level)) => Sample { wavelength: nm(at), level }))
}
