// Helpers that the tests share.
import ./curves { Curve, Kind, Nanometers, Sample, Span }
import ./labs { Lab, PlainCurve }
import ./optics { Channel, Dye, Optics }
import ./reports { Report }
import ./requests { Request }
import ./settings { Limit, Percent, Settings }
import ./signals { Signal, Signals }

pub fn nm(whole: Int) -> Nanometers { Nanometers.units(whole * 1000) }

pub fn span(low: Int, high: Int) -> Span { Span { low: nm(low), high: nm(high) } }

// No file is read, so it has no gap however far apart its points are.
pub fn curve(kind: Kind, points: [(Int, F64)], name: Str = "X") -> Curve {
  Curve.new(
    name,
    kind,
    points.map(((at, level)) => Sample { wavelength: nm(at), level }),
    gap: none,
  )
}

// A triangle that's 0 at `peak` ± 50 nm, and was measured from 300 to 900 nm.
pub fn hill(kind: Kind, peak: Int, name: Str) -> Curve {
  curve(kind, [(300, 0.0), (peak - 50, 0.0), (peak, 1.0), (peak + 50, 0.0), (900, 0.0)], name)
}

pub fn dye(name: Str, absorbs: Int, emits: Int) -> Dye {
  Dye { name, absorption: hill(:absorption, absorbs, name), emission: hill(:emission, emits, name) }
}

// A filter with edges that are 1 nm wide, outside `low` and `high`.
pub fn band(low: Int, high: Int) -> Curve {
  points = [(300, 0.0), (low - 1, 0.0), (low, 1.0), (high, 1.0), (high + 1, 0.0), (900, 0.0)]
  curve(:transmission, points, "{low}-{high}")
}

pub fn channel(name: Str, lasers: [Int], filters: [Curve]) -> Channel {
  Channel { name, lasers: lasers.map(laser => nm(laser)), filters }
}

// Has a row for each dye, and a column for each channel.
pub fn in_percent(rows: [List<Int>]) -> Signals {
  by_dye = rows.map(row => row.map(percent => Signal(percent * 1_000_000)))
  Signals { by_dye, channel_count: rows[0].size }
}

// With these, any channel that gets the minimum signal suits a dye.
pub const any_share = Settings { min_share: 0 }

pub fn whole_percent(number: Int) -> Percent { Percent.units(number * 10) }

pub fn settings_of(request: Request) -> Settings {
  Settings {
    limit: whole_percent(request.limit),
    min_signal: whole_percent(request.minimum),
    min_share: whole_percent(request.share),
  }
}

// The report on all of a lab's dyes, with no minimum share.
pub fn report_on(lab: Lab, limit: Limit) -> Report {
  dyes = lab.dyes.map(plain => Dye {
    name: plain.name,
    absorption: curve_of(plain.absorption),
    emission: curve_of(plain.emission),
  })

  channels = lab.channels.map(plain => {
    channel(plain.name, plain.lasers, plain.filters.map(filter => curve_of(filter)))
  })

  Report.new(Optics.new(dyes, channels), Settings { ..any_share, limit })
}

fn curve_of(plain: PlainCurve) -> Curve {
  curve(plain.kind, plain.points.map(((at, percent)) => (at, F64(percent) / 100.0)), plain.name)
}
