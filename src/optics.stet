// What each detector sees of each dye.
import ./curves { Curve, Nanometers, Span }

pub data Dye { name: Text, absorption: Curve, emission: Curve }

// `lasers` are on while the channel is recorded, and the light passes all of `filters` on its way
// to the detector.
pub data Channel { name: Text, lasers: List<Nanometers>, filters: List<Curve> }

spec fn Dye.extends(self, given: Dye) -> Bool {
  @name == given.name
    and @absorption.extends(given.absorption)
    and @emission.extends(given.emission)
}

spec fn Channel.extends(self, given: Channel) -> Bool {
  @name == given.name
    and @lasers == given.lasers
    and @filters.size == given.filters.size
    and every i, filter in given.filters { @filters[i].extends(filter) }
}

// The dyes and the channels, with each curve extended as far as the estimate reads it. Absorption
// is read in `laser_span`, and light is added up over `window`.
pub type Optics {
  pub readonly dyes: List<Dye>,
  pub readonly channels: List<Channel>,
  pub readonly laser_span: Span,
  pub readonly window: Span,
}
  claim every dye in @dyes {
    dye.absorption.span.covers(@laser_span) and dye.emission.span.covers(@window)
  }
  claim every channel in @channels {
    every laser in channel.lasers { @laser_span.has(laser) }
  }
  claim every channel in @channels {
    every filter in channel.filters { filter.span.covers(@window) }
  }

pub fn Optics.new(dyes: [Dye], channels: [Channel]) -> Optics {
  // Every dye, laser and filter is kept in its place, and each curve with the range that was
  // measured.
  claim result.dyes.size == dyes.size and result.channels.size == channels.size
  claim every i, dye in dyes { result.dyes[i].extends(dye) }
  claim every i, channel in channels { result.channels[i].extends(channel) }

  // None of a dye's light falls outside the window, where it wouldn't be counted.
  claim every dye in dyes { result.window.covers(dye.glow()) }

  laser_span = Span.around(channels.flat_map(channel => channel.lasers))
  window = window_for(dyes, channels)
  Optics {
    dyes: dyes.map(dye => Dye {
      name: dye.name,
      absorption: dye.absorption.extended(laser_span),
      emission: dye.emission.extended(window),
    }),
    channels: channels.map(channel => Channel {
      name: channel.name,
      lasers: channel.lasers,
      filters: channel.filters.map(filter => filter.extended(window)),
    }),
    laser_span,
    window,
  }
}

// Returns the span in which some dye glows or some filter passes light.
fn window_for(dyes: [Dye], channels: [Channel]) -> Span {
  claim every dye in dyes { result.covers(dye.glow()) }

  var ends = List<Nanometers>()
  for at, dye in dyes {
    invariant has_glows(ends, dyes[..at])

    glow = dye.glow()
    ends.extend([glow.low, glow.high])

    // A dye that still glows at the end of its measurements glows beyond them too. Going one step
    // further makes sure of a warning, even if every other curve stops at the same place.
    if dye.emission.level_at(glow.low) > 0.0 { ends.push(glow.low - curves.step) }
    if dye.emission.level_at(glow.high) > 0.0 { ends.push(glow.high + curves.step) }
  }

  for channel in channels {
    invariant has_glows(ends, dyes)

    for filter in channel.filters {
      if filter.lit_span() is some(lit) { ends.extend([lit.low, lit.high]) }
    }
  }

  Span.around(ends)
}

spec fn has_glows(ends: [Nanometers], dyes: [Dye]) -> Bool {
  every dye in dyes { ends.has(dye.glow().low) and ends.has(dye.glow().high) }
}

pub fn Dye.glow(self) -> Span {
  claim @emission.span.covers(result)
  claim @emission.lit_span() == result

  @emission.lit_span() else panic("a dye's emission has a peak")
}

// How strongly a channel's lasers excite a dye, where 1 is one laser at the dye's peak.
pub fn Optics.excitation(self, dye: Size, channel: Size) -> F64 {
  var total = 0.0
  for laser in @channels[channel].lasers { total += @dyes[dye].absorption.level_at(laser) }
  total
}

// What a channel sees of a dye, where 1 is all of its light under one laser at its peak.
pub fn Optics.signal(self, dye: Size, channel: Size) -> F64 {
  passed = curves.area_of_product(@light_path(dye, channel), @window)
  @excitation(dye, channel) * passed / @emitted(dye)
}

// The area under a dye's emission.
pub fn Optics.emitted(self, dye: Size) -> F64 {
  curves.area_of_product([@dyes[dye].emission], @window)
}

// The curves whose product is the light from a dye that reaches a channel's detector.
pub fn Optics.light_path(self, dye: Size, channel: Size) -> List<Curve> {
  claim every curve in result { curve.span.covers(@window) }
  claim identical(result, [@dyes[dye].emission] + @channels[channel].filters)

  var path: List<Curve> = [@dyes[dye].emission]
  path.extend(@channels[channel].filters)
  path
}

spec fn is_warned_of_shortfall_and_gap(curve: Curve, warnings: [Text]) -> Bool {
  (curve.span == curve.measured
      or (curve.shortfall_warning() is some(warning) and warnings.has(warning)))
    and (curve.gap is none or (curve.gap_warning() is some(of_gap) and warnings.has(of_gap)))
}

pub fn Optics.warnings(self) -> List<Text> {
  // Every curve that was extended has its warning here, and so has every curve with a gap.
  claim every dye in @dyes {
    is_warned_of_shortfall_and_gap(dye.absorption, result)
      and is_warned_of_shortfall_and_gap(dye.emission, result)
  }

  claim every channel in @channels {
    every filter in channel.filters { is_warned_of_shortfall_and_gap(filter, result) }
  }

  // So has absorption that was found to be highest at an end. This has a claim of its own for the
  // prover's sake: in one spec function with the other two warnings, it kept
  // `stet prove --thorough` from proving the claim about filters.
  claim every dye in @dyes {
    if dye.absorption.peak_warning() is some(warning) { result.has(warning) }
  }

  var warnings = List<Text>()
  for dye in @dyes {
    add_warnings(edit warnings, dye.absorption)
    add_warnings(edit warnings, dye.emission)
  }

  for channel in @channels {
    for filter in channel.filters { add_warnings(edit warnings, filter) }
  }

  warnings
}

// Adds whichever of its three warnings a curve has. Several channels may share a filter, which is
// only warned of once.
fn add_warnings(edit warnings: List<Text>, curve: Curve) {
  if curve.shortfall_warning() is some(warning) { warnings.push_unique(warning) }
  if curve.gap_warning() is some(warning) { warnings.push_unique(warning) }
  if curve.peak_warning() is some(warning) { warnings.push_unique(warning) }
}
