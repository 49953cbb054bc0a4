// Cross-talk, and which of it is above the limit.
import ./assignments { Assignment }
import ./settings { Limit, Percent, Settings }
import ./signals { Signal, Signals, floor, full_signal }

pub data Leak { dye: Size, channel: Size, percent: Percent }

// What a dye's cross-talk is a percentage of. That's its signal in its own channel, or if it has
// none, in its brightest. A dye that nothing sees is measured against the minimum signal, or a
// trace of it would count as 100%.
pub fn reference(signals: Signals, dye: Size, own: Size?, settings: Settings) -> Signal {
  claim if own is some(channel) { result == signals.by_dye[dye][channel] }
  claim if own is none {
    result >= floor(settings) and every signal in signals.by_dye[dye] { result >= signal }
  }

  claim if own is none { result == floor(settings) or signals.by_dye[dye].has(result) }

  if own is some(channel) { return signals.by_dye[dye][channel] }
  var brightest = floor(settings)
  for signal in signals.by_dye[dye] { brightest = max(brightest, signal) }
  brightest
}

// Whether the cross-talk could have been exactly this many tenths of a percent, before each signal
// was rounded by at most half a unit.
spec fn could_be(tenths: Int, signal: Signal, reference: Signal) -> Bool {
  tenths >= 0
    and (2 * signal - 1) * 1000 <= tenths * (2 * reference + 1)
    and (2 * signal + 1) * 1000 >= tenths * (2 * reference - 1)
}

// Whether the cross-talk is above the limit, however the signals were rounded.
spec fn is_above(limit: Limit, signal: Signal, reference: Signal) -> Bool {
  (2 * signal - 1) * 1000 > limit.units * (2 * reference + 1)
}

// This rounds up, so that a leak is above the limit exactly if the number that's shown is. But what
// only the rounding of the signals could have put above the nearest tenth is shown as that.
pub fn crosstalk(signal: Signal, reference: Signal) -> Percent {
  require reference >= full_signal / 1000  // That's the lowest minimum signal.

  claim (result.units - 1) * reference < signal * 1000
  claim signal * 1000 <= result.units * reference or could_be(result.units, signal, reference)
  claim every limit: Limit { (result > limit) == is_above(limit, signal, reference) }

  // A whole number of tenths is shown as that, wherever the signals are fine enough to tell it from
  // the next. Even for the lowest minimum signal, they are below 9,900%.
  claim every tenths: Int {
    if could_be(tenths, signal, reference) and tenths + 1000 < reference { result.units == tenths }
  }

  // Past that, it's still never shown as much less than it was worked out to be.
  claim signal * 2000 < (2 * result.units + 1) * reference

  nearest = (signal * 2000 + reference) / (2 * reference)
  is_more = (2 * signal - 1) * 1000 > nearest * (2 * reference + 1)
  Percent.units(if is_more { nearest + 1 } else { nearest })
}

spec fn is_leak(
  signals: Signals,
  own: Size?,
  settings: Settings,
  dye: Size,
  channel: Size,
) -> Bool {
  signal = signals.by_dye[dye][channel]
  own != channel and is_above(settings.limit, signal, reference(signals, dye, own, settings))
}

spec fn is_listed(found: [Leak], dye: Int, channel: Int) -> Bool {
  any leak in found { leak.dye == dye and leak.channel == channel }
}

spec fn has_its_percent(leak: Leak, signals: Signals, own: Size?, settings: Settings) -> Bool {
  if leak.channel >= signals.channel_count { return false }
  (signal, whole) =
    (signals.by_dye[leak.dye][leak.channel], reference(signals, leak.dye, own, settings))
  whole >= full_signal / 1000 and leak.percent == crosstalk(signal, whole)
}

// Returns the leaks above the limit, largest first, with those into unused channels last.
pub fn find(signals: Signals, assignment: Assignment, settings: Settings) -> List<Leak> {
  require assignment.channel_of.size == signals.by_dye.size
  require assignment.channel_count == signals.channel_count

  claim every dye in 0..signals.by_dye.size {
    every channel in 0..signals.channel_count {
      is_listed(result, dye, channel)
        == is_leak(signals, assignment.channel_of[dye], settings, dye, channel)
    }
  }

  // Each has the right percentage.
  claim every leak in result {
    leak.dye < signals.by_dye.size
      and has_its_percent(leak, signals, assignment.channel_of[leak.dye], settings)
  }

  // Whatever the limit, nobody is left unaware that a dye is brighter in a wrong channel. Only a
  // limit of 100% lets off a difference of one unit, which rounding can make of equal signals.
  claim every dye, row in signals.by_dye {
    every channel, signal in row {
      if assignment.channel_of[dye] is some(own) and signal > row[own] {
        is_listed(result, dye, channel) or (settings.limit == 100 and signal == row[own] + 1)
      }
    }
  }

  var found = List<Leak>()
  for dye in 0..signals.by_dye.size {
    invariant every leak in found { leak.dye < dye }

    found.append(leaks_from(signals, dye, assignment.channel_of[dye], settings))
  }

  found.sort_by(leak => (not assignment.is_used(leak.channel), -leak.percent.units))
  found
}

fn leaks_from(signals: Signals, dye: Size, own: Size?, settings: Settings) -> List<Leak> {
  claim every leak in result {
    leak.dye == dye and has_its_percent(leak, signals, own, settings)
  }

  claim every channel in 0..signals.channel_count {
    is_listed(result, dye, channel) == is_leak(signals, own, settings, dye, channel)
  }

  whole = reference(signals, dye, own, settings)
  var found = List<Leak>()
  for channel, signal in signals.by_dye[dye] {
    invariant every leak in found { leak.dye == dye and leak.channel < channel }

    percent = crosstalk(signal, whole)
    if own != channel and percent > settings.limit { found.push(Leak { dye, channel, percent }) }
  }

  found
}
