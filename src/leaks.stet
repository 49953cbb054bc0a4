// Cross-talk, and which of it is above the limit.
import ./assignments { Assignment }
import ./signals { Percent, Signal, Signals }

pub type Limit = Percent where 0 <= it <= 100

pub data Leak { dye: Size, channel: Size, percent: Percent }

// What a dye's cross-talk is a percentage of. That's its signal in its own channel, or if it has
// none, in its brightest. A dye that nothing sees is measured against the minimum signal, or a
// trace of it would count as 100%.
pub fn reference(signals: Signals, dye: Size, own: Size?) -> Signal {
  claim if own is some(channel) { result == signals.by_dye[dye][channel] }
  claim if own is none {
    result >= signals.floor() and every signal in signals.by_dye[dye] { result >= signal }
  }

  claim if own is none { result == signals.floor() or signals.by_dye[dye].has(result) }

  if own is some(channel) { return signals.by_dye[dye][channel] }
  var brightest = signals.floor()
  for signal in signals.by_dye[dye] { brightest = max(brightest, signal) }
  brightest
}

// Whether the cross-talk could have been exactly this many tenths of a percent, before each signal
// was rounded by at most half a unit.
spec fn could_be(tenths: Int, signal: Signal, reference: Signal) -> Bool {
  tenths >= 0
    and (2 * signal - 1) * 1000 <= tenths * (2 * reference + 1)
    and (2 * signal + 1) * 1000 >= tenths * (2 * reference - 1)
}

// This rounds up, so that a leak is above the limit exactly if the number that's shown is.
pub fn crosstalk(signal: Signal, reference: Signal) -> Percent {
  require reference > 0

  claim (result.units - 1) * reference < signal * 1000 <= result.units * reference

  // A whole number of tenths is shown as that, wherever the signals are fine enough to tell it from
  // the next. Even for the lowest minimum signal, they are up to 9,900%.
  claim every tenths: Int {
    if could_be(tenths, signal, reference) and tenths + 1000 < reference { result.units == tenths }
  }

  Percent.units((signal * 1000).ceil_div(reference))
}

spec fn is_leak(signals: Signals, own: Size?, limit: Limit, dye: Size, channel: Size) -> Bool {
  own != channel
    and signals.by_dye[dye][channel] * 1000 > limit.units * reference(signals, dye, own)
}

spec fn is_listed(found: [Leak], dye: Int, channel: Int) -> Bool {
  any leak in found { leak.dye == dye and leak.channel == channel }
}

spec fn has_its_percent(leak: Leak, signals: Signals, own: Size?) -> Bool {
  if leak.channel >= signals.channel_count { return false }
  (signal, whole) = (signals.by_dye[leak.dye][leak.channel], reference(signals, leak.dye, own))
  (leak.percent.units - 1) * whole < signal * 1000 <= leak.percent.units * whole
}

// Returns the leaks above the limit, largest first, with those into unused channels last.
pub fn find(signals: Signals, assignment: Assignment, limit: Limit) -> List<Leak> {
  require assignment.channel_of.size == signals.by_dye.size
  require assignment.channel_count == signals.channel_count

  claim every dye in 0..signals.by_dye.size {
    every channel in 0..signals.channel_count {
      is_listed(result, dye, channel)
        == is_leak(signals, assignment.channel_of[dye], limit, dye, channel)
    }
  }

  // Each has the right percentage.
  claim every leak in result {
    leak.dye < signals.by_dye.size
      and has_its_percent(leak, signals, assignment.channel_of[leak.dye])
  }

  // Whatever the limit, nobody is left unaware that a dye is brighter in a wrong channel.
  claim every dye, row in signals.by_dye {
    every channel, signal in row {
      if assignment.channel_of[dye] is some(own) and signal > row[own] {
        is_listed(result, dye, channel)
      }
    }
  }

  var found = List<Leak>()
  for dye in 0..signals.by_dye.size {
    invariant every leak in found { leak.dye < dye }

    found.append(leaks_from(signals, dye, assignment.channel_of[dye], limit))
  }

  found.sort_by(leak => (not assignment.is_used(leak.channel), -leak.percent.units))
  found
}

fn leaks_from(signals: Signals, dye: Size, own: Size?, limit: Limit) -> List<Leak> {
  claim every leak in result { leak.dye == dye and has_its_percent(leak, signals, own) }
  claim every channel in 0..signals.channel_count {
    is_listed(result, dye, channel) == is_leak(signals, own, limit, dye, channel)
  }

  whole = reference(signals, dye, own)
  var found = List<Leak>()
  for channel, signal in signals.by_dye[dye] {
    invariant every leak in found { leak.dye == dye and leak.channel < channel }

    percent = crosstalk(signal, whole)
    if own != channel and percent > limit { found.push(Leak { dye, channel, percent }) }
  }

  found
}
