// Chooses a channel for each dye.
import graph
import ./assignments { Assignment }
import ./signals { Signal, Signals }

// Gives as many dyes as possible a channel. Among the ways to do that, it takes the one whose
// signals have the largest product, which no dye can win by being brighter than the others.
pub fn brightest(signals: Signals) -> Assignment {
  var costs = List<u32>()
  for dye, row in signals.by_dye {
    for channel, signal in row {
      // The solver pairs up all it can, so an unusable pair has to outweigh any sum of the others.
      costs.push(
        if signals.is_usable(dye, channel) { u32(dimness(signal)) } else { u32.max_value() }
      )
    }
  }

  var assignment = Assignment.empty(signals.dye_count(), signals.channel_count)
  for dye, pick in graph.min_cost_assignment(signals.dye_count(), signals.channel_count, costs) {
    if pick is some(channel) and signals.is_usable(dye, channel) {
      assignment.set(dye, Int(channel))
    }
  }

  assignment
}

// Grows by 1 each time that a signal drops by 0.1%, so the least sum is the largest product.
fn dimness(signal: Signal) -> Int {
  require signal > 0

  ((F64(Int.max_value()) / F64(signal)).ln() * 1000.0).round().to_int()
    else panic("the logarithm of a positive Int is small")
}
