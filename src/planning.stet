// Chooses a channel for each dye.
import graph
import ./assignments { Assignment }
import ./leaks
import ./settings { Limit, Settings }
import ./signals { Signal, Signals, full_signal }

// `is_best` is false if the search ran out of steps before it had ruled out every other assignment.
pub data Plan { assignment: Assignment, cost: Cost, is_best: Bool, steps_taken: Int }

// About a second's work. The search is exponential at worst, and it takes a dozen overlapping dyes
// with dozens of channels to use this up.
const default_steps = 100_000_000

// This works out the percentages for itself, and doesn't ask `needed` as the search does. Each
// signal has been rounded, by at most half a unit, and that isn't held against a channel.
spec fn is_suitable(signals: Signals, settings: Settings, dye: Int, own: Size?) -> Bool {
  channel = own else return true
  0 <= dye < signals.by_dye.size
    and channel < signals.channel_count
    and signals.by_dye[dye][channel] * 1000 >= settings.min_signal.units * full_signal
    and every other in signals.by_dye[dye] {
      (2 * signals.by_dye[dye][channel] + 1) * 1000 >= settings.min_share.units * (2 * other - 1)
    }
}

// Whether it's an assignment of these dyes to these channels, and each dye's channel gets at least
// the minimum signal from it, and the minimum share of what any other channel gets.
pub spec fn is_allowed(assignment: Assignment, signals: Signals, settings: Settings) -> Bool {
  assignment.channel_of.size == signals.by_dye.size
    and assignment.channel_count == signals.channel_count
    and every dye, own in assignment.channel_of { is_suitable(signals, settings, dye, own) }
}

// Chooses by three things, in this order: the most dyes with a channel that suits them, the least
// cross-talk above the limit in the channels that are used, and the brightest signals.
pub fn plan(signals: Signals, settings: Settings, steps: Int = default_steps) -> Plan {
  claim is_allowed(result.assignment, signals, settings)

  start = brightest(signals, settings)
  var search = Search {
    signals,
    settings,
    current: start,
    best: start,
    best_cost: Cost {},
    steps_left: steps,
  }

  for dye, own in start.channel_of {
    search.best_cost = search.best_cost.plus(search.added_cost(dye, own, decided: dye))
  }

  if search.best_cost.excess == 0 { return search.outcome(steps, is_best: true) }
  search.current = Assignment.empty(signals.dye_count(), signals.channel_count)
  search.explore(0, Cost {}, start.left_out_count()) catch _ {
    return search.outcome(steps, is_best: false)
  }

  search.outcome(steps, is_best: true)
}

// Gives as many dyes as possible a channel. Among the ways to do that, it takes the one whose
// signals have the largest product, which no dye can win by being brighter than the others.
fn brightest(signals: Signals, settings: Settings) -> Assignment {
  claim is_allowed(result, signals, settings)

  var costs = List<u32>()
  for dye, row in signals.by_dye {
    needed = signals.needed(dye, settings)
    for signal in row {
      // The solver pairs up all it can, so an unsuited pair has to outweigh any sum of the others.
      costs.push(if signal >= needed { u32(dimness(signal)) } else { u32.max_value() })
    }
  }

  var assignment = Assignment.empty(signals.dye_count(), signals.channel_count)
  for dye, pick in graph.min_cost_assignment(signals.dye_count(), signals.channel_count, costs) {
    if pick is some(channel) and signals.by_dye[dye][channel] >= signals.needed(dye, settings) {
      // allow(slow-guard): the library does not claim that its picks differ, so this checks it.
      assignment.set(dye, Int(channel))
    }
  }

  assignment
}

// Grows by 1 each time that a signal drops by 0.1%, so the least sum is the largest product.
pub fn dimness(signal: Signal) -> Int {
  require signal > 0

  ((F64(Int.max_value()) / F64(signal)).ln() * 1000.0).round().to_int()
    else panic("the logarithm of a positive Int is small")
}

// `excess` is the cross-talk above the limit, in tenths of a percent. Costs compare by that first.
pub data Cost { excess: Int = 0, dimness: Int = 0 }
pub Cost is Ordered

pub fn Cost.plus(self, other: Cost) -> Cost {
  Cost { excess: @excess + other.excess, dimness: @dimness + other.dimness }
}

pub fn Cost.minus(self, other: Cost) -> Cost {
  Cost { excess: @excess - other.excess, dimness: @dimness - other.dimness }
}

pub fn excess(signal: Signal, reference: Signal, limit: Limit) -> Int {
  max((leaks.crosstalk(signal, reference) - limit).units, 0)
}

data Choice { own: Size?, cost: Cost }

type OutOfSteps {}

// A branch-and-bound search, which decides the dyes in order. It's needed because a leak only
// counts if its channel is used, so what one dye costs depends on where the others are.
type Search {
  signals: read Signals,
  settings: Settings,
  current: Assignment,
  best: Assignment,
  best_cost: Cost,
  steps_left: Int,
}
  claim is_allowed(@current, @signals, @settings) and is_allowed(@best, @signals, @settings)

fn Search.outcome(self, steps_given: Int, is_best: Bool) -> Plan {
  Plan { assignment: @best, cost: @best_cost, is_best, steps_taken: steps_given - @steps_left }
}

// The dyes before `dye` are decided, at a cost of `so_far`, and `spare` more may be left out.
fn Search.explore(edit self, dye: Size, so_far: Cost, spare: Int) {
  claim identical(@signals, old @signals)

  // Deciding more dyes never lowers a cost, so each of the rest adds at least its cheapest choice.
  var bound = so_far
  for later in dye..@signals.dye_count() {
    choices = @choices(later, dye, spare)
    cheapest = choices.first() else return
    bound = bound.plus(cheapest.cost)
  }

  if bound >= @best_cost { return }
  if dye == @signals.dye_count() {
    @best = @current
    @best_cost = so_far
    return
  }

  for choice in @choices(dye, dye, spare) {
    // allow(slow-guard): it is one pass over the dyes, and `choices` has just made many.
    @current.set(dye, choice.own)
    @explore(dye + 1, so_far.plus(choice.cost), if choice.own is none { spare - 1 } else { spare })
    @current.set(dye, none)
  }
}

// Returns what can be done with a dye once the first `decided` dyes are decided, cheapest first.
fn Search.choices(edit self, dye: Size, decided: Size, spare: Int) -> List<Choice> {
  claim if succeeds {
    every choice in result { is_suitable(@signals, @settings, dye, choice.own) }
  }

  @steps_left -= (decided + 1) * (@signals.channel_count + 1)
  if @steps_left < 0 { fail OutOfSteps {} }

  needed = @signals.needed(dye, @settings)
  var choices = List<Choice>()
  for channel, signal in @signals.by_dye[dye] {
    if signal >= needed and not @current.is_used(channel) {
      choices.push(Choice { own: channel, cost: @added_cost(dye, channel, decided) })
    }
  }

  if spare > 0 {
    choices.push(Choice { own: none, cost: @added_cost(dye, none, decided) })
  }

  choices.sort_by(choice => choice.cost)
  choices
}

// The dye's dimness, and its leaks to and from the first `decided` dyes.
fn Search.added_cost(self, dye: Size, own: Size?, decided: Size) -> Cost {
  var cost = Cost {}
  if own is some(channel) { cost.dimness = dimness(@signals.by_dye[dye][channel]) }
  for other, others_own in @current.channel_of[..decided] {
    if others_own is some(channel) { cost.excess += @excess(dye, own, channel) }
    if own is some(channel) { cost.excess += @excess(other, others_own, channel) }
  }

  cost
}

fn Search.excess(self, dye: Size, own: Size?, channel: Size) -> Int {
  excess(
    @signals.by_dye[dye][channel],
    leaks.reference(@signals, dye, own, @settings),
    @settings.limit,
  )
}
