// Finds the best panels: a different dye in each place, and a channel for every one.
import ./assignments { Assignment }
import ./bounds { Bound, Bounds }
import ./leaks
import ./places as placing { Place }
import ./planning { Cost }
import ./settings { Percent, Settings }
import ./signals { Signals }

// `dyes` are in place order. `worst` is the largest cross-talk into a channel that the panel uses.
pub data Panel { dyes: List<Size>, cost: Cost, ranks: List<Size>, worst: Percent }

// `panels` has the best first. `is_best` is false if a better one hasn't been ruled out.
pub data Ranking { panels: List<Panel>, is_best: Bool }

// `filled` is the most places that can be filled at once.
pub data NoPanel { filled: Size }

// The best panel and three more.
const most_panels = 4

// A few seconds' work, in steps that take about a third as long as those of `planning`. Counting
// them, and not the time, makes every run stop in the same place.
pub const default_steps = 1_000_000_000

// Whether its dyes fill the places and, when they're named, all get a channel, at its cost.
spec fn is_panel(panel: Panel, places: [Place], signals: Signals, settings: Settings) -> Bool {
  plan = planning.plan(signals.of_dyes(panel.dyes), settings)
  placing.are_filled(places, panel.dyes)
    and not plan.assignment.channel_of.has(none)
    and panel.cost == plan.cost
}

// Ranks panels by what their assignments cost, and then by the order of the alternatives.
pub fn rank(
  places: [Place],
  signals: Signals,
  settings: Settings,
  steps: Int = default_steps,
) -> Ranking {
  claim if succeeds {
    every panel in result.panels { is_panel(panel, places, signals, settings) }
  }

  // This takes no search, so there's a panel however soon that stops.
  start = placing.fill(places, signals, settings)
  if start.size < places.size { fail NoPanel { filled: start.size } }

  bounds = Bounds.new(signals, settings, places.size)
  open = List.filled_by(places.size, at => Open {
    at,
    candidates: places[at].filter_map(dye => Candidate { dye, share: try bounds.shares[dye] }),
  })

  var search = Search {
    places,
    rank_of: places.map(place => List.filled_by(signals.dye_count(), dye => place.find(dye))),
    signals,
    settings,
    bounds,
    current: start,
    steps_left: steps,
  }

  // allow(slow-guard): planning the dyes' channels takes longer than checking their places.
  search.consider(placing.settled(places, start))
  search.run(open) catch _ { return Ranking { panels: search.best, is_best: false } }

  Ranking { panels: search.best, is_best: search.has_best_plans or search.best.size == 1 }
}

// `share` is what the dye would add to the bound, with its clashes with the dyes that are decided.
data Candidate { dye: Size, share: Bound }

// A place that hasn't been decided, and what may still fill it, in the order that it was written.
data Open { at: Size, candidates: List<Candidate> }

fn Open.least(self) -> Bound {
  var least = @candidates[0].share
  for candidate in @candidates { least = least.lesser(candidate.share) }
  least
}

type OutOfSteps {}

// A branch-and-bound search. It chooses only the dyes, and leaves their channels to `planning`, so
// a panel is judged by the very assignment that naming its dyes gives.
type Search {
  places: [Place],
  rank_of: List<List<Size?>>,  // by place and then by dye
  signals: read Signals,
  settings: Settings,
  bounds: read Bounds,
  current: List<Size>,
  best: List<Panel> = [],
  has_best_plans: Bool = true,
  steps_left: Int,
}
  claim every panel in @best { is_panel(panel, @places, @signals, @settings) }

fn Search.run(edit self, open: [Open]) {
  @try_greedy(open)
  @explore(open, @bounds.base)
}

// Gives each place in turn its cheapest dye. That's a fair answer if the search stops early, which
// `explore` may not have by then, since it tries twin places' dyes only in their written order.
fn Search.try_greedy(edit self, open: [Open]) {
  next = open.min_by(place => place.candidates.size) else {
    // allow(slow-guard): this happens once.
    @consider(placing.settled(@places, @current))
    return
  }

  chosen = next.candidates.min_by(candidate => candidate.share.cost()) else return
  @current[next.at] = chosen.dye
  rest = open.filter(place => place.at != next.at)
  @try_greedy(rest.map(place => @beside(place, chosen.dye)))
}

// Tries the ways to fill the open places. The others have their dyes in `current`, and those add up
// to `so_far`.
fn Search.explore(edit self, open: [Open], so_far: Bound) {
  var least = so_far
  for place in open {
    first = place.candidates.first() else return
    @current[place.at] = first.dye
    least = least.plus(place.least())
  }

  // With its first candidate in each open place, `current` wins any tie that a panel here could.
  if @is_beaten(least.cost()) { return }
  next = open.min_by(place => place.candidates.size) else return @try_current()
  if not has_enough_dyes(open) { return }

  rest = open.filter(place => place.at != next.at)
  var without_next = so_far
  for place in rest { without_next = without_next.plus(place.least()) }
  for candidate in next.candidates.sorted_by(each => without_next.plus(each.share).cost()) {
    if @last_listed() is some(last) and without_next.plus(candidate.share).cost() > last.cost {
      break
    }

    @current[next.at] = candidate.dye
    @explore(
      rest.map(place => @beside(@in_order(place, next.at, candidate.dye), candidate.dye)),
      so_far.plus(candidate.share),
    )
  }
}

// The panel that another has to beat to be listed, if there's no room for more.
fn Search.last_listed(self) -> read Panel? { @best.get(most_panels - 1) }

fn Search.is_beaten(self, cost: Cost) -> Bool {
  last = @last_listed() else return false
  cost > last.cost or (cost == last.cost and placing.ranks(@places, @current) >= last.ranks)
}

fn Search.try_current(edit self) {
  @spend(@places.size * @places.sum(place => place.size))

  // The same dyes may get here in other places too.
  if placing.settled(@places, @current) != @current { return }

  // allow(slow-guard): the steps for it have just been counted.
  @consider(copy @current)
}

fn has_enough_dyes(open: [Open]) -> Bool {
  open.all(place => place.candidates.size >= open.size)
    or Set.of(open.flat_map(place => place.candidates.map(each => each.dye))).size >= open.size
}

// What may still fill a place once `dye` is in the panel.
fn Search.beside(edit self, place: Open, dye: Size) -> Open {
  var candidates = List<Candidate>(), steps = 20
  for other in place.candidates {
    steps += 4 + @bounds.clash_steps(dye, other.dye)
    if other.dye == dye { continue }
    clash = @bounds.clash(dye, other.dye) else continue
    candidates.push(Candidate { dye: other.dye, share: other.share.plus(clash) })
  }

  @spend(steps)
  Open { at: place.at, candidates }
}

// Leaves out the candidates that would change places with `dye`, which has filled the one at `at`.
fn Search.in_order(edit self, place: Open, at: Size, dye: Size) -> Open {
  @spend(20 + 2 * place.candidates.size)
  candidates = place.candidates.filter(other => not @would_swap(at, dye, place.at, other.dye))
  Open { at: place.at, candidates }
}

// Whether two dyes could change places, and the earlier place would rather that they did.
fn Search.would_swap(self, at: Size, dye: Size, other_at: Size, other: Size) -> Bool {
  if other_at < at { return @would_swap(other_at, other, at, dye) }
  @rank_of[other_at][dye] is not none
    and (@rank_of[at][other], @rank_of[at][dye]) is (some(wanted), some(held))
    and wanted < held
}

fn Search.spend(edit self, steps: Int) {
  @steps_left -= steps
  if @steps_left < 0 { fail OutOfSteps {} }
}

fn Search.is_listed(self, dyes: [Size]) -> Bool { @best.any(panel => panel.dyes == dyes) }

// Lists the dyes if they're a panel, and among the best so far.
fn Search.consider(edit self, dyes: [Size]) {
  require placing.are_filled(@places, dyes)

  if @is_listed(dyes) { return }
  sample = @signals.of_dyes(dyes)
  plan = planning.plan(sample, @settings)
  @steps_left -= 3 * plan.steps_taken + dyes.size * dyes.size * sample.channel_count
  if plan.assignment.left_out_count() > 0 { return }
  if not plan.is_best { @has_best_plans = false }

  ranks = placing.ranks(@places, dyes)
  worst = worst_crosstalk(sample, plan.assignment, @settings)
  @best.push(Panel { dyes, cost: plan.cost, ranks, worst })
  @best.sort_by(panel => (panel.cost, panel.ranks[..]))
  @best.truncate(most_panels)
}

fn worst_crosstalk(signals: Signals, assignment: Assignment, settings: Settings) -> Percent {
  var largest: Percent = 0
  for dye, own in assignment.channel_of {
    whole = leaks.reference(signals, dye, own, settings)
    for channel, signal in signals.by_dye[dye] {
      if own != channel and assignment.is_used(channel) {
        largest = max(largest, leaks.crosstalk(signal, whole))
      }
    }
  }

  largest
}
