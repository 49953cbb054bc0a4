// Finds the best panels: a different dye in each place, and a channel for every one.
import ./assignments { Assignment }
import ./leaks { Limit }
import ./places as placing { Place }
import ./planning { Cost }
import ./signals { Percent, Signals }

// `dyes` are in place order. `worst` is the largest cross-talk into a channel that the panel uses.
pub data Panel { dyes: List<Size>, cost: Cost, ranks: List<Size>, worst: Percent }

// `panels` has the best first. `is_best` is false if a better one hasn't been ruled out.
pub data Ranking { panels: List<Panel>, is_best: Bool }

// `filled` is the most places that can be filled at once.
pub data NoPanel { filled: Size }

// The best panel and three more.
const most_panels = 4

// A few seconds' work, in steps that are about as long as those of `planning`.
pub const default_steps = 400_000_000

// Ranks panels by what their assignments cost, and then by the order of the alternatives.
pub fn rank(
  places: [Place],
  signals: Signals,
  limit: Limit,
  steps: Int = default_steps,
) -> Ranking {
  // This takes no search, so there's a panel however soon that stops.
  start = placing.fill(places, signals)
  if start.size < places.size { fail NoPanel { filled: start.size } }

  var search = Search {
    places,
    rank_of: places.map(place => List.filled_by(signals.dye_count(), dye => place.find(dye))),
    signals,
    limit,
    current: start,
    steps_left: steps,
  }

  search.consider(placing.settled(places, start))
  search.explore(List.filled_by(places.size, at => Open { at, dyes: places[at] })) catch _ {
    return Ranking { panels: search.best, is_best: false }
  }

  Ranking { panels: search.best, is_best: search.has_best_plans or search.best.size == 1 }
}

// A place that hasn't been decided, and the dyes that may still fill it.
data Open { at: Size, dyes: List<Size> }

type OutOfSteps {}

// This chooses only the dyes, and leaves their channels to `planning`. So a panel is judged by the
// very assignment that naming its dyes gives.
type Search {
  places: [Place],
  rank_of: List<List<Size?>>,  // by place and then by dye
  signals: read Signals,
  limit: Limit,
  current: List<Size>,
  best: List<Panel> = [],
  has_best_plans: Bool = true,
  steps_left: Int,
}

// Tries the ways to fill the open places. The others have their dyes in `current`.
fn Search.explore(edit self, open: [Open]) {
  next = open.min_by(place => place.dyes.size) else {
    // The same dyes may get here in other places too.
    if not @is_listed(@current) and placing.settled(@places, @current) == @current {
      @spend(@places.size * @places.sum(place => place.size))
      @consider(copy @current)
    }

    return
  }

  if Set.of(open.flat_map(place => place.dyes)).size < open.size { return }
  for dye in next.dyes {
    @current[next.at] = dye
    @explore(@narrowed(open, next.at, dye))
  }
}

// What's still open once `dye` has filled the place `at`.
fn Search.narrowed(edit self, open: [Open], at: Size, dye: Size) -> List<Open> {
  @spend(open.sum(place => 20 + place.dyes.size))
  open.filter_map(place => {
    if place.at == at { return none }
    dyes = place.dyes.filter(other => other != dye and not @would_swap(at, dye, place.at, other))
    Open { at: place.at, dyes }
  })
}

// Whether two dyes could change places, and the earlier place would rather that they did.
fn Search.would_swap(self, at: Size, dye: Size, other_at: Size, other: Size) -> Bool {
  if other_at < at { return @would_swap(other_at, other, at, dye) }
  @rank_of[other_at][dye] is not none
    and (@rank_of[at][other], @rank_of[at][dye]) is (some(wanted), some(held))
    and wanted < held
}

fn Search.spend(edit self, steps: Int) {
  @steps_left -= steps
  if @steps_left < 0 { fail OutOfSteps {} }
}

fn Search.is_listed(self, dyes: [Size]) -> Bool { @best.any(panel => panel.dyes == dyes) }

// Lists the dyes if they're a panel, and among the best so far.
fn Search.consider(edit self, dyes: [Size]) {
  sample = @signals.of_dyes(dyes)
  plan = planning.plan(sample, @limit)
  @steps_left -= plan.steps_taken + dyes.size * dyes.size * sample.channel_count
  if plan.assignment.left_out_count() > 0 { return }
  if not plan.is_best { @has_best_plans = false }

  ranks = placing.ranks(@places, dyes)
  @best.push(Panel { dyes, cost: plan.cost, ranks, worst: worst(sample, plan.assignment) })
  @best.sort_by(panel => (panel.cost, panel.ranks[..]))
  @best.truncate(most_panels)
}

fn worst(signals: Signals, assignment: Assignment) -> Percent {
  var largest: Percent = 0
  for dye, own in assignment.channel_of {
    whole = leaks.reference(signals, dye, own)
    for channel, signal in signals.by_dye[dye] {
      if own != channel and assignment.is_used(channel) {
        largest = max(largest, leaks.crosstalk(signal, whole))
      }
    }
  }

  largest
}
