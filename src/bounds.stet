// The least that a panel can cost, worked out from some of its dyes, before any has a channel.
import ./planning { Cost }
import ./settings { Settings }
import ./signals { Signals }

// Two sums, neither of which is more than the panel's cost. `by_channel` is close when nearly every
// channel has to be used. `by_pair` adds up what the dyes do to each other, two at a time, and is
// close when there are channels to spare.
pub data Bound { by_channel: Cost = Cost {}, by_pair: Cost = Cost {} }

pub fn Bound.plus(self, other: Bound) -> Bound {
  Bound { by_channel: @by_channel.plus(other.by_channel), by_pair: @by_pair.plus(other.by_pair) }
}

pub fn Bound.lesser(self, other: Bound) -> Bound {
  Bound { by_channel: min(@by_channel, other.by_channel), by_pair: min(@by_pair, other.by_pair) }
}

pub fn Bound.cost(self) -> Cost { max(@by_channel, @by_pair) }

// A dye in a channel that suits it. `excess` is its cross-talk above the limit in each channel.
data Seat { channel: Size, dimness: Int, excess: List<Int> }

// A panel's bound is `base`, plus the share of each of its dyes, plus the clash of each pair. A dye
// that no channel suits has no share.
pub type Bounds {
  pub readonly base: Bound,
  pub readonly shares: List<Bound?>,
  seats: List<List<Seat>>,
}

// There has to be a panel of this size.
pub fn Bounds.new(signals: Signals, settings: Settings, size: Size) -> Bounds {
  seats = List.filled_by(signals.dye_count(), dye => seats_for(signals, dye, settings))
  usable = Set.of(seats.flat_map(own => own.map(seat => seat.channel))).keys()

  // A channel's price is the least that any dye costs in it. A panel pays at least the lowest
  // prices, and each dye's share is what it costs beyond that.
  var prices = Map<Size, Cost>()
  for seat in seats.flat_map(own => own) {
    cost = seat.least_cost(usable, size)
    prices[seat.channel] = min(prices.get(seat.channel) else cost, cost)
  }

  lowest = prices.values().sorted()[..size]
  var base = Cost {}
  for price in lowest { base = base.plus(price) }

  shares = seats.map(own => {
    beyond = own.map(seat => {
      seat.least_cost(usable, size).minus(min(prices[seat.channel], lowest[size - 1]))
    })

    some(Bound {
      by_channel: try beyond.min(),
      by_pair: Cost { dimness: try own.map(seat => seat.dimness).min() },
    })
  })

  Bounds { base: Bound { by_channel: base }, shares, seats }
}

fn seats_for(signals: Signals, dye: Size, settings: Settings) -> List<Seat> {
  (row, needed) = (signals.by_dye[dye], signals.needed(dye, settings))
  var seats = List<Seat>()
  for channel, own in row {
    if own < needed { continue }
    excess = row.map(signal => planning.excess(signal, own, settings.limit))
    seats.push(Seat { channel, dimness: planning.dimness(own), excess })
  }

  seats
}

// At best, the rest of the panel is in the channels that this leaks into least.
fn Seat.least_cost(self, usable: [Size], size: Size) -> Cost {
  others = usable.filter(channel => channel != @channel).map(channel => @excess[channel])
  Cost { excess: others.sorted()[..size - 1].sum(), dimness: @dimness }
}

// The least that two dyes leak into each other's channels, or none if they can't both have one.
pub fn Bounds.clash(self, one: Size, other: Size) -> Bound? {
  var least: Int? = none
  for seat in @seats[one] {
    for facing in @seats[other] {
      if seat.channel == facing.channel { continue }
      excess = seat.excess[facing.channel] + facing.excess[seat.channel]
      least = min(least else excess, excess)
    }
  }

  Bound { by_pair: Cost { excess: try least } }
}

// About how long `clash` takes.
pub fn Bounds.clash_steps(self, one: Size, other: Size) -> Int {
  @seats[one].size * @seats[other].size
}
