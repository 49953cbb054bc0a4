// Which dye takes which place. A dye is its row in the signals.
import graph
import ./settings { Settings }
import ./signals { Signals }

// The dyes that may fill a place, in the order that they were written.
pub type Place = List<Size>

// Whether each place has one of its alternatives, and no dye is in two.
pub fn are_filled(places: [Place], dyes: [Size]) -> Bool {
  dyes.size == places.size
    and every at, dye in dyes { places[at].has(dye) and not dyes[..at].has(dye) }
}

// Fills as many places as can be filled at once, with different dyes that can each have a channel
// that suits them. Returns the dyes in place order.
pub fn fill(places: [Place], signals: Signals, settings: Settings) -> List<Size> {
  // A unit flows through a place, a dye and a channel. A dye is two nodes with one edge between
  // them, so that it's only used once.
  (source, sink, first_place) = (0, 1, 2)
  first_dye = first_place + places.size
  first_channel = first_dye + 2 * signals.dye_count()
  var edges = List<(Int, Int)>(), offers = List<(Size, Size)>()
  for at, place in places {
    edges.push((source, first_place + at))
    for dye in place {
      offers.push((dye, edges.size))
      edges.push((first_place + at, first_dye + 2 * dye))
    }
  }

  for dye, row in signals.by_dye {
    (entry, needed) = (first_dye + 2 * dye, signals.needed(dye, settings))
    edges.push((entry, entry + 1))
    for channel, signal in row {
      if signal >= needed { edges.push((entry + 1, first_channel + channel)) }
    }
  }

  for channel in 0..signals.channel_count { edges.push((first_channel + channel, sink)) }

  network = graph.Network.from_edges(first_channel + signals.channel_count, edges)
    else panic("every edge is between two of the nodes")
  flow = network.max_flow(source, sink, List.filled(edges.size, u32(1)))
  offers.filter(((_, edge)) => flow.edge_flows[edge] > 0).map(((dye, _)) => dye)
}

// Given dyes that fill the places, moves them so that each place in turn has the first of its
// alternatives that still leaves a place for each of the others.
pub fn settled(places: [Place], dyes: [Size]) -> List<Size> {
  var order = copy dyes
  for at, place in places {
    for wanted in place {
      if wanted == order[at] { break }
      if not order[at..].has(wanted) { continue }
      rest = matched(places[at + 1..], order[at..].filter(dye => dye != wanted)) else continue
      order = order[..at] + [wanted] + rest
      break
    }
  }

  order
}

// Returns the dyes in some order in which they fill the places, if there is one.
fn matched(places: [Place], dyes: [Size]) -> List<Size>? {
  misfits = places.flat_map(place => dyes.map(dye => u32(if place.has(dye) { 0 } else { 1 })))
  var order = List<Size>()
  for at, pick in graph.min_cost_assignment(places.size, dyes.size, misfits) {
    dye = dyes[pick else panic("there are as many dyes as places")]
    if not places[at].has(dye) { return none }
    order.push(dye)
  }

  order
}

// How far down its place's alternatives each dye is. Of two panels that tie, the lesser list wins.
pub fn ranks(places: [Place], dyes: [Size]) -> List<Size> {
  List.filled_by(places.size, at => places[at].find(dyes[at]) else panic("a dye fits its place"))
}
