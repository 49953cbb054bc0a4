// Generated requests for a panel, and a plain model of their answers. The model follows the words
// of README.md, and tries everything.
import random { Rng }

// `rows` has each dye's signals in percent, and `places` has each place's dyes as written.
pub data Request {
  rows: List<List<Int>>,
  places: List<List<Size>>,
  minimum: Int,
  share: Int,
  limit: Int,
}

// There are few signals to choose from, and some dyes are twins, so that panels often tie.
pub fn Request.generate(seed: u32) -> Request {
  var rng = random.new(seed), rows = List<List<Int>>()
  channels = 1 + rng.below(5)
  for dye in 0..1 + rng.below(7) {
    row = List.filled_by(channels, _ => [0, 0, 0, 1, 2, 20, 45, 90][rng.below(8)])
    rows.push(if dye > 0 and rng.below(4) == 0 { rows[rng.below(dye)] } else { row })
  }

  Request {
    rows,
    places: List.filled_by(1 + rng.below(4), _ => any_place(edit rng, rows.size)),
    minimum: [1, 1, 2, 21][rng.below(4)],
    share: [0, 0, 25, 50, 100][rng.below(5)],
    limit: [0, 5, 30, 100][rng.below(4)],
  }
}

fn any_place(edit rng: Rng, dye_count: Size) -> List<Size> {
  var dyes = List.filled_by(dye_count, dye => Size(dye))
  if rng.below(3) == 0 { return dyes }
  rng.shuffle(edit dyes)
  dyes.truncate(1 + rng.below(dye_count))
  dyes
}

// Every way to take a different item from each list, with the items that are written first, first.
pub fn ways(lists: [List<Size>]) -> List<List<Size>> {
  last = lists.last() else return [[]]
  ways(lists[..lists.size - 1])
    .flat_map(way => last.filter(item => not way.has(item)).map(item => way + [item]))
}

// Every way to give each of the dyes a different channel that suits it.
pub fn Request.assignments(self, dyes: [Size]) -> List<List<Size>> {
  ways(dyes.map(dye => {
    row = @rows[dye]
    List
      .filled_by(row.size, channel => Size(channel))
      .filter(own => row[own] >= @minimum and row.all(other => row[own] * 100 >= @share * other))
  }))
}

// The most places that can be filled at once.
pub fn Request.most_filled(self) -> Int {
  var subsets: List<List<List<Size>>> = [[]]
  for place in @places { subsets += subsets.map(subset => subset + [place]) }
  subsets
      .filter(subset => ways(subset).any(dyes => not @assignments(dyes).is_empty()))
      .map(subset => subset.size)
      .max()
    else panic("no places can always be filled")
}

// `cost` is the tenths of a percent above the limit, and then the dimness. `worsts` has the worst
// cross-talk, in tenths, of each assignment that costs that little.
pub data PlainPanel { dyes: List<Size>, cost: (Int, Int), worsts: List<Int> }

// Every panel, with the best first.
pub fn Request.panels(self) -> List<PlainPanel> {
  var seen = Set<List<Size>>(), panels = List<PlainPanel>()
  for dyes in ways(@places) {
    if not seen.add(dyes.sorted()) { continue }
    scores = @assignments(dyes).map(channels => @score(dyes, channels))
    cost = scores.map(score => score.0).min() else continue
    worsts = scores.filter(score => score.0 == cost).map(score => score.1)
    panels.push(PlainPanel { dyes, cost, worsts })
  }

  panels.sorted_by(panel => panel.cost)
}

fn Request.score(self, dyes: [Size], channels: [Size]) -> ((Int, Int), Int) {
  var excess = 0, dimness = 0, worst = 0
  for at, dye in dyes {
    whole = @rows[dye][channels[at]]

    // Brightness is compared in steps of 0.1%, which are counted down from the largest Int.
    dimness += ((F64(Int.max_value()) / F64(whole * 1_000_000)).ln() * 1000.0).round().to_int()
      else panic("it's small")
    for channel in channels.filter(channel => channel != channels[at]) {
      tenths = (@rows[dye][channel] * 1000).ceil_div(whole)
      excess += max(tenths - @limit * 10, 0)
      worst = max(worst, tenths)
    }
  }

  ((excess, dimness), worst)
}
