// Generated requests for a panel, and a plain model of their answers. The model follows the words
// of README.md, and tries everything.
import random { Rng }

// `rows` has each dye's signals in percent, and `places` has each place's dyes as written.
pub data Request { rows: List<List<Int>>, places: List<List<Size>>, minimum: Int, share: Int }

// There are few signals to choose from, and some dyes are twins, so that panels often tie.
pub fn Request.generate(seed: u32) -> Request {
  var rng = random.new(seed), rows = List<List<Int>>()
  channels = 1 + rng.below(5)
  for dye in 0..1 + rng.below(7) {
    row = List.filled_by(channels, _ => [0, 0, 0, 1, 2, 20, 45, 90][rng.below(8)])
    rows.push(if dye > 0 and rng.below(4) == 0 { rows[rng.below(dye)] } else { row })
  }

  Request {
    rows,
    places: List.filled_by(1 + rng.below(4), _ => any_place(edit rng, rows.size)),
    minimum: [1, 1, 2, 21][rng.below(4)],
    share: [0, 0, 25, 50, 100][rng.below(5)],
  }
}

fn any_place(edit rng: Rng, dye_count: Size) -> List<Size> {
  var dyes = List.filled_by(dye_count, dye => Size(dye))
  if rng.below(3) == 0 { return dyes }
  rng.shuffle(edit dyes)
  dyes.truncate(1 + rng.below(dye_count))
  dyes
}

// Every way to take a different item from each list, with the items that are written first, first.
pub fn ways(lists: [List<Size>]) -> List<List<Size>> {
  last = lists.last() else return [[]]
  ways(lists[..lists.size - 1])
    .flat_map(way => last.filter(item => not way.has(item)).map(item => way + [item]))
}

// Every way to give each of the dyes a different channel that suits it.
pub fn Request.assignments(self, dyes: [Size]) -> List<List<Size>> {
  ways(dyes.map(dye => {
    row = @rows[dye]
    List
      .filled_by(row.size, channel => Size(channel))
      .filter(own => row[own] >= @minimum and row.all(other => row[own] * 100 >= @share * other))
  }))
}

// The most places that can be filled at once.
pub fn Request.most_filled(self) -> Int {
  var subsets: List<List<List<Size>>> = [[]]
  for place in @places { subsets += subsets.map(subset => subset + [place]) }
  subsets
    .filter(subset => ways(subset).any(dyes => not @assignments(dyes).is_empty()))
    .map(subset => subset.size)
    .max() else panic("no places can always be filled")
}
