import ./fixtures { any_share, in_percent, settings_of }
import ./requests { Request }

fn Request.ranked(self, steps: Int = default_steps) -> Ranking {
  rank(@places, in_percent(@rows), settings_of(self), steps)
}

fn Ranking.dyes(self) -> List<List<Size>> { @panels.map(panel => panel.dyes) }

test "a dimmer dye is picked to escape a leak, but only one that's above the limit" {
  estimates = in_percent([[50, 0], [8, 80], [0, 40]])
  expect rank([[0], [1, 2]], estimates, Settings { ..any_share, limit: 9.9 }).dyes()
    == [[0, 2], [0, 1]]
  expect rank([[0], [1, 2]], estimates, Settings { ..any_share, limit: 10 }).dyes()
    == [[0, 1], [0, 2]]
}

test "a tie goes to the alternative that's written first, in the earliest place" {
  twins = in_percent([[50, 0], [50, 0], [0, 50], [0, 50]])
  expect rank([[1, 0], [2, 3]], twins, any_share).dyes() == [[1, 2], [1, 3], [0, 2], [0, 3]]
}

// Returns whether the search said that no panel is better.
fn expect_as_model(request: Request, steps: Int) -> Bool {
  all = request.panels()
  if all.is_empty() {
    expect request.ranked(steps) fails NoPanel { filled } and filled == request.most_filled()
    return true
  }

  ranking = request.ranked(steps)
  expect not ranking.panels.is_empty()
  if ranking.is_best {
    expect ranking.dyes() == all.first_items(4).map(panel => panel.dyes)
  }

  // Even if it stopped early, these are panels, each once, in order and rightly described.
  listed = all.filter(panel => ranking.dyes().has(panel.dyes))
  expect ranking.dyes() == listed.map(panel => panel.dyes)
  for at, panel in ranking.panels { expect listed[at].worsts.has(panel.worst.units) }
  ranking.is_best
}

test "the panels are the best four of them all" (seed: u32) {
  expect expect_as_model(Request.generate(seed), default_steps)
}

test "a search that stops early still picks a panel, and says if another may be better" (
  seed: u32,
) {
  for steps in [0, 1000, 10_000] { _ = expect_as_model(Request.generate(seed), steps) }
}

test "a few panels of many dyes aren't too many, however their dyes could be arranged" {
  rows = List.filled_by(21, dye => List.filled_by(42, channel => if channel / 2 == dye {
    50
  } else {
    0
  }))

  twenty = List.filled_by(20, dye => Size(dye))
  ranking =
    rank(List.filled(20, twenty) + [[0, 20]], in_percent(rows), any_share, steps: 10_000_000)
  expect ranking.is_best and ranking.dyes() == [twenty + [20]]
}
