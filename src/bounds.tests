import ./fixtures { in_percent, settings_of }
import ./requests { Request }

fn Bounds.of_panel(self, dyes: [Size]) -> Cost? {
  var bound = @base
  for at, dye in dyes {
    bound = bound.plus(try @shares[dye])
    for other in dyes[..at] { bound = bound.plus(try @clash(dye, other)) }
  }

  bound.cost()
}

test "no panel is ruled out, or costs less than its bound" (seed: u32) {
  request = Request.generate(seed)
  estimates = in_percent(request.rows)
  for panel in request.panels() {
    bounds = Bounds.new(estimates, settings_of(request), panel.dyes.size)
    expect bounds.of_panel(panel.dyes) is some(least)
      and (least.excess, least.dimness) <= panel.cost
  }
}

test "the bound is exact if each dye has one channel that suits it" {
  estimates = in_percent([[50, 10, 0], [20, 80, 4], [0, 9, 30], [0, 0, 0], [70, 0, 0]])
  settings = Settings { min_share: 50 }
  samples: List<List<Size>> = [[0, 1], [1, 2], [0, 1, 2], [4, 1, 2]]
  for dyes in samples {
    expect Bounds.new(estimates, settings, dyes.size).of_panel(dyes)
      == planning.plan(estimates.of_dyes(dyes), settings).cost
  }

  bounds = Bounds.new(estimates, settings, 2)
  expect bounds.shares[3] is none and bounds.clash(0, 4) is none
}
