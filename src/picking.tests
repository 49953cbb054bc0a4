import ./chart
import ./fixtures { band, channel, curve, dye }
import ./optics { Dye }
import ./pictures

// Its glow is cut off where it's still bright.
fn cut_off(name: Str) -> Dye {
  Dye { ..dye(name, 490, 520), emission: curve(:emission, [(300, 0.0), (520, 1.0)], name) }
}

test "the warnings about the choice follow the others in order, and are charted and counted" {
  offer = Offer {
    dyes: [cut_off("A"), cut_off("B"), cut_off("C")],
    channels: [channel("Green", [488], [band(500, 550)])],
    named: [[2, 1, 0]],
    added: 0,
    skipped: ["D was skipped: it's broken"],
  }

  report = pick(offer, Settings {}, steps: 0)
  expect report.warnings[0].starts_with("The emission of C was only measured")
  expect report.warnings[1..] == [
    "D was skipped: it's broken",
    "The choice also rests on guesses about A, B. Chart a dye alone to see them.",
    "There were too many panels to try them all. Another may be better.",
  ]
  expect pictures.words_in(chart.svg(report), "warning") == report.warnings.join(" ")
  expect chart.svg(report).contains(" 4 warnings.<")
  expect pick(offer, Settings {}).warnings == report.warnings[..3]
}
