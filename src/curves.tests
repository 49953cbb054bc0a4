import ./fixtures { curve, nm, span }

const ramp: List<(Int, F64)> = [(500, 0.25), (510, 1.0), (550, 0.5)]

test "a curve is a straight line between its samples" {
  dye = curve(:emission, ramp)
  expect dye.level_at(500) == 0.25 and dye.level_at(510) == 1.0 and dye.level_at(550) == 0.5
  expect dye.level_at(505) == 0.625 and dye.level_at(540) == 0.625
}

test "a curve that already covers what's needed has no warning" {
  expect curve(:emission, ramp).extended(span(500, 550)).warning() is none
}

test "a filter is held at its last level, with a warning" {
  filter = curve(:transmission, ramp, "LP500").extended(span(400, 600))
  expect filter.level_at(400) == 0.25 and filter.level_at(450) == 0.25
  expect filter.level_at(600) == 0.5
  expect filter.warning()
    == "The transmission of LP500 was only measured from 500 to 550 nm. Below that it's held at 25.0%. Above that it's held at 50.0%."
}

test "emission drops to 0 at once, with a warning that says how much was left" {
  dye = curve(:emission, ramp, "GFP").extended(span(520, 600))
  expect dye.level_at(550.001) == 0.0 and dye.level_at(600) == 0.0
  expect dye.warning()
    == "The emission of GFP was only measured from 500 to 550 nm. Above that it's taken as 0, though it ends at 50.0%."
}

test "even the smallest extension of a curve that ends at 0 gives a warning" {
  dye = curve(:absorption, [(500, 0.0), (510, 1.0)], "GFP").extended(Span.at(499.999))
  expect dye.warning()
    == "The absorption of GFP was only measured from 500 to 510 nm. Below that it's taken as 0."
}

test "extending changes nothing that was measured" (kind: Kind, below: u8, above: u8) {
  measured = curve(kind, ramp)
  wider = measured.extended(span(500 - Int(below), 550 + Int(above)))
  for at in 500..=550 { expect wider.level_at(nm(at)) == measured.level_at(nm(at)) }
}

test "a wavelength in the wrong unit is refused" {
  expect wavelength(632.8) == 632.8
  expect wavelength(0.488) is none and wavelength(20_000.0) is none
  expect wavelength(F64.nan()) is none
}
