import ./fixtures { curve, nm, span }

const ramp: List<(Int, F64)> = [(500, 0.25), (510, 1.0), (550, 0.5)]

test "a curve is a straight line between its samples" {
  dye = curve(:emission, ramp)
  expect dye.level_at(500) == 0.25 and dye.level_at(510) == 1.0 and dye.level_at(550) == 0.5
  expect dye.level_at(505) == 0.625 and dye.level_at(540) == 0.625
}

test "a curve that already covers what's needed has no warning" {
  expect curve(:emission, ramp).extended(span(500, 550)).shortfall_warning() is none
}

test "a filter is held at its last level, with a warning" {
  filter = curve(:transmission, ramp, "LP500").extended(span(400, 600))
  expect filter.level_at(400) == 0.25 and filter.level_at(450) == 0.25
  expect filter.level_at(600) == 0.5
  expect filter.shortfall_warning()
    == "The transmission of LP500 was only measured from 500 to 550 nm. Below that it's held at 25.0%. Above that it's held at 50.0%."
}

test "emission drops to 0 at once, with a warning that says how much was left" {
  dye = curve(:emission, ramp, "GFP").extended(span(520, 600))
  expect dye.level_at(550.001) == 0.0 and dye.level_at(600) == 0.0
  expect dye.shortfall_warning()
    == "The emission of GFP was only measured from 500 to 550 nm. Above that it's taken as 0, though it ends at 50.0%."
}

test "even the smallest extension of a curve that ends at 0 gives a warning" {
  dye = curve(:absorption, [(500, 0.0), (510, 1.0)], "GFP").extended(Span.at(499.999))
  expect dye.shortfall_warning()
    == "The absorption of GFP was only measured from 500 to 510 nm. Below that it's taken as 0."
}

test "extending changes nothing that was measured" (kind: Kind, below: u8, above: u8) {
  measured = curve(kind, ramp)
  wider = measured.extended(span(500 - Int(below), 550 + Int(above)))
  for at in 500..=550 { expect wider.level_at(nm(at)) == measured.level_at(nm(at)) }
}

test "a wavelength in the wrong unit is refused" {
  expect wavelength(632.8) == 632.8
  expect wavelength(0.488) is none and wavelength(20_000.0) is none
  expect wavelength(F64.nan()) is none
}

test "areas that are known from calculus" {
  up = curve(:emission, [(500, 0.0), (560, 1.0)])
  down = curve(:transmission, [(500, 1.0), (560, 0.0)])
  expect area_of_product([up], span(500, 560)).is_near(30.0, 1e-12)
  expect area_of_product([up], span(500, 530)).is_near(7.5, 1e-12)
  expect area_of_product([up, down], span(500, 560)).is_near(10.0, 1e-12)
  expect area_of_product([up, up, down, down], span(500, 560)).is_near(2.0, 1e-12)
  expect area_of_product([up], span(510, 510)) == 0.0
}

test "a narrow filter is seen between two samples of a coarse dye" {
  dye = curve(:emission, [(400, 1.0), (700, 1.0)])
  filter = curve(:transmission, [(400, 0.0), (531, 0.0), (532, 1.0), (533, 0.0), (700, 0.0)])
  expect area_of_product([dye, filter], span(400, 700)).is_near(1.0, 1e-12)
}

// Each curve has samples at 500 and 757 nm, and at any wavelengths between.
data Shape { first: u8, between: List<(u8, u8)>, last: u8 }

fn Shape.points(self) -> List<(Int, F64)> {
  var levels = Map.of_pairs([(500, @first), (757, @last)])
  for (offset, level) in @between { levels[501 + Int(offset)] = level }
  levels.map((at, level) => (at, F64(level) / 255.0)).sorted_by(point => point.0)
}

fn plain_level(points: [(Int, F64)], at: F64) -> F64 {
  i = points.find_where(point => F64(point.0) > at) else panic("it's inside the curve")
  ((low, from), (high, to)) = (points[i - 1], points[i])
  from + (to - from) * (at - F64(low)) / F64(high - low)
}

test "the area agrees with a sum of thin slices" (a: Shape, b: Shape, c: Shape) {
  shapes = [a.points(), b.points(), c.points()]
  var expected = 0.0
  for slice in 0..257 * 20 {
    var height = 1.0
    for points in shapes {
      height *= plain_level(points, 500.0 + (F64(slice) + 0.5) / 20.0)
    }

    expected += height / 20.0
  }

  area = area_of_product(shapes.map(points => curve(:transmission, points)), span(500, 757))
  expect (area - expected).abs() < 0.01
}

test "sampling the same shape more finely doesn't change the area" (a: Shape, b: Shape) {
  (coarse, filter) = (curve(:emission, a.points()), curve(:transmission, b.points()))
  fine = curve(:emission, List.filled_by(258, i => (500 + i, coarse.level_at(nm(500 + i)))))
  whole = span(500, 757)
  expect (area_of_product([fine, filter], whole) - area_of_product([coarse, filter], whole)).abs()
    < 1e-9
}
