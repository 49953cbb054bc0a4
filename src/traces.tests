import ./fixtures { band, curve, span }

test "a trace stops where a curve does" {
  trace = of_product([curve(:emission, [(500, 1.0), (600, 1.0)]), band(400, 700)], span(300, 900))
  expect trace == [Sample { wavelength: 500, level: 1.0 }, Sample { wavelength: 600, level: 1.0 }]
  expect of_product([band(400, 700)], span(100, 200)).is_empty()
}

test "a product bends between the samples" {
  (up, down) =
    (curve(:emission, [(500, 0.0), (600, 1.0)]), curve(:emission, [(500, 1.0), (600, 0.0)]))
  expect height(of_product([up, down], span(500, 600))) == 0.25
}

test "a fine curve is thinned, and keeps a spike of one sample" {
  samples = List.filled_by(50_000, i => Sample {
    wavelength: Nanometers.units(400_000 + i * 5),
    level: if i == 31_337 { 1.0 } else { F64(i % 7) / 100.0 },
  })

  trace = of_product([Curve.new("X", :emission, samples, gap: none)], span(400, 650))
  expect trace.size <= 4 * (columns + 1)
  expect span_above(trace, 0.5) == Span.at(556.685)
}

test "two edges that overlap by less than a column still show" {
  up = curve(:emission, [(100, 0.0), (503, 0.0), (504, 1.0), (9000, 1.0)])
  down = curve(:transmission, [(100, 1.0), (503, 1.0), (504, 0.0), (9000, 0.0)])
  expect height(of_product([up, down], span(100, 9000))) == 0.25
}
