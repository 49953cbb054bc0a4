import ./fixtures { band, channel, curve, dye }

fn signal_in(lasers: [Int], filters: [Curve]) -> F64 {
  Optics.new([dye("GFP", 490, 520)], [channel("Green", lasers, filters)]).signal(0, 0)
}

test "a signal is the excitation times the share of the glow that passes" {
  half = curve(:transmission, [(300, 0.5), (900, 0.5)])
  expect signal_in([490], [band(400, 700)]).is_near(1.0, 1e-12)
  expect signal_in([465], [band(400, 700)]).is_near(0.5, 1e-12)
  expect signal_in([465, 500], [band(400, 700)]).is_near(1.3, 1e-12)
  expect signal_in([465], [band(400, 700), half]).is_near(0.25, 1e-12)

  // The upper half of the triangle, and 1/2 - 1/300 nm of its 50 nm under the filter's edge.
  expect signal_in([490], [band(520, 700)]).is_near(0.5 + (0.5 - 1.0 / 300.0) / 50.0, 1e-12)
  expect signal_in([490], [band(600, 700)]) == 0.0
  expect signal_in([640], [band(400, 700)]) == 0.0
}

test "curves that cover all that's read give no warning" {
  optics = Optics.new([dye("GFP", 490, 520)], [channel("Green", [488], [band(500, 550)])])
  expect optics.warnings().is_empty()
}

test "a laser outside the absorption, and a filter outside the emission, are warned of" {
  short = Dye {
    name: "Cy5",
    absorption: curve(:absorption, [(550, 0.1), (650, 1.0)], "Cy5"),
    emission: curve(:emission, [(620, 0.0), (670, 1.0), (720, 0.0)], "Cy5"),
  }

  optics = Optics.new([short], [channel("Green", [488], [band(500, 700)])])
  expect optics.excitation(0, 0) == 0.1
  expect optics.warnings() == [
    "The absorption of Cy5 was only measured from 550 to 650 nm. Below that it's held at 10.0%.",
    "The absorption of Cy5 is highest at 650 nm, where its readings end. If it peaks beyond that, its signals are too high.",
    "The emission of Cy5 was only measured from 620 to 720 nm. Below that it's taken as 0.",
  ]
}

test "a short filter goes on passing light, and has one warning however many channels use it" {
  long_pass = curve(:transmission, [(450, 0.0), (460, 1.0), (500, 1.0)], "LP460")
  channels = [channel("A", [490], [long_pass]), channel("B", [490], [long_pass])]
  optics = Optics.new([dye("GFP", 490, 520)], channels)
  expect optics.signal(0, 0).is_near(1.0, 1e-12)
  expect optics.warnings() == [
    "The transmission of LP460 was only measured from 450 to 500 nm. Above that it's held at 100.0%.",
  ]
}

test "a glow that's cut off is warned of, even if the filter stops at the same place" {
  cut_off = Dye {
    ..dye("Cy7", 750, 780),
    emission: curve(:emission, [(700, 0.0), (780, 1.0)], "Cy7"),
  }

  long_pass = curve(:transmission, [(700, 0.0), (780, 1.0)], "LP")
  warnings = Optics.new([cut_off], [channel("IR", [750], [long_pass])]).warnings()
  expect warnings.size == 2 and warnings[0].ends_with("taken as 0, though it ends at 100.0%.")
}
