// The three warnings about a curve, and how the chart draws a guess.
import server/scenarios { read_file, run_command, write_file }
import /src/labs { Lab, PlainCurve }
import /src/main { guesses_about, summary_of, warnings_in, with_files }
import /src/pictures { DrawnPlot, Picture, expect_stretch }
import ./folders { all_lasers_lab, example_in, short_curves_lab }

// `group` draws the product of the curves. Its solid line hides the dotted one where both run.
fn expect_outline(generated: Lab, plot: DrawnPlot, group: Str, factors: [PlainCurve]) {
  low = F64(factors.map(curve => curve.low()).max() else panic("there's a curve"))
  high = F64(factors.map(curve => curve.high()).min() else panic("there's a curve"))
  expect_stretch(plot, plot.solid_line(group), low, high)

  dotted = plot.dotted_line(group)
  expect (dotted is not none)
    == factors.any(curve => generated.shortfall_warning(curve) is not none)
  if dotted is some(line) {
    (needed_low, needed_high) = generated.needed(factors[0].kind)
    expect_stretch(plot, line, min(low, needed_low), max(high, needed_high))
  }
}

test "a long slope with no readings is warned of, and still counts as a straight line"
    with scenarios {
  with_files(all_lasers_lab, () => {
    write_file("lab/dyes/AF488/emission.csv", "nm,value\n400,0\n490,0\n520,100\n550,40\n900,0\n")
    result = run_command("lab AF488")
    expect result.stderr == """
      AF488 goes in Green, with a signal of 29.5%.
      1 leak above 5%:
        AF488 leaks 51.3% into Red, which is unused.
      Warning: The emission of AF488 has no readings between 550 and 900 nm. It's taken to be a straight line there.

      """
    expect result.stdout.contains(">1 of 1 dye assigned. 1 leak above 5%. 1 warning.<")
    expect not result.stdout.contains(`class="guess"`)
  })
}

test "absorption that's cut short before its peak is warned of, and is a guess about a dye that lost"
    with scenarios {
  with_files(example_in("lab"), () => {
    write_file("lab/channels.csv", "channel,lasers,filters\nGreen,488,BP525-50\nRed,488,BP630-50\n")
    expect summary_of("lab mCherry")
      == "mCherry goes in Red, with a signal of 3.4%.\nNo leaks above 5%.\n"

    path = "lab/dyes/mCherry/absorption.csv"
    whole = read_file(path) else panic("it's in the example")
    write_file(path, whole.cut_text("495;").0)
    expect summary_of("lab mCherry") == """
      mCherry goes in Red, with a signal of 50.4%.
      No leaks above 5%.
      Warning: The absorption of mCherry is highest at 490 nm, where its readings end. If it peaks beyond that, its signals are too high.

      """
    expect run_command("lab mCherry").stdout.contains(" No leaks above 5%. 1 warning.<")
    expect summary_of("lab EGFP/mCherry").ends_with(guesses_about("mCherry"))
  })
}

test "a curve's three warnings come in order, and a shared filter's comes once" with scenarios {
  with_files(short_curves_lab, () => {
    expect summary_of("lab A") == """
      A goes in Green, with a signal of 81.4%.
      No leaks above 5%.
      Warning: The absorption of A was only measured from 420 to 490 nm. Below that it's held at 2.0%.
      Warning: The absorption of A has no readings between 420 and 480 nm. It's taken to be a straight line there.
      Warning: The absorption of A is highest at 490 nm, where its readings end. If it peaks beyond that, its signals are too high.
      Warning: The transmission of lp was only measured from 400 to 540 nm. Above that it's held at 90.0%.

      """
    expect read_file("chart.svg") is not none
  })
}

test "just the curves that fall short, have a gap or may peak further out are warned of" (seed: u32)
    with scenarios {
  generated = Lab.generate(seed)
  with_files(generated.files(), () => {
    result = run_command("lab {generated.dye_names().join(" ")}")
    expect result.exit_code == 0
    printed = warnings_in(result.stderr)
    expect printed == generated.warnings()
    expect pictures.words_in(result.stdout, "warning") == printed.join(" ")
  })
}

test "a line is solid where its curves were measured, and dotted where one is a guess" (seed: u32)
    with scenarios {
  generated = Lab.generate(seed)
  with_files(generated.files(), () => {
    result = run_command("lab {generated.dye_names().join(" ")}")
    expect result.stdout.contains(".guess \{ stroke-dasharray")
    Picture { absorption, emission, close_ups } = Picture.read(result.stdout)
    for i, dye in generated.dyes {
      expect_outline(generated, absorption, absorption.groups("dye")[i], [dye.absorption])
      expect_outline(generated, emission, emission.groups("dye")[i], [dye.emission])
    }

    for i, channel in generated.channels {
      expect_outline(generated, emission, emission.groups("filter")[i], channel.filters)
      expect_outline(generated, close_ups[i], close_ups[i].groups("filter")[0], channel.filters)
    }
  })
}
