// These tests run the real main on a simulated machine.
import server/scenarios { CommandResult, read_file, run_command, write_file }
import ./end_to_end/folders {
  all_lasers_lab, example_in, five_percent_lab, half_share_lab, stocked_lab, two_dye_lab,
}
import ./labs { Lab, PlainCurve }
import ./leaks { Limit }
import ./pictures { DrawnPlot, Picture, Point }

pub fn with_files(files: [(Text, Text)], scene: fn()) {
  scenarios.run(main, autostart: false, () => {
    for (path, text) in files { write_file(path, text) }
    scene()
  })
}

// Runs a command that has to succeed, and saves its chart as chart.svg.
pub fn summary_of(command: Str) -> Text {
  result = run_command("{command} -o chart.svg")
  expect result.exit_code == 0 and result.stdout == ""
  result.stderr
}

pub fn warnings_in(summary: Str) -> List<Text> {
  summary.lines().filter_map(line => line.strip_prefix("Warning: ").map(rest => Text(rest)))
}

pub fn refused(message: Str) -> CommandResult {
  CommandResult { exit_code: 2, stderr: "spectra: {message}\n" }
}

pub fn guesses_about(names: Str) -> Text {
  "Warning: The choice also rests on guesses about {names}. Chart a dye alone to see them.\n"
}

test "the channels and the leaks are reported" with scenarios {
  with_files(two_dye_lab, () => {
    expect run_command("lab gfp Cy3").stderr == """
      GFP goes in Green, with a signal of 98.0%.
      Cy3 goes in Red, with a signal of 50.0%.
      1 leak above 5%:
        Cy3 leaks 14.5% into Green, the channel of GFP.

      """
    expect run_command("lab GFP Cy3 --limit 14.5").stderr.ends_with("No leaks above 14.5%.\n")
    expect run_command("lab Cy3").stderr.ends_with("Cy3 leaks 14.5% into Green, which is unused.\n")
  })
}

test "a dye that's left out is named, with the reason and its leaks" with scenarios {
  with_files(two_dye_lab, () => {
    expect run_command("lab GFP Cy3 --min-signal 50.1").stderr
      .contains("Cy3 has no channel: none gets a signal of 50.1% from it.")
    write_file("lab/channels.csv", "channel,lasers,filters\nGreen,490,green\n")
    expect run_command("lab Cy3 GFP").stderr == """
      Cy3 has no channel: each one that sees it well enough is taken.
      GFP goes in Green, with a signal of 98.0%.
      1 leak above 5%:
        Cy3 leaks 100.0% into Green, the channel of GFP.

      """
  })
}

test "a dye isn't sent to a channel that barely sees it, to escape a leak" with scenarios {
  with_files(all_lasers_lab, () => {
    summary = run_command("lab DAPI AF488").stderr
    expect summary.contains("AF488 goes in Green, with a signal of 65.0%.")
    expect summary.contains("DAPI leaks 43.6% into Green, the channel of AF488.")
  })
}

test "the second of two green dyes is left out, and not put in Red" with scenarios {
  with_files(all_lasers_lab, () => {
    summary = run_command("lab AF488 EGFP").stderr
    expect summary.contains("EGFP goes in Green")
    expect summary.contains("AF488 has no channel: each one that sees it well enough is taken.")
  })
}

test "with a share of 0, any channel that gets the minimum signal will do" with scenarios {
  with_files(all_lasers_lab, () => {
    expect run_command("lab DAPI AF488 --min-share 0").stderr
      .contains("AF488 goes in Red, with a signal of 10.3%.")
  })
}

test "exactly half of the brightest signal is enough, unless more is asked for" with scenarios {
  // The second filter makes the signals 2/3 and 1/3, which are rounded away from each other.
  (passed, signal) = each(("0.8", "32.0"), ("0.833333333333", "33.3"))
  with_files(half_share_lab(passed), () => {
    expect run_command("lab A B").stderr.contains("B goes in Two, with a signal of {signal}%.")
    expect run_command("lab A B --min-share 50.1").stderr
      .contains("B has no channel: each one that sees it well enough is taken.")
  })
}

test "a limit that's out of range is refused" with scenarios {
  option = each(
    "--limit -1",
    "--limit 101",
    "--limit x",
    "--min-signal 0",
    "--min-share -0.1",
    "--min-share 100.1",
    "--min-share 50.05",
    "--min-share half",
  )
  with_files(two_dye_lab, () => { expect run_command("lab GFP {option}").exit_code == 2 })
}

test "a wrong choice of dyes is refused" with scenarios {
  with_files(two_dye_lab, () => {
    write_file("lab/dyes/Thumbs.db", "This isn't a dye.")
    expect run_command("lab") == refused("name the dyes to chart. The dyes are: Cy3, GFP")
    expect run_command("lab ../x")
      == refused("there's no dye called \"..\". The dyes are: Cy3, GFP")
    expect run_command("lab GFP gfp") == refused("GFP is named twice")
  })
}

test "a file that's missing or wrong is named" with scenarios {
  with_files(two_dye_lab, () => {
    expect run_command("nowhere GFP") == refused("nowhere/channels.csv: no such file or folder")
    write_file("lab/dyes/GFP/emission.csv", "500,1\n510,x\n")
    expect run_command("lab GFP")
      == refused("lab/dyes/GFP/emission.csv: line 2: \"x\" isn't a number")
    write_file("lab/channels.csv", "channel,lasers,filters\nBlue,405,blue\n")
    expect run_command("lab Cy3") == refused("lab/filters/blue.csv: no such file or folder")
  })
}

test "a filter's fractions under a % header are refused, since they'd hide a leak" with scenarios {
  rows = "400,0\n569,0\n570,0.9\n620,0.9\n621,0\n900,0\n"
  with_files(all_lasers_lab, () => {
    write_file("lab/filters/red.csv", "nm,%T\n{rows}")
    expect run_command("lab AF488 -o chart.svg") == refused(
      "lab/filters/red.csv: its readings look like fractions, so "
        + "write them as fractions with no % in the header. "
        + "Do that for a really dark filter too, with 0.01 for 1%"
    )
    expect read_file("chart.svg") is none

    write_file("lab/filters/red.csv", "nm,T\n{rows}")
    expect run_command("lab AF488").stderr.contains("AF488 leaks 15.9% into Red")
  })
}

test "a dark filter may be in percent if it reads above 1.05" with scenarios {
  with_files(all_lasers_lab, () => {
    write_file("lab/channels.csv", "channel,lasers,filters\nGreen,488,dark\n")
    write_file("lab/filters/dark.csv", "nm,%T\n400,1.1\n900,1.1\n")
    expect run_command("lab AF488").stderr.contains("AF488 goes in Green, with a signal of 1.1%.")
  })
}

test "a long slope with no readings is warned of, and still counts as a straight line"
    with scenarios {
  with_files(all_lasers_lab, () => {
    write_file("lab/dyes/AF488/emission.csv", "nm,value\n400,0\n490,0\n520,100\n550,40\n900,0\n")
    result = run_command("lab AF488")
    expect result.stderr == """
      AF488 goes in Green, with a signal of 29.5%.
      1 leak above 5%:
        AF488 leaks 51.3% into Red, which is unused.
      Warning: The emission of AF488 has no readings between 550 and 900 nm. It's taken to be a straight line there.

      """
    expect result.stdout.contains(">1 of 1 dye assigned. 1 leak above 5%. 1 warning.<")
    expect not result.stdout.contains(`class="guess"`)
  })
}

test "just the curves that fall short, have a gap or may peak further out are warned of" (seed: u32)
    with scenarios {
  generated = Lab.generate(seed)
  with_files(generated.files(), () => {
    result = run_command("lab {generated.dye_names().join(" ")}")
    expect result.exit_code == 0
    printed = warnings_in(result.stderr)
    expect printed == generated.warnings()
    expect pictures.words_in(result.stdout, "warning") == printed.join(" ")
  })
}

// Checks that a line runs from `low` to `high`, as far as those are in the plot.
fn expect_stretch(plot: DrawnPlot, line: [Point], low: F64, high: F64) {
  (from, to) = (max(low, plot.low), min(high, plot.high))
  if line.is_empty() {
    expect to - from < plot.pixel()
    return
  }

  expect (line[0].wavelength - from).abs() < plot.pixel()
  expect (line[line.size - 1].wavelength - to).abs() < plot.pixel()
}

// `group` draws the product of the curves. Its solid line hides the dotted one where both run.
fn expect_outline(generated: Lab, plot: DrawnPlot, group: Str, factors: [PlainCurve]) {
  low = F64(factors.map(curve => curve.low()).max() else panic("there's a curve"))
  high = F64(factors.map(curve => curve.high()).min() else panic("there's a curve"))
  solid = plot.shape(group, "<polyline points") else []
  expect_stretch(plot, solid, low, high)

  dotted = plot.shape(group, `<polyline class="guess" points`)
  expect (dotted is not none) == factors.any(curve => generated.warning(curve) is not none)
  if dotted is some(line) {
    (needed_low, needed_high) = generated.needed(factors[0].kind)
    expect_stretch(plot, line, min(low, needed_low), max(high, needed_high))
  }
}

test "a line is solid where its curves were measured, and dotted where one is a guess" (seed: u32)
    with scenarios {
  generated = Lab.generate(seed)
  with_files(generated.files(), () => {
    result = run_command("lab {generated.dye_names().join(" ")}")
    expect result.stdout.contains(".guess \{ stroke-dasharray")
    Picture { absorption, emission, close_ups } = Picture.read(result.stdout)
    for i, dye in generated.dyes {
      expect_outline(generated, absorption, absorption.groups("dye")[i], [dye.absorption])
      expect_outline(generated, emission, emission.groups("dye")[i], [dye.emission])
    }

    for i, channel in generated.channels {
      expect_outline(generated, emission, emission.groups("filter")[i], channel.filters)
      expect_outline(generated, close_ups[i], close_ups[i].groups("filter")[0], channel.filters)
    }
  })
}

test "absorption that's cut short before its peak is warned of, and is a guess about a dye that lost"
    with scenarios {
  with_files(example_in("lab"), () => {
    write_file("lab/channels.csv", "channel,lasers,filters\nGreen,488,BP525-50\nRed,488,BP630-50\n")
    expect summary_of("lab mCherry")
      == "mCherry goes in Red, with a signal of 3.4%.\nNo leaks above 5%.\n"

    path = "lab/dyes/mCherry/absorption.csv"
    whole = read_file(path) else panic("it's in the example")
    write_file(path, whole.cut_text("495;").0)
    expect summary_of("lab mCherry") == """
      mCherry goes in Red, with a signal of 50.4%.
      No leaks above 5%.
      Warning: The absorption of mCherry is highest at 490 nm, where its readings end. If it peaks beyond that, its signals are too high.

      """
    expect run_command("lab mCherry").stdout.contains(" No leaks above 5%. 1 warning.<")
    expect summary_of("lab EGFP/mCherry").ends_with(guesses_about("mCherry"))
  })
}

test "a filter in optical density is refused, but a dye may be in it" with scenarios {
  with_files(example_in("lab"), () => {
    write_file("lab/channels.csv", "channel,lasers,filters\nGreen,488,BP525-50 + camera + ND\n")
    for text in ["nm,OD\n340,1\n900,1\n", "nm,OD\n340,6\n900,1\n", "nm,OD (%)\n340,6\n900,1\n"] {
      write_file("lab/filters/ND.csv", text)
      expect run_command("lab EGFP -o chart.svg") == refused(
        "lab/filters/ND.csv: its header looks like optical density. Give the filter's transmission instead"
      )
      expect read_file("chart.svg") is none
    }

    path = "lab/dyes/EGFP/absorption.csv"
    absorption = read_file(path) else panic("it's in the example")
    write_file(path, absorption.replace("Wavelength (nm),Absorption", "nm,OD"))
    write_file("lab/filters/ND.csv", "nm,Photodiode behind OD1 (%)\n340,10\n900,10\n")
    expect summary_of("lab EGFP").starts_with("EGFP goes in Green, with a signal of 6.2%.")
  })
}

test "cross-talk of exactly the limit isn't a leak, and doesn't cost a dye its place"
    with scenarios {
  with_files(five_percent_lab(), () => {
    expect summary_of("lab C D/B/A") == """
      Picked C, A, with a worst cross-talk of 5.0%.
      Next best:
        C, B, with a worst cross-talk of 0.0%.
        C, D, with a worst cross-talk of 5.1%.
      C goes in Blue, with a signal of 78.9%.
      A goes in Green, with a signal of 78.9%.
      No leaks above 5%.

      """
    expect summary_of("lab C D").contains("D leaks 5.1% into Blue, the channel of C.")
  })
}

type Tenths = Int where 2 <= it <= 990

test "behind a gray filter, any dye's cross-talk is just what that passes, in print and chart" (
  seed: u32,
  tenths: Tenths,
) with scenarios {
  generated = Lab.generate(seed)
  dye = generated.dyes[0]
  channel = generated.channels.first_where(each => dye.signal(each) > 0.0011) else return
  lasers = channel.lasers.map(laser => "{laser}").join("+")
  filters = channel.filters.map(filter => filter.name).join("+")
  (percent, below) = (Limit.units(tenths), Limit.units(tenths - 1))
  with_files(generated.files(), () => {
    write_file("lab/filters/gray.csv", "300,{F64(tenths) / 1000.0}\n900,{F64(tenths) / 1000.0}\n")
    write_file(
      "lab/channels.csv",
      "channel,lasers,filters\nClear,{lasers},{filters}\nGray,{lasers},{filters}+gray\n",
    )

    at_limit = run_command("lab D0 --min-signal 0.1 --limit {percent}")
    expect at_limit.stderr.contains("\nNo leaks above ")
    expect at_limit.stdout.contains(">{percent}%<") and not at_limit.stdout.contains(`class="leak"`)

    above = run_command("lab D0 --min-signal 0.1 --limit {below}")
    expect above.stderr.contains("D0 leaks {percent}% into Gray")
    expect above.stdout.contains(">{percent}%<") and above.stdout.count(`class="leak"`) == 2
  })
}
