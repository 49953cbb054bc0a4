// What `--range` changes in a run, and what it doesn't.
import server/scenarios { read_file, run_command }
import /src/labs { Lab }
import /src/main { summary_of, with_files }
import /src/pictures { Picture, tables_in }
import ./folders { example_in, stocked_lab }

// Checks a zoomed run's summary, its lasers, and the channels that have a bar and a close-up.
fn expect_zoomed(arguments: Str, summary: Str, lasers: [Int], channels: [Text]) -> Picture {
  expect summary_of("lab {arguments}").contains(summary)
  svg = read_file("chart.svg") else panic("it's saved")
  picture = Picture.read(svg)
  expect picture.absorption.below.map(label => label.text) == lasers.map(at => "{at} nm laser")
  expect svg.count(`class="laser"`) == lasers.size
  expect picture.emission.below.map(label => label.text) == channels
  expect picture.close_ups.map(plot => plot.title) == channels
  expect svg.contains("What each detector sees") == not channels.is_empty()
  picture
}

test "a bad range is refused by name, and there's no chart" with scenarios {
  range = each("500-519", "650-490", "99-700", "700-10001", "490", "-490-650", "490.5-650", "")
  with_files(stocked_lab, () => {
    result = run_command("lab EGFP -o chart.svg --range {range}")
    expect result.exit_code == 2 and result.stdout == "" and result.stderr.contains("--range")
    expect read_file("chart.svg") is none
  })
}

test "a range changes nothing in the summary, the table or the lists" (seed: u32) with scenarios {
  generated = Lab.generate(seed)
  dyes = each(generated.dye_names().join(" "), "--add 2")
  with_files(generated.files(), () => {
    whole = run_command("lab {dyes}")
    for range in ["500-530", "100-10000", "2000-3000"] {
      zoomed = run_command("lab {dyes} --range {range}")
      expect zoomed.exit_code == whole.exit_code and zoomed.stderr == whole.stderr
      if whole.exit_code == 1 { continue }
      expect tables_in(zoomed.stdout) == tables_in(whole.stdout)
      expect pictures.words_in(zoomed.stdout, "panel") == pictures.words_in(whole.stdout, "panel")
    }
  })
}

test "dyes are picked from the whole curves, in the narrowest range too" with scenarios {
  with_files(stocked_lab, () => {
    picture = expect_zoomed(
      "mCherry --add 2 --range 600-620",
      "Picked mCherry, Cy5, EGFP, with a worst cross-talk of 1.7%.",
      [],
      ["Red"],
    )
    expect picture.emission.below[0].bar == (0.0, 1040.0)
  })
}

test "a range keeps just the lasers, bars and close-ups that are in it" with scenarios {
  with_files(stocked_lab, () => {
    _ = expect_zoomed(
      "EGFP mCherry --range 490-650",
      "EGFP goes in Green, with a signal of 74.7%.\nmCherry goes in Red, with a signal of 33.0%.\n"
        + "No leaks above 5%.",
      [561, 640],
      ["Green", "Red"],
    )
    _ = expect_zoomed(
      "DAPI Cy5 --range 100-10000",
      "DAPI goes in Blue, with a signal of 11.0%.\nCy5 goes in Far, with a signal of 66.4%.\n"
        + "No leaks above 5%.",
      [405, 488, 561, 640],
      ["Blue", "Green", "Red", "Far"],
    )
    _ = expect_zoomed(
      "EGFP --range 800-900",
      "EGFP goes in Green, with a signal of 74.7%.\nNo leaks above 5%.",
      [],
      [],
    )
  })
}

test "a bar stops at the edge of the range" with scenarios {
  with_files(stocked_lab, () => {
    picture = expect_zoomed(
      "EGFP Cy3 --range 510-590",
      "Cy3 goes in Red, with a signal of 57.7%.\n1 leak above 5%:\n"
        + "  Cy3 leaks 7.6% into Green, the channel of EGFP.",
      [561],
      ["Green", "Red"],
    )
    [some((left, green_end)), some((red_start, right))] =
      picture.emission.below.map(label => label.bar) else panic("there are two bars")
    expect left == 0.0 and right == 1040.0
    expect (green_end - 526.5).abs() < 2.0 and (red_start - 773.5).abs() < 2.0
  })
}

test "a leak that barely reaches the range is still shown in its channel's close-up"
    with scenarios {
  with_files(example_in("lab"), () => {
    result = run_command("lab EGFP Cy3 mCherry --range 490-600")
    leak = "Cy3 leaks 67.2% into Red, the channel of mCherry."
    expect result.exit_code == 0 and result.stderr.contains(leak)
    picture = Picture.read(result.stdout)
    expect picture.emission.below.map(label => label.text) == ["Green", "Orange"]
    expect picture.close_ups.map(plot => plot.title) == ["Green", "Orange", "Red"]
    expect picture.close_ups[2].groups("leak").any(group => group.contains(leak))
  })
}
