// Which channel each dye gets and what leaks, and how the three settings change that.
import server/scenarios { read_file, run_command, write_file }
import /src/labs { Lab }
import /src/main { summary_of, with_files }
import /src/settings { Limit }
import ./folders { all_lasers_lab, five_percent_lab, half_share_lab, three_dye_lab, two_dye_lab }

test "the channels and the leaks are reported" with scenarios {
  with_files(two_dye_lab, () => {
    expect run_command("lab gfp Cy3").stderr == """
      GFP goes in Green, with a signal of 98.0%.
      Cy3 goes in Red, with a signal of 50.0%.
      1 leak above 5%:
        Cy3 leaks 14.5% into Green, the channel of GFP.

      """
    expect run_command("lab GFP Cy3 --limit 14.5").stderr.ends_with("No leaks above 14.5%.\n")
    expect run_command("lab Cy3").stderr.ends_with("Cy3 leaks 14.5% into Green, which is unused.\n")
  })
}

test "a dye that's left out is named, with the reason and its leaks" with scenarios {
  with_files(two_dye_lab, () => {
    expect run_command("lab GFP Cy3 --min-signal 50.1").stderr
      .contains("Cy3 has no channel: none gets a signal of 50.1% from it.")
    write_file("lab/channels.csv", "channel,lasers,filters\nGreen,490,green\n")
    expect run_command("lab Cy3 GFP").stderr == """
      Cy3 has no channel: each one that sees it well enough is taken.
      GFP goes in Green, with a signal of 98.0%.
      1 leak above 5%:
        Cy3 leaks 100.0% into Green, the channel of GFP.

      """
  })
}

test "all three settings may be given at once" with scenarios {
  with_files(three_dye_lab(), () => {
    expect summary_of("lab DAPI EGFP Cy3 --limit 7.5 --min-signal 20 --min-share 60") == """
      DAPI has no channel: none gets a signal of 20% from it.
      EGFP goes in Green, with a signal of 74.7%.
      Cy3 goes in Red, with a signal of 57.7%.
      2 leaks above 7.5%:
        Cy3 leaks 7.6% into Green, the channel of EGFP.
        DAPI leaks 55.2% into Blue, which is unused.

      """
    expect read_file("chart.svg") is not none
  })
}

test "a dye isn't sent to a channel that barely sees it, to escape a leak" with scenarios {
  with_files(all_lasers_lab, () => {
    summary = run_command("lab DAPI AF488").stderr
    expect summary.contains("AF488 goes in Green, with a signal of 65.0%.")
    expect summary.contains("DAPI leaks 43.6% into Green, the channel of AF488.")
  })
}

test "the second of two green dyes is left out, and not put in Red" with scenarios {
  with_files(all_lasers_lab, () => {
    summary = run_command("lab AF488 EGFP").stderr
    expect summary.contains("EGFP goes in Green")
    expect summary.contains("AF488 has no channel: each one that sees it well enough is taken.")
  })
}

test "with a share of 0, any channel that gets the minimum signal will do" with scenarios {
  with_files(all_lasers_lab, () => {
    expect run_command("lab DAPI AF488 --min-share 0").stderr
      .contains("AF488 goes in Red, with a signal of 10.3%.")
  })
}

test "exactly half of the brightest signal is enough, unless more is asked for" with scenarios {
  // The second filter makes the signals 2/3 and 1/3, which are rounded away from each other.
  (passed, signal) = each(("0.8", "32.0"), ("0.833333333333", "33.3"))
  with_files(half_share_lab(passed), () => {
    expect run_command("lab A B").stderr.contains("B goes in Two, with a signal of {signal}%.")
    expect run_command("lab A B --min-share 50.1").stderr
      .contains("B has no channel: each one that sees it well enough is taken.")
  })
}

test "cross-talk of exactly the limit isn't a leak, and doesn't cost a dye its place"
    with scenarios {
  with_files(five_percent_lab(), () => {
    expect summary_of("lab C D/B/A") == """
      Picked C, A, with a worst cross-talk of 5.0%.
      Next best:
        C, B, with a worst cross-talk of 0.0%.
        C, D, with a worst cross-talk of 5.1%.
      C goes in Blue, with a signal of 78.9%.
      A goes in Green, with a signal of 78.9%.
      No leaks above 5%.

      """
    expect summary_of("lab C D").contains("D leaks 5.1% into Blue, the channel of C.")
  })
}

type Tenths = Int where 2 <= it <= 990

test "behind a gray filter, any dye's cross-talk is just what that passes, in print and chart" (
  seed: u32,
  tenths: Tenths,
) with scenarios {
  generated = Lab.generate(seed)
  dye = generated.dyes[0]
  channel = generated.channels.first_where(each => dye.signal(each) > 0.0011) else return
  lasers = channel.lasers.map(laser => "{laser}").join("+")
  filters = channel.filters.map(filter => filter.name).join("+")
  (percent, below) = (Limit.units(tenths), Limit.units(tenths - 1))
  with_files(generated.files(), () => {
    write_file("lab/filters/gray.csv", "300,{F64(tenths) / 1000.0}\n900,{F64(tenths) / 1000.0}\n")
    write_file(
      "lab/channels.csv",
      "channel,lasers,filters\nClear,{lasers},{filters}\nGray,{lasers},{filters}+gray\n",
    )

    at_limit = run_command("lab D0 --min-signal 0.1 --limit {percent}")
    expect at_limit.stderr.contains("\nNo leaks above ")
    expect at_limit.stdout.contains(">{percent}%<") and not at_limit.stdout.contains(`class="leak"`)

    above = run_command("lab D0 --min-signal 0.1 --limit {below}")
    expect above.stderr.contains("D0 leaks {percent}% into Gray")
    expect above.stdout.contains(">{percent}%<") and above.stdout.count(`class="leak"`) == 2
  })
}
