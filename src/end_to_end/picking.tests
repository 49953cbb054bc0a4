// Picking the dyes, from alternatives and with `--add`.
import server/scenarios { CommandResult, read_file, run_command, write_file }
import /src/labs { Lab }
import /src/main { guesses_about, refused, summary_of, warnings_in, with_files }
import /src/pictures { Picture }
import ./folders { stocked_lab, two_dye_lab }

fn no_panel(filled: Str, warnings: Str = "") -> CommandResult {
  CommandResult {
    exit_code: 1,
    stderr: "{warnings}spectra: no panel gives every dye a channel: at most {filled} get one\n",
  }
}

test "the alternative that leaks least is picked, and the brightest if none leaks" with scenarios {
  with_files(stocked_lab, () => {
    expect summary_of("lab EGFP Cy3/mCherry")
      .starts_with("Picked EGFP, mCherry, with a worst cross-talk of 0.0%.\n")
    expect summary_of("lab egfp CY3/mcherry --limit 30")
      .starts_with("Picked EGFP, Cy3, with a worst cross-talk of 7.6%.\n")
  })
}

test "the next best panels are listed, if there are any" with scenarios {
  with_files(stocked_lab, () => {
    expect summary_of("lab DAPI Cy5/AF488/Cy3 Cy5/AF488/Cy3").starts_with("""
      Picked DAPI, Cy5, AF488, with a worst cross-talk of 0.0%.
      Next best:
        DAPI, Cy5, Cy3, with a worst cross-talk of 0.1%.
        DAPI, AF488, Cy3, with a worst cross-talk of 7.6%.
      DAPI goes in Blue
      """)
    expect summary_of("lab EGFP/Cy3 EGFP")
      .starts_with("Picked Cy3, EGFP, with a worst cross-talk of 7.6%.\nCy3 goes in Red")
  })
}

test "added places come last, and are filled in the order on offer" with scenarios {
  with_files(stocked_lab, () => {
    expect summary_of("lab mCherry --add 2")
      .starts_with("Picked mCherry, Cy5, EGFP, with a worst cross-talk of 1.7%.\n")
    any_dye = "AF488/Cy3/Cy5/DAPI/EGFP/mCherry"
    expect run_command("lab --add 2") == run_command("lab {any_dye} {any_dye}")
    expect run_command("lab --add 1 Cy3/DAPI") == run_command("lab Cy3/DAPI {any_dye}")
  })
}

test "the chart lists the panels under its title, and draws only the picked dyes" with scenarios {
  with_files(stocked_lab, () => {
    svg = run_command("lab DAPI Cy5/AF488/Cy3 Cy5/AF488/Cy3").stdout
    (top, some(rest)) = svg.cut_text("Absorption and lasers") else panic("there's a first plot")
    expect pictures.words_in(top.cut_text(`class="title"`).1 else "", "panel")
      == "Picked DAPI, Cy5, AF488, with a worst cross-talk of 0.0%. Next best: "
        + "DAPI, Cy5, Cy3, with a worst cross-talk of 0.1%. "
        + "DAPI, AF488, Cy3, with a worst cross-talk of 7.6%."
    expect rest.contains("AF488") and not rest.contains("Cy3")
  })
}

test "picking gives what naming the picked dyes does, and names those that lost on a guess" (
  seed: u32,
) with scenarios {
  generated = Lab.generate(seed)
  added = each(1, 2)
  with_files(generated.files(), () => {
    result = run_command("lab --add {added}")
    if result.exit_code == 1 { return }
    first_line = result.stderr.lines()[0].strip_prefix("Picked ") else panic("{result.stderr}")
    picked = first_line.cut_text(", with").0.replace(",", "")
    named = run_command("lab {picked}")
    expect named.stderr.count(" goes in ") == added

    guessed = generated.dyes.filter(dye => {
      alone = Lab { dyes: [dye], channels: generated.channels }
      not picked.contains(dye.name)
        and alone.warnings().any(warning => not warnings_in(named.stderr).has(warning))
    })

    more = if guessed.is_empty() {
      ""
    } else {
      guesses_about(guessed.map(dye => dye.name).join(", "))
    }

    preface = result.stderr.strip_suffix(named.stderr + more) else panic("{result.stderr}")
    expect pictures.words_in(result.stdout, "panel") == preface.words().list().join(" ")
    expect pictures.words_in(result.stdout, "warning") == warnings_in(result.stderr).join(" ")
    expect Picture.read(result.stdout) == Picture.read(named.stdout)
  })
}

test "with no panel there's no chart, and it says how many places can be filled" with scenarios {
  with_files(stocked_lab, () => {
    expect run_command("lab EGFP AF488/DAPI DAPI/EGFP -o chart.svg") == no_panel("2 of 3")
    expect run_command("lab EGFP Cy3/Cy5 --min-signal 100") == no_panel("0 of 2")
    expect read_file("chart.svg") is none
  })
}

test "with no dye to add and no light through the filters, there's just no panel" with scenarios {
  files: List<(Text, Text)> = [
    ("lab/channels.csv", "channel,lasers,filters\nDark,488,dark\n"),
    ("lab/filters/dark.csv", "400,0\n900,0\n"),
    ("lab/dyes/notes.txt", "None yet."),
  ]
  with_files(files, () => { expect run_command("lab --add 1") == no_panel("0 of 1") })
}

test "a bad number of places is refused, and one that's too large has no panel" with scenarios {
  with_files(stocked_lab, () => {
    for count in ["0", "-1", "1.5", "two", ""] {
      expect run_command("lab EGFP --add {count}").exit_code == 2
    }

    expect run_command("lab --add 4").exit_code == 0
    expect run_command("lab --add 5") == no_panel("4 of 5")
    expect run_command("lab EGFP --add {Int.max_value()}") == no_panel("4 of 9223372036854775808")
  })
}

test "a wrong place is refused" with scenarios {
  with_files(two_dye_lab, () => {
    for (place, name) in [("GFP/Cy9", "Cy9"), ("GFP/", ""), ("/GFP", ""), ("GFP//Cy3", "")] {
      expect run_command("lab {place}")
        == refused("there's no dye called \"{name}\". The dyes are: Cy3, GFP")
    }

    expect run_command("lab GFP/Cy3/gfp") == refused("GFP is named twice")
    expect run_command("lab GFP Cy3/GFP gfp") == refused("GFP is named twice")
    expect run_command("lab GFP/Cy3 -o lab/channels.csv")
      == refused("the chart can't be saved among the measurements")
  })
}

test "a refused dye is skipped with the usual reason, unless it's named" with scenarios {
  emission = each<Text?>("nm,value\n700,0\n750,high\n800,0\n", "700,0\n750,\"1\n2\"\n", none)
  with_files(stocked_lab, () => {
    before = summary_of("lab EGFP --add 1")
    write_file("lab/dyes/Cy7/absorption.csv", "300,0\n540,0\n561,10\n600,40\n645,100\n680,0\n900,0")
    if emission is some(text) { write_file("lab/dyes/Cy7/emission.csv", text) }

    alone = run_command("lab Cy7")
    expect alone.exit_code == 2 and alone.stderr.contains("emission.csv")
    expect run_command("lab EGFP Cy5/Cy7") == alone and run_command("lab Cy5/Cy7 --add 1") == alone

    warning = alone.stderr.replace("spectra: ", "Warning: Cy7 was skipped: ")
    expect summary_of("lab EGFP --add 1") == before + warning
    expect run_command("lab --add 5") == no_panel("4 of 5", warning)
    expect not summary_of("lab EGFP Cy3/Cy5").contains("Cy7")
  })
}

test "a dye that lost on a guess is named, and has no warning of its own" with scenarios {
  with_files(stocked_lab, () => {
    write_file("lab/dyes/Cy3/emission.csv", "nm,value\n300,0\n520,0\n550,50\n580,100\n620,40\n")
    expect summary_of("lab EGFP Cy3/mCherry")
      .ends_with("No leaks above 5%.\n{guesses_about("Cy3")}")
    expect run_command("lab mCherry Cy3/Cy5 Cy5") == no_panel("2 of 3", guesses_about("Cy3"))
  })
}

test "a filter's guess counts against a dye unless the summary has it too" with scenarios {
  with_files(stocked_lab, () => {
    // Only Cy5 glows above 731 nm.
    write_file("lab/filters/blue.csv", "400,0\n429,0\n430,0.9\n480,0.9\n481,0\n735,0\n")
    expect summary_of("lab EGFP Cy5/mCherry --limit 0").starts_with("Picked EGFP, Cy5,")
    expect not summary_of("lab EGFP Cy5/mCherry --limit 0").contains("also rests")
    expect summary_of("lab Cy5/EGFP").ends_with("No leaks above 5%.\n{guesses_about("Cy5")}")
  })
}
