// Which command lines and files are accepted, and how the others are refused.
import server/scenarios { read_file, run_command, write_file }
import /src/main { refused, summary_of, with_files }
import ./folders { all_lasers_lab, example_in, three_dye_lab, two_dye_lab }

test "a limit that's out of range is refused" with scenarios {
  option = each(
    "--limit -1",
    "--limit 101",
    "--limit x",
    "--min-signal 0",
    "--min-share -0.1",
    "--min-share 100.1",
    "--min-share 50.05",
    "--min-share half",
  )
  with_files(two_dye_lab, () => { expect run_command("lab GFP {option}").exit_code == 2 })
}

test "a wrong choice of dyes is refused" with scenarios {
  with_files(two_dye_lab, () => {
    write_file("lab/dyes/Thumbs.db", "This isn't a dye.")
    expect run_command("lab") == refused("name the dyes to chart. The dyes are: Cy3, GFP")
    expect run_command("lab ../x")
      == refused("there's no dye called \"..\". The dyes are: Cy3, GFP")
    expect run_command("lab GFP gfp") == refused("GFP is named twice")
  })
}

test "with no dye named, those on offer are listed" with scenarios {
  with_files(three_dye_lab(), () => {
    expect run_command("lab") == refused("name the dyes to chart. The dyes are: Cy3, DAPI, EGFP")
  })
}

test "a dye that's named again after another is refused, and there's no chart" with scenarios {
  with_files(three_dye_lab(), () => {
    expect run_command("lab EGFP Cy3 egfp -o chart.svg") == refused("EGFP is named twice")
    expect read_file("chart.svg") is none
  })
}

test "a file that's missing or wrong is named" with scenarios {
  with_files(two_dye_lab, () => {
    expect run_command("nowhere GFP") == refused("nowhere/channels.csv: no such file or folder")
    write_file("lab/dyes/GFP/emission.csv", "500,1\n510,x\n")
    expect run_command("lab GFP")
      == refused("lab/dyes/GFP/emission.csv: line 2: \"x\" isn't a number")
    write_file("lab/channels.csv", "channel,lasers,filters\nBlue,405,blue\n")
    expect run_command("lab Cy3") == refused("lab/filters/blue.csv: no such file or folder")
  })
}

test "a Dutch file may run from red to blue, with noise of exactly 5%" with scenarios {
  with_files(three_dye_lab(), () => {
    write_file("lab/channels.csv", "channel,lasers,filters\nGreen,488,green\n")
    write_file(
      "lab/dyes/EGFP/emission.csv",
      "Golflengte;Emissie\n900;0\n550;0\n510;0,7\n480;-0,035\n450;0\n",
    )
    expect summary_of("lab EGFP")
      == "EGFP goes in Green, with a signal of 75.0%.\nNo leaks above 5%.\n"
    expect read_file("chart.svg") is not none
  })
}

test "a reading that could be in thousands is refused, and there's no chart" with scenarios {
  path = "lab/dyes/EGFP/emission.csv"
  with_files(three_dye_lab(), () => {
    write_file("lab/channels.csv", "channel,lasers,filters\nGreen,488,green\n")
    write_file(path, "490;0\n510;25.000\n550;900\n580;0\n")
    expect run_command("lab EGFP -o chart.svg")
      == refused("{path}: line 2: 25.000 could mean 25000 or 25.0000. Write it as one of those")
    expect read_file("chart.svg") is none
  })
}

test "a curve in UTF-16 is refused, in the words that README.md gives" with scenarios {
  (ending, message) = each(("\n", "isn't a number"), ("\r\n", "a CR isn't followed by an LF"))
  var utf16: List<u8> = [0xff, 0xfe]
  for byte in "nm,value{ending}500,1{ending}510,0{ending}".bytes { utf16.put_le16(byte) }
  with_files(two_dye_lab, () => {
    write_file("lab/dyes/GFP/emission.csv", utf16)
    result = run_command("lab GFP")
    expect result.exit_code == 2 and result.stderr.contains(message)
  })
}

test "a filter's fractions under a % header are refused, since they'd hide a leak" with scenarios {
  rows = "400,0\n569,0\n570,0.9\n620,0.9\n621,0\n900,0\n"
  with_files(all_lasers_lab, () => {
    write_file("lab/filters/red.csv", "nm,%T\n{rows}")
    expect run_command("lab AF488 -o chart.svg") == refused(
      "lab/filters/red.csv: its readings look like fractions, so "
        + "write them as fractions with no % in the header. "
        + "Do that for a really dark filter too, with 0.01 for 1%"
    )
    expect read_file("chart.svg") is none

    write_file("lab/filters/red.csv", "nm,T\n{rows}")
    expect run_command("lab AF488").stderr.contains("AF488 leaks 15.9% into Red")
  })
}

test "a dark filter may be in percent if it reads above 1.05" with scenarios {
  with_files(all_lasers_lab, () => {
    write_file("lab/channels.csv", "channel,lasers,filters\nGreen,488,dark\n")
    write_file("lab/filters/dark.csv", "nm,%T\n400,1.1\n900,1.1\n")
    expect run_command("lab AF488").stderr.contains("AF488 goes in Green, with a signal of 1.1%.")
  })
}

test "a filter in optical density is refused, but a dye may be in it" with scenarios {
  with_files(example_in("lab"), () => {
    write_file("lab/channels.csv", "channel,lasers,filters\nGreen,488,BP525-50 + camera + ND\n")
    for text in ["nm,OD\n340,1\n900,1\n", "nm,OD\n340,6\n900,1\n", "nm,OD (%)\n340,6\n900,1\n"] {
      write_file("lab/filters/ND.csv", text)
      expect run_command("lab EGFP -o chart.svg") == refused(
        "lab/filters/ND.csv: its header looks like optical density. Give the filter's transmission instead"
      )
      expect read_file("chart.svg") is none
    }

    path = "lab/dyes/EGFP/absorption.csv"
    absorption = read_file(path) else panic("it's in the example")
    write_file(path, absorption.replace("Wavelength (nm),Absorption", "nm,OD"))
    write_file("lab/filters/ND.csv", "nm,Photodiode behind OD1 (%)\n340,10\n900,10\n")
    expect summary_of("lab EGFP").starts_with("EGFP goes in Green, with a signal of 6.2%.")
  })
}
