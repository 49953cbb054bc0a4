// Where `-o` saves the chart, and what it refuses to replace.
import file_details
import io
import system
import server/scenarios {
  CommandResult, main_host, read_file, read_file_bytes, run_command, write_file,
}
import /src/main { refused, summary_of, with_files }
import ./folders { example_in, three_dye_lab, two_dye_lab }

fn not_a_chart(out: Str) -> CommandResult { refused("{out} isn't a chart, so it wasn't replaced") }

fn link(at: Path, to: Path) {
  main_host().run_function(() => file_details.make_symlink(to, at))
}

fn names_in_lab() -> List<Text> {
  main_host().run_function(() => io.walk("lab", _ => true).map(entry => entry.name))
}

test "the saved chart is the one that's printed" with scenarios {
  with_files(two_dye_lab, () => {
    printed = run_command("lab GFP Cy3")
    expect printed.exit_code == 0 and printed.stdout.starts_with("<svg")
    expect run_command("lab GFP Cy3 -o lab/chart.svg") == CommandResult { stderr: printed.stderr }
    expect read_file("lab/chart.svg") == printed.stdout
    expect run_command("lab GFP Cy3 -o nowhere/chart.svg").exit_code == 3
  })
}

test "no folder is made for the chart" with scenarios {
  with_files(three_dye_lab(), () => {
    result = run_command("lab EGFP -o nowhere/chart.svg")
    expect result.exit_code == 3 and result.stderr.contains("the chart wasn't written")
    expect result.stdout == "" and read_file("nowhere/chart.svg") is none
  })
}

test "the exit code says whether the input or the output was at fault" with scenarios {
  out = each("nowhere/chart.svg", "notes.txt/chart.svg", "loop", "loop/chart.svg", "lab")
  with_files(two_dye_lab, () => {
    write_file("notes.txt", "old")
    link("loop", to: "loop")
    result = run_command("lab GFP -o {out}")
    expect result.exit_code == 3 and result.stderr.contains("spectra: the chart wasn't written: ")
    for input in ["nowhere GFP", "notes.txt GFP", "loop GFP", "lab Cy9"] {
      expect run_command("{input} -o {out}").exit_code == 2
      expect run_command("{input} -o notes.txt").exit_code == 2
    }
  })
}

test "the chart is never saved over a measurement" with scenarios {
  (path, text) = two_dye_lab[each(0..two_dye_lab.size)]
  with_files(two_dye_lab, () => {
    expect run_command("lab GFP -o ./{path}")
      == refused("the chart can't be saved among the measurements")
    expect read_file(path) == text
  })
}

test "even an earlier chart isn't replaced among the measurements" with scenarios {
  with_files(three_dye_lab(), () => {
    write_file("lab/filters/old.svg", "<svg/>\n")
    expect run_command("lab EGFP -o lab/filters/old.svg")
      == refused("the chart can't be saved among the measurements")
    expect read_file("lab/filters/old.svg") == "<svg/>\n"
  })
}

test "a measurement can't be reached by a link or by .." with scenarios {
  (out, folder) = each(
    ("lab/../lab/channels.csv", "lab"),
    ("lab/filters/../dyes/Cy3/emission.csv", "lab"),
    ("lab/filters/red.csv", "lab/dyes/.."),
    ("list.svg", "lab"),
    ("red.svg", "lab"),
    ("again.svg", "lab"),
    ("shortcut/filters/red.csv", "lab"),
    ("lab/filters/red.csv", "shortcut"),
    ("cy3/../GFP/emission.csv", "lab"),
  )
  with_files(two_dye_lab, () => {
    link("list.svg", to: "lab/channels.csv")
    link("red.svg", to: "lab/filters/red.csv")
    link("again.svg", to: "red.svg")
    link("shortcut", to: "lab")
    link("cy3", to: "lab/dyes/Cy3")
    expect run_command("{folder} GFP -o {out}")
      == refused("the chart can't be saved among the measurements")
    for (path, text) in two_dye_lab { expect read_file(path) == text }
  })
}

test "a link to a file that isn't there yet doesn't put the chart among the measurements"
    with scenarios {
  with_files(two_dye_lab, () => {
    link("chart.svg", to: "lab/filters/blue.csv")
    expect run_command("lab GFP -o chart.svg")
      == refused("chart.svg is a link to a file that isn't there")
    expect read_file("lab/filters/blue.csv") is none
  })
}

test "however -o leads among the measurements, no file there is changed or added" with scenarios {
  folder = each("lab", "shortcut", "lab/dyes/..")
  name = each("channels.csv", "filters/red.csv", "filters/new.csv", "dyes/new", "dyes/Cy3/new.csv")
  link_count = each(0..3)
  with_files(two_dye_lab, () => {
    link("shortcut", to: "lab")
    var out = "{folder}/{name}"
    for i in 0..link_count {
      link(system.any_path("link{i}"), to: system.any_path(out))
      out = "link{i}"
    }

    before = names_in_lab()
    exit_code = run_command("lab GFP -o {out}").exit_code
    expect names_in_lab() == before
    for (path, text) in two_dye_lab { expect read_file(path) == text }
    expect exit_code == 2
  })
}

test "another microscope's measurements aren't replaced, but an earlier chart is" with scenarios {
  with_files(example_in("lab1") + example_in("lab2"), () => {
    channels = "channel,lasers,filters\nGreen,488,BP525-50 + camera\n"
    for folder in ["lab1", "lab2"] { write_file("{folder}/channels.csv", channels) }
    expect run_command("lab1 EGFP -o lab2/channels.csv") == not_a_chart("lab2/channels.csv")
    expect read_file("lab2/channels.csv") == channels

    write_file("chart.svg", "<svg xmlns=\"http://www.w3.org/2000/svg\">\n</svg>\n")
    expect summary_of("lab2 EGFP").starts_with("EGFP goes in Green, with a signal of 61.9%.")
    expect read_file("chart.svg") == run_command("lab2 EGFP").stdout
  })
}

test "a measurement that the staff linked to isn't replaced, but an earlier chart is"
    with scenarios {
  (is_dye, out) = each(
    (true, "lab/dyes/Cy5/emission.csv"),
    (true, "archive/Cy5/emission.csv"),
    (false, "lab/filters/spare.csv"),
    (false, "archive/Cy5/emission.csv"),
  )
  with_files(two_dye_lab, () => {
    write_file("archive/Cy5/emission.csv", "650,1\n700,0\n")
    if is_dye {
      link("lab/dyes/Cy5", to: "../../archive/Cy5")
    } else {
      link("lab/filters/spare.csv", to: "../../archive/Cy5/emission.csv")
    }

    expect run_command("lab GFP -o {out}") == not_a_chart(out)
    expect read_file("archive/Cy5/emission.csv") == "650,1\n700,0\n"

    for dye in ["GFP", "Cy3"] {
      expect run_command("lab {dye} -o chart.svg").exit_code == 0
      expect read_file("chart.svg") == run_command("lab {dye}").stdout
    }
  })
}

test "an earlier chart may be replaced, even one whose name begins like a measurement's"
    with scenarios {
  out = each("notes.txt", "lab/dyes.svg", "lab/filters-old/red.csv", "lab/dyes/../chart.svg")
  with_files(two_dye_lab, () => {
    write_file(out.replace("dyes/../", ""), "<svg/>")
    expect run_command("lab GFP -o {out}").exit_code == 0
    expect read_file(out.replace("dyes/../", "")) == run_command("lab GFP").stdout
  })
}

type StartIndex = Int where 0 <= it <= 7

test "wherever a file is, it's replaced exactly if it's empty or begins like a chart" (
  start: StartIndex,
  rest: List<u8>,
  is_linked: Bool,
  is_picking: Bool,
) with scenarios {
  path = each("chart.svg", "lab/notes.txt", "lab/inner/channels.csv", "lab2/filters/red.csv")
  opening = ["", "<svg", "<sv", "<SVG", " <svg", "\u{feff}<svg", "<?xml?><svg", "500,1\n"][start]
  for contents in [copy opening.bytes, concat([opening, rest])] {
    with_files(two_dye_lab, () => {
      write_file(path, contents)
      link("shortcut.svg", to: system.any_path(path))
      out = if is_linked { "shortcut.svg" } else { path }
      command = if is_picking { "lab GFP/Cy3" } else { "lab GFP" }
      result = run_command("{command} -o {out}")
      if contents.is_empty() or contents.starts_with("<svg") {
        expect result.exit_code == 0 and read_file(path) == run_command(command).stdout
      } else {
        expect read_file_bytes(path) == contents
        expect result == not_a_chart(out)
      }
    })
  }
}
