# Dye and Filter Spectra

Estimates what each of a microscope's detectors sees of a set of fluorescent dyes, gives each dye a
channel, and draws an SVG: the spectra in wavelength colors, the leaks hatched, a close-up of each
detector, and a table of cross-talk. It can also pick the dyes.

    stet build -o spectra
    ./spectra example DAPI EGFP Cy3 mCherry Cy5 -o chart.svg

It prints a summary to standard error, and without `-o` it prints the chart to standard output.

    DAPI goes in Blue, with a signal of 3.5%.
    EGFP goes in Green, with a signal of 61.9%.
    Cy3 goes in Orange, with a signal of 23.7%.
    mCherry goes in Red, with a signal of 35.1%.
    Cy5 goes in Far red, with a signal of 46.0%.
    2 leaks above 5%:
      Cy3 leaks 67.2% into Red, the channel of mCherry.
      mCherry leaks 25.6% into Orange, the channel of Cy3.
    Warning: The absorption of Cy5 was only measured from 500 to 720 nm. Below that it's held at 0.5%.
    Warning: The transmission of LP665 was only measured from 340 to 760 nm. Above that it's held at 93.0%.

- `--limit 2.5` is the percentage of cross-talk above which it's a leak. It's 5 by default.
- `--min-signal 10` is the least signal that a dye's own channel may have. It's 1 by default.
- `--min-share 30` is the least percentage of a dye's brightest signal that its own channel may
  have, from 0 to 100 with at most one decimal. It's 50 by default.
- `--range 490-650` zooms the chart to those wavelengths.
- `-o` replaces only an empty file or an earlier chart, meaning a file that begins with `<svg`. Any
  other file is left as it is, and the exit code is 2. It may also be a pipe or a device.
- With no dyes named, as in `./spectra example`, it says which there are.
- It exits with 0 if it made a chart, whatever leaks, with 1 if there's no panel to pick, with 2 for
  bad input, and with 3 if it couldn't write the chart.

## Zooming
`--range` takes two whole numbers of nanometers from 100 to 10000, with the second at least 20 more
than the first.

    ./spectra example EGFP mCherry --range 490-650 -o chart.svg

The absorption and emission plots then run from one to the other, on the usual vertical scale, and
an edge counts as inside. A laser outside the range is left off, and a dye whose peak is outside has
its name at the nearer edge. The summary, the table and the picked dyes still come from the whole
curves.

A channel's **bar** runs from the first wavelength where it passes half of its best to the last, and
is cut off at the edges. A channel with no bar in the range has no label there. It has no close-up
either, unless a listed leak goes into it.

## Picking the dyes
Each dye argument is a **place**: one dye, or alternatives joined by `/`. `--add N` adds N places
that any dye on offer may fill, and then none need be named.

    ./spectra example DAPI Cy3/mCherry --add 1 -o chart.svg

A **panel** has a different dye in each place, and gives every one a channel that suits it. The
summary and the chart begin with the best panel and up to three more, and go on as if its dyes had
been named. The worst cross-talk is the largest into a channel that the panel uses.

    Picked DAPI, mCherry, EGFP, with a worst cross-talk of 0.1%.
    Next best:
      DAPI, mCherry, Cy5, with a worst cross-talk of 1.0%.
      DAPI, Cy3, EGFP, with a worst cross-talk of 1.5%.
      DAPI, Cy3, Cy5, with a worst cross-talk of 0.0%.

Panels are ranked as assignments are, so among those with no leak the brightest wins. Ties, and who
takes which place, go to the alternative that's written first, in earlier places first. Added places
come last, and go by the order on offer. If there's no panel, it says how many places can be filled
at once.

Three warnings may follow the usual ones, and the first two are printed even with no panel:
1. A dye that only `--add` brought in was skipped, because its files were refused.
2. Some dyes that weren't picked would, charted alone, get a warning that this summary lacks.
3. The search stopped early, so another panel may be better.

## The folder that staff keep
The curves in example/ are made up, and show the layout.

    channels.csv
    filters/NAME.csv
    dyes/NAME/absorption.csv
    dyes/NAME/emission.csv

channels.csv lists the lasers that are on while each channel is recorded, in nanometers, and the
curves that the light passes, such as a dichroic mirror, a filter and the detector's own response.

    channel,lasers,filters
    Blue,405,BP450-50 + camera
    Green with blue,405 + 488,BP525-50 + camera

A curve has a wavelength in nanometers and a reading in each row, at any spacing and in any order,
under an optional header. Commas, tabs, or semicolons with decimal commas all work. A dye's readings
may be in any unit, with no mark between thousands. A filter's are transmission from 0 to 1, or from
0 to 100 if its header has a `%` in it. Under a `%`, a filter whose highest reading is above 0 and
at most 1.05 is refused, since those look like fractions. So give a really dark filter in fractions,
with no `%` in its header.

No file may be UTF-16, and channels.csv has to be UTF-8. A curve file in UTF-16 is refused with
"isn't a number", unless something else in it is refused first. With Windows line ends, for example,
the message is "a CR isn't followed by an LF". Either way, save the file again as UTF-8.

A filter is refused as optical density if its header has the word OD, density, dichtheid or
absorbance, in any case. A word has no letter or digit touching it, so `Photodiode` and `OD1` are
fine. A dye's files may have any header.

A curve gets a warning if it has a **gap**: two rows, neighbors by wavelength, that are more than
50 nm apart, with readings that differ by more than 1% of a dye's peak or of a filter's 100%. The
warning names the widest gap, or of equal ones the one at shorter wavelengths.

Absorption is scaled to its highest reading. If that's at its shortest or longest wavelength, alone
or tied, the file may stop before the peak and the signals may be too high. So it gets a warning,
after that curve's others, which names the end, or of both the shorter.

## How it decides
A dye's **signal** in a channel is its absorption at the channel's lasers, as a share of its peak,
times the share of its emission that passes the filters. Its **cross-talk** is its signal in another
channel as a percentage of that in its own. Neither knows how bright a dye or a laser really is, so
a strong stain can swamp a weak one with less cross-talk than the limit.

Signals are rounded to a hundred-millionth. Cross-talk is rounded up to a tenth of a percent, unless
only the rounding of the signals could have put it above the nearest tenth. So exactly 5% is shown
as 5.0%, and is no leak at a limit of 5, while 5.001% is a leak of 5.1%.

A channel **suits** a dye if it gets the minimum signal, and at least the minimum share of the dye's
brightest signal in any channel, used or not. As many dyes as possible get a channel that suits
them. Among the ways to do that, it takes the one with the least cross-talk above the limit in the
channels that are used, and then the brightest.

## Limits
- Noise isn't averaged out. What's above 0 counts as light, so smooth a noisy baseline first.
- An absorption file that's cut just after a lesser peak isn't noticed, and its signals are too high.
- Optical density is only recognized by those four words. Under any other header, such as `O.D.` or
  `Abs`, or with none, it's taken for transmission.
- After a semicolon, a comma is always a decimal one. So `510;25,000` is read as 25, with no warning.
- A long stretch without readings isn't a gap if its ends are level. So if the rows of a filter's
  whole band are missing, it passes nothing there, with no warning, and a leak can go unseen.
- A link out of the folder is refused, so copy in any dyes that several microscopes share. So is a
  dye's file that's linked out of that dye's folder, or a filter that's linked out of filters/, even
  if the link stays inside the microscope's folder. `--add` skips such a dye, with a warning.
- A bar crosses the dark between a channel's two bands. So a filter that also passes infrared can
  have a bar, and a close-up, in a range where it passes nothing.
- Without `--range`, a bar is measured against the channel's best in the plot. If its true best is
  beyond that, the bar can start where it passes well under half.
- Brightness is compared in steps of 0.1%, so signals that close can tie. A dye may then go in the
  slightly dimmer channel, and be said to leak 100.1% into the other.
- `-o` is checked once, before the search. A file or a link that's put there later isn't noticed.
- With many overlapping dyes and channels, the search may stop early, with a warning. Its answer may
  then depend on the order in which the dyes are named.
- The search for a panel stops after a few seconds' work, in the same place on every run. Five of 60
  dyes on five ordinary channels take a tenth of a second. Five of 120 on eight can be too many.

## What's proved, and what's tested
The proofs cover what the program works out from the curves, in runs that finish. They don't rule out
a crash. Three jobs are only tested, for every rule below:
- Reading the files and the command line.
- Wording, printing and drawing the results.
- When dyes are picked, passing the right curves and settings to the search, and the right curves on
  to the results.

Proved:
- **Channels.** A dye has at most one channel, which gets the minimum signal from it and the minimum
  share of its brightest signal, to within a hundred-millionth. No channel is used twice, which is
  checked each time that one is given out. That no dye is needlessly left out, or that any gets a
  channel at all, is only tested.
- **Warnings.** No curve is read beyond its measurements unless it has been extended. The summary has
  a warning for each filter and each charted dye's curve that was extended, or in which a gap was
  found, and for absorption that was found to be highest at an end. Finding those two is only
  tested, and so is the warning about dyes that weren't picked.
- **Signals.** Each charted dye has a signal in each channel, worked out for that very pair. The limit,
  the minimum signal and the minimum share are those on the command line. The arithmetic that gives
  a signal is only tested.
- **Sampling.** No laser or filter is dropped, and extending a curve changes none of its samples.
  Between samples, a curve is read from the two on either side. Their order is checked each time
  that a curve is made. The wavelengths chosen for adding up a dye's light cover all of its measured
  glow, and skip no sample there. That the sum uses them all is only tested.
- **Leaks.** Given the signals, the leaks are exactly the pairs of a dye and a wrong channel that are
  above the limit by more than the signals' rounding, which are those whose percentage is above it.
  Each has the right percentage, and a line in the summary. Cross-talk of a whole number of tenths,
  below 9,900%, is given as that number. A dye that's brighter in a wrong channel than in its own, by
  more than a hundred-millionth, is always among the leaks. That no leak is listed twice is only
  tested, and so is the minimum that a dye with no channel is measured against.
- **Panels.** A listed panel has one of its alternatives in each place and no dye twice, which is
  checked each time that one is tried. The search found a channel for each of its dyes. The results
  are worked out for the first panel's dyes just as for named ones, with a warning if the search says
  that it stopped early. That a panel is found, and that it's the best, are only tested.
- **Zooming.** The results come from the curves that were read, with or without a range. Two numbers
  are accepted as a range exactly if they're within the limits above. A channel keeps its close-up if
  a bar was found for it in the range, or if a listed leak goes into it. Finding bars, and leaving
  out the other close-ups, are only tested.
- **Saving.** Saving the chart is the only change that the program makes to any file. Its path
  is checked first. That this check refuses a file that isn't a chart, or a place among the folder's
  measurements, is only tested.

Only tested, mostly on generated microscopes:
- Each leak is listed in the SVG, and shaded in the emission plot and in its own channel's close-up,
  at the wavelengths that leak and with the right area. No hatching covers its outline. With a range
  it's still shaded in that close-up.
- A zoomed chart's curves, lasers, bars and shades are cut off at the edges. Its summary, table and
  remaining close-ups are those of the whole chart.
- Exactly the curves that fall short or have a gap, and absorption that's highest at an end, get a
  warning, printed and charted. A line is dotted past the ends of its measurements. A dye that's
  left out is named, with the reason.
- The signals, against calculus, a plain model and a separate calculation in Python. Files that
  sample the same shapes differently give the same signals, to within a hundred-millionth.
- Cross-talk of exactly the limit is no leak in the list, the table, the shading, the choice of
  channels or the picking.
- The assignment is the best one, against trying them all for up to five dyes and five channels,
  with several minimum signals and shares. As many dyes as possible get a channel that suits them,
  for up to 14 of each.
- The panels are the best four, in order and with the right worst cross-talk, against trying them
  all for up to seven dyes, four places and five channels. So is the count when there's no panel.
  A search that's stopped early still gives one.
- Picking prints and draws what naming the picked dyes does, and names exactly the dyes that were
  skipped or that lost on a guess.
- A filter whose header has a word for optical density is refused for that, whatever its readings.
- Reading a folder's files, and never saving the chart among them, even through a link or `..`. A file
  anywhere else is replaced exactly if it's empty or begins with `<svg`.
