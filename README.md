# Dye and Filter Spectra

This program helps the visitors to a microscopy facility choose fluorescent dyes that the microscope
can tell apart. The facility's staff keep a folder with the microscope's lasers and the curves of its
filters and dyes. A visitor names some dyes, or lets the program pick them.

The program estimates what each detector sees of each dye, and gives each dye a **channel** of its
own, which is one detector with its lasers and filters. It then draws an SVG chart that shows where
a dye's light ends up in a wrong channel.

## Making a chart
Build the program, and run it on the folder example/, whose curves are made up.

    stet build -o spectra
    ./spectra example DAPI EGFP Cy3 mCherry Cy5 -o chart.svg

That saves the chart as chart.svg, and prints this summary to standard error.

    DAPI goes in Blue, with a signal of 3.5%.
    EGFP goes in Green, with a signal of 61.9%.
    Cy3 goes in Orange, with a signal of 23.7%.
    mCherry goes in Red, with a signal of 35.1%.
    Cy5 goes in Far red, with a signal of 46.0%.
    2 leaks above 5%:
      Cy3 leaks 67.2% into Red, the channel of mCherry.
      mCherry leaks 25.6% into Orange, the channel of Cy3.
    Warning: The absorption of Cy5 was only measured from 500 to 720 nm. Below that it's held at 0.5%.
    Warning: The transmission of LP665 was only measured from 340 to 760 nm. Above that it's held at 93.0%.

- A dye's **signal** in a channel says how well that channel sees it. It's the dye's absorption at
  the channel's lasers, as a share of its peak, times the share of its emission that passes the
  filters.
- Its **cross-talk** is its signal in another channel, as a percentage of that in its own.
- A **leak** is cross-talk above a limit, which is 5% here. Red sees Cy3 about two thirds as well as
  Orange does, so Cy3 will show up in the picture of mCherry.

These numbers don't know how bright a dye or a laser really is, so a strong stain can swamp a weak
one with less cross-talk than the limit.

Open the chart in a web browser. It plots the dyes' absorption against the lasers, and their emission
against the filters, in the colors of their wavelengths and with the leaks hatched. Under the emission
plot, each channel has a **bar**, which runs from the first wavelength where it passes half of its
best to the last. Then come a **close-up** of what each detector sees, a table of cross-talk, and the
lists of leaks and warnings.

### Options
To see which dyes there are, name none, as in `./spectra example`.

- `--limit 2.5` sets the percentage of cross-talk above which it's a leak. It's 5 by default.
- `--min-signal 10` sets the least signal that a dye's own channel may have. It's 1 by default.
- `--min-share 30` sets the least percentage of a dye's brightest signal that its own channel may
  have, from 0 to 100 with at most one decimal. It's 50 by default.
- `--add 2` [picks](#picking-the-dyes) two more dyes.
- `--range 490-650` [zooms](#zooming) the chart to those wavelengths.
- `-o chart.svg` saves the chart, which otherwise goes to standard output. It replaces only an empty
  file or an earlier chart, meaning a file that begins with `<svg`. Any other file is left as it is,
  and the exit code is 2. It may also name a pipe or a device.

The program exits with 0 if it made a chart, whatever leaks, with 1 if it was asked to pick dyes and
no choice would do, with 2 for bad input, and with 3 if it couldn't write the chart.

## The folder that staff keep
Each microscope has a folder that's laid out like example/.

    channels.csv
    filters/NAME.csv
    dyes/NAME/absorption.csv
    dyes/NAME/emission.csv

channels.csv lists the lasers that are on while each channel is recorded, in nanometers, and the
curves that the light passes, such as a dichroic mirror, a filter and the detector's own response.

    channel,lasers,filters
    Blue,405,BP450-50 + camera
    Green with blue,405 + 488,BP525-50 + camera

A curve has a wavelength in nanometers and a reading in each row, at any spacing and in any order,
under an optional header. Commas, tabs, or semicolons with decimal commas all work. A dye's readings
may be in any unit, with no mark between thousands. A filter's are transmission from 0 to 1, or from
0 to 100 if its header has a `%` in it. Under a `%`, a filter whose highest reading is above 0 and
at most 1.05 is refused, since those look like fractions. So give a really dark filter in fractions,
with no `%` in its header.

No file may be UTF-16, and channels.csv has to be UTF-8. A curve file in UTF-16 is refused with
"isn't a number", unless something else in it is refused first. With Windows line ends, for example,
the message is "a CR isn't followed by an LF". Either way, save the file again as UTF-8.

A filter is refused as optical density if its header has the word OD, density, dichtheid or
absorbance, in any case. A word has no letter or digit touching it, so `Photodiode` and `OD1` are
fine. A dye's files may have any header.

### Warnings about a curve
A curve gets a warning if it **falls short** of the wavelengths where it's needed. The warning says
what was guessed there, and the chart draws that part dotted.

A curve also gets a warning if it has a **gap**: two rows, neighbors by wavelength, that are more
than 50 nm apart, with readings that differ by more than 1% of a dye's peak or of a filter's 100%.
The warning names the widest gap, or of equal ones the one at shorter wavelengths.

Absorption is scaled to its highest reading. If that's at its shortest or longest wavelength, alone
or tied, the file may stop before the peak and the signals may be too high. So it gets a warning,
after that curve's others, which names the end, or of both the shorter.

## How it gives out the channels
A channel **suits** a dye if it gets the minimum signal, and at least the minimum share of the dye's
brightest signal in any channel, used or not. As many dyes as possible get a channel that suits
them. Among the ways to do that, it takes the one with the least cross-talk above the limit in the
channels that are used, and then the brightest.

Signals are rounded to a hundred-millionth. Cross-talk is rounded up to a tenth of a percent, unless
only the rounding of the signals could have put it above the nearest tenth. So exactly 5% is shown
as 5.0%, and is no leak at a limit of 5, while 5.001% is a leak of 5.1%.

## Picking the dyes
The program can choose among dyes for you. Each dye argument is a **place**: one dye, or alternatives
joined by `/`. `--add N` adds N places that any dye on offer may fill, and then none need be named.

    ./spectra example DAPI Cy3/mCherry --add 1 -o chart.svg

A **panel** has a different dye in each place, and gives every one a channel that suits it. The
summary and the chart begin with the best panel and up to three more, and go on as if its dyes had
been named. The worst cross-talk is the largest into a channel that the panel uses.

    Picked DAPI, mCherry, EGFP, with a worst cross-talk of 0.1%.
    Next best:
      DAPI, mCherry, Cy5, with a worst cross-talk of 1.0%.
      DAPI, Cy3, EGFP, with a worst cross-talk of 1.5%.
      DAPI, Cy3, Cy5, with a worst cross-talk of 0.0%.

Panels are ranked by their cross-talk above the limit and then by brightness, so among those with no
leak the brightest wins. Ties, and who takes which place, go to the alternative that's written first,
in earlier places first. Added places come last, and go by the order on offer. If there's no panel,
the program says how many places can be filled at once.

Three warnings may follow the usual ones, and the first two are printed even with no panel:
1. A dye that only `--add` brought in was skipped, because its files were refused.
2. Some dyes that weren't picked would, charted alone, get a warning that this summary lacks.
3. The search stopped early, so another panel may be better.

## Zooming
`--range` takes two whole numbers of nanometers from 100 to 10000, with the second at least 20 more
than the first.

    ./spectra example EGFP mCherry --range 490-650 -o chart.svg

The absorption and emission plots then run from one to the other, on the usual vertical scale, and
an edge counts as inside. A laser outside the range is left off, and a dye whose peak is outside has
its name at the nearer edge. The summary, the table and the picked dyes still come from the whole
curves.

A bar is cut off at the edges. A channel with no bar in the range has no label there. It has no
close-up either, unless a listed leak goes into it.

## Limits
- Noise isn't averaged out. What's above 0 counts as light, so smooth a noisy baseline first.
- An absorption file that's cut just after a lesser peak isn't noticed, and its signals are too high.
- Optical density is only recognized by those four words. Under any other header, such as `O.D.` or
  `Abs`, or with none, it's taken for transmission.
- After a semicolon, a comma is always a decimal one. So `510;25,000` is read as 25, with no warning.
- A long stretch without readings isn't a gap if its ends are level. So if the rows of a filter's
  whole band are missing, it passes nothing there, with no warning, and a leak can go unseen.
- A link out of the folder is refused, so copy in any dyes that several microscopes share. So is a
  dye's file that's linked out of that dye's folder, or a filter that's linked out of filters/, even
  if the link stays inside the microscope's folder. `--add` skips such a dye, with a warning.
- A bar crosses the dark between a channel's two bands. So a filter that also passes infrared can
  have a bar, and a close-up, in a range where it passes nothing.
- Without `--range`, a bar is measured against the channel's best in the plot. If its true best is
  beyond that, the bar can start where it passes well under half.
- Brightness is compared in steps of 0.1%, so signals that close can tie. A dye may then go in the
  slightly dimmer channel, and be said to leak 100.1% into the other.
- `-o` is checked once, before the search. A file or a link that's put there later isn't noticed.
- With many overlapping dyes and channels, the search may stop early, with a warning. Its answer may
  then depend on the order in which the dyes are named.
- The search for a panel stops after a few seconds' work, in the same place on every run. Five of 60
  dyes on five ordinary channels take a tenth of a second. Five of 120 on eight can be too many.

## What's proved
`stet prove` proves these for every input. They cover what the program works out from the curves, in
runs that finish, and don't rule out a crash.

- **Channels.** A dye has at most one channel, which gets the minimum signal from it and the minimum
  share of its brightest signal, to within a hundred-millionth.
- **Signals.** Each charted dye has a signal in each channel, worked out for that very pair.
- **Settings.** The results use the limit, the minimum signal and the minimum share that are on the
  command line.
- **Sampling.** No laser or filter is dropped, and extending a curve changes none of its samples.
  Between samples, a curve is read from the two on either side. The wavelengths chosen for adding up
  a dye's light cover all of its measured glow, and skip no sample there.
- **Leaks.** Given the signals, the leaks are exactly the pairs of a dye and a wrong channel that are
  above the limit by more than the signals' rounding, which are those whose percentage is above it.
  Each has the right percentage, and a line in the summary. Cross-talk of a whole number of tenths,
  below 9,900%, is given as that number. A dye that's brighter in a wrong channel than in its own, by
  more than a hundred-millionth, is always among the leaks.
- **Warnings.** No curve is read beyond its measurements unless it has been extended. The summary has
  a warning for each filter and each charted dye's curve that was extended, or in which a gap was
  found, and for absorption that was found to be highest at an end.
- **Panels.** The search found a channel for each dye of a listed panel. The results are worked out
  for the first panel's dyes just as for named ones, with a warning if the search says that it
  stopped early.
- **Zooming.** The results come from the curves that were read, with or without a range. Two numbers
  are accepted as a range exactly if they're as [Zooming](#zooming) says. A channel keeps its close-up
  if a bar was found for it in the range, or if a listed leak goes into it.
- **Saving.** Saving the chart is the only change that the program makes to any file, and its path
  is checked first.

Three more rules hold because the program checks them as it runs, and would stop if one were broken.
- No channel is used twice. That's checked each time that one is given out.
- A curve's samples are in order. That's checked each time that a curve is made.
- A listed panel has one of its alternatives in each place, and no dye twice. That's checked each
  time that one is tried.

## What's only tested
`stet test --scripts` tests the rest, mostly on generated microscopes. Three jobs are only tested,
even for the rules above:
- The files and the command line are read correctly.
- The results are worded, printed and drawn correctly.
- When dyes are picked, the search gets the right curves and settings, and the results get the right
  curves.

These rules are only tested too.
- **Channels**
  - As many dyes as possible get a channel that suits them, for up to 14 of each. The proofs don't
    say that any dye gets one at all.
  - The assignment is the best one. The tests try them all for up to five dyes and five channels,
    with several minimum signals and shares.
  - A dye that's left out is named, with the reason.
- **Signals and sampling**
  - The arithmetic that gives a signal agrees with calculus, a plain model and a separate calculation
    in Python. Its sum uses all the wavelengths that were chosen.
  - Files that sample the same shapes differently give the same signals, to within a
    hundred-millionth.
- **Leaks**
  - No leak is listed twice, and a dye with no channel is measured against the right minimum.
  - Each leak is listed in the SVG, and shaded in the emission plot and in its own channel's close-up,
    at the wavelengths that leak and with the right area. No hatching covers its outline.
  - Cross-talk of exactly the limit is no leak in the list, the table, the shading, the choice of
    channels or the picking.
- **Warnings**
  - Gaps are found, and so is absorption that's highest at an end. Exactly those curves, and the ones
    that fall short, get a warning, both printed and charted.
  - A line is dotted past the ends of its measurements.
- **Panels**
  - A panel is found if there is one, even by a search that's stopped early.
  - The panels are the best four, in order and with the right worst cross-talk, and the count is
    right when there's no panel. The tests try them all for up to seven dyes, four places and five
    channels.
  - Picking prints and draws what naming the picked dyes does, and warns of exactly the dyes that
    were skipped or that lost on a guess.
- **Zooming**
  - The bars are found, and a channel with neither a bar nor a leak loses its close-up.
  - Curves, lasers, bars and shades are cut off at the edges. The summary, the table and the
    remaining close-ups are those of the whole chart, so each leak is still shaded in its close-up.
- **Files and saving**
  - A filter whose header has a word for optical density is refused for that, whatever its readings.
  - The chart is never saved among the folder's measurements, even through a link or `..`. A file
    anywhere else is replaced exactly if it's empty or begins with `<svg`.
