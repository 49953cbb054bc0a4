# Notes

## Open questions
None.

## Rules that must always hold
1. Each assigned dye has its own channel, and no channel is used twice.
2. A curve is never extended beyond its measured wavelengths without a warning.
3. Every leak above the chosen limit is both shaded and listed. It's shaded in its channel's
   close-up, whatever the range.
4. What a detector is said to see depends on the curves' shapes, and not on how they were sampled.
5. No dye is left without a channel if there's a way to give every dye one that suits it, and a dye
   that is left out is named, with its leaks.
6. Saving never replaces a file that holds anything but a chart.
7. An assigned dye's channel always gets at least the chosen share of its brightest signal.
8. If any panel exists, one is picked, even if the search stops early. Unless it warns of that, none
   is better.
9. The picked dyes' channels, leaks and warnings are just what naming those dyes in that order
   gives, plus the warnings about the choice.
10. Signals, channels, cross-talk and picked dyes come from the whole curves, whatever the range.
11. A leak is listed exactly if the number that's shown for it is above the limit.

## Other rules that a user would notice
- Between two samples, a curve is a straight line, however far apart they are. Across a gap it's
  still drawn solid.
- A gap is judged by the readings as they're written, before noise is cut off, and counts even where
  no light falls. Its warning follows the same curve's warning of falling short.
- Past its ends, absorption or a filter stays at its last value, and emission drops to 0.
- Light in an unused channel is a leak too. It's marked as unused, and has no say in which channels
  the dyes get.
- Absorption has to be measured across all the lasers. Emission and filters have to be measured
  wherever a chosen dye glows or any filter passes light. A curve that falls short gets a warning,
  even if it ends at 0, and so does an emission curve that ends above 0.
- A reading up to 5% of full scale below 0, or above a filter's 100%, is noise and is cut off. One
  that's further out is refused, as is a wavelength that's repeated or outside 100 to 10,000 nm.
- A number that could mean two things is refused: lasers written as 488,561, or a dye's reading such
  as 25.000 if nothing else in its file shows that the mark is a decimal one. A point is always one
  in a file that's separated by commas, and so is a comma in a reading that follows a semicolon.
- A curve's first row is its header unless it begins like a number. A letter or a digit of any
  script joins a word in it, and `_` doesn't, so `OD_600` is optical density.
- Wavelengths are rounded to 0.001 nm.
- Signals are rounded to a hundred-millionth. A channel that only that rounding could have put below
  the minimum share still suits the dye, so exactly half is always enough.
- Cross-talk is rounded up to 0.1%, unless only the rounding of the signals could have put it above
  the nearest tenth. It's then shown as that tenth. The table writes 0.1% as "≤ 0.1%", unless it's a
  leak.
- A dye with no channel is still in the sample. Its leaks are measured against its brightest signal,
  or the minimum signal if that's more.
- A shade is at least 2 pixels high and wide, so a very small leak looks larger than it is. A
  close-up may leave off a light's tails, if they're at most 1% of both its peak and its area.
- Leaks are listed largest first, with those into unused channels last.
- The search for the least cross-talk stops after about a second's work, with a warning. As many dyes
  as possible still get a channel.
- The chart isn't saved as the folder's channels.csv, or anywhere in its filters/ or dyes/, even over
  an earlier chart. Nor is it saved through a link to a file that isn't there, or over a file that
  can't be read.
- `-o /dev/stdout` and `-o /dev/stderr`, or their names in /dev/fd or /proc/self/fd, print the chart
  even if the shell has sent that stream to a file. Any other name for that file is judged by what
  the file holds.
- A dye's name may be typed in any case, but only once in an argument, and only once alone.
  channels.csv has to be UTF-8, and no file may be UTF-16.
- Every dye that's offered for a place counts as compared, even one that no channel suits.
- The summary lacks a warning unless it has it word for word. So a dye is named for its guesses even
  if the summary has a longer warning about the same filter. With no panel, any warning counts.
- A dye that `--add` brings in is also skipped if one of its files is missing or can't be read.
  Skipped dyes are warned of in the order on offer.
- Asking for more places than there are dyes or channels isn't bad input. There's just no panel.
- If there are several panels, and the search for one's channels stops early, that also gets the
  warning of too many panels.
- The numbers in `--range` are digits alone, with no sign, point or space.
- A range doesn't extend any curve. Where there's neither a measurement nor a guess that has been
  warned of, the plot is empty.
- If any of a leak's light is in the range, the emission plot shades that part, however faint. A
  shade or a bar at an edge gets its 2 pixels inside the plot.
- A zoomed plot's edge is numbered if it falls on one of the axis's round steps.
- The close-ups that remain keep their size, and move up to fill the gaps.
