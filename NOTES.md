# Notes

## Rules that must always hold
1. Each assigned dye has its own channel, which gets at least the chosen share of the dye's brightest
   signal. No channel is used twice.
2. No dye is left without a channel if there's a way to give every dye one that suits it, and a dye
   that is left out is named, with its leaks.
3. A leak is listed exactly if the number that's shown for it is above the chosen limit. Every such
   leak is also shaded, and has that shade in its channel's close-up whatever the range.
4. A curve is never extended beyond its measured wavelengths without a warning.
5. What a detector is said to see depends on the shapes of the whole curves, and not on how they were
   sampled. No range changes the signals, the channels, the cross-talk or the picked dyes.
6. If any panel exists, one is picked, even if the search stops early. Unless it warns of that, none
   is better.
7. The picked dyes' channels, leaks and warnings are just what naming those dyes in that order
   gives, plus the warnings about the choice.
8. Saving never replaces a file that holds anything but a chart.

## Other rules that a user would notice
### Files
- A curve's first row is its header unless it begins like a number. A letter or a digit of any
  script joins a word in it, and `_` doesn't, so `OD_600` is optical density.
- Wavelengths are rounded to 0.001 nm. One that's repeated or outside 100 to 10,000 nm is refused.
- A reading up to 5% of full scale below 0, or above a filter's 100%, is noise and is cut off. One
  that's further out is refused.
- A number that could mean two things is refused: lasers written as 488,561, or a dye's reading such
  as 25.000 if nothing else in its file shows that the mark is a decimal one. A point is always one
  in a file that's separated by commas.

### Curves and their warnings
- Between two samples, a curve is a straight, solid line, however far apart they are.
- Past its ends, absorption or a filter stays at its last value, and emission drops to 0.
- Absorption has to be measured across all the lasers. Emission and filters have to be measured
  wherever a chosen dye glows or any filter passes light. A curve that falls short gets a warning,
  even if it ends at 0, and so does an emission curve that ends above 0.
- A gap is judged by the readings as they're written, before noise is cut off, and counts even where
  no light falls. Its warning follows the same curve's warning of falling short.

### Channels and leaks
- A channel that only the rounding of the signals could have put below the minimum share suits the
  dye, so exactly that share is always enough.
- The search for the least cross-talk stops after about a second's work. Even then, as many dyes as
  possible get a channel.
- Light in an unused channel is a leak too, and is marked as unused. Leaks are listed largest first,
  with those into unused channels last.
- A dye with no channel counts as being in the sample. Its leaks are measured against its brightest
  signal, or the minimum signal if that's more.
- The table writes a cross-talk of 0.1% as "≤ 0.1%", unless it's a leak.

### Naming and picking dyes
- A dye's name may be typed in any case, but only once in an argument, and only once alone.
- Asking for more places than there are dyes or channels isn't bad input. There's just no panel.
- A dye that `--add` brings in is skipped if one of its files is missing or can't be read. Skipped
  dyes are warned of in the order on offer.
- The warning about dyes that weren't picked covers every dye that's offered for a place, even one
  that no channel suits. The summary lacks a warning unless it has it word for word, so a longer one
  about the same filter won't do. With no panel, any warning counts.
- If there are several panels, and the search for one's channels stops early, that also gets the
  warning of too many panels.

### The chart
- A shade is at least 2 pixels high and wide, so a very small leak looks larger than it is. At the
  edge of a range, a shade or a bar gets its 2 pixels inside the plot.
- A close-up may leave off a light's tails, if they're at most 1% of both its peak and its area.
- If any of a leak's light is in the range, the emission plot shades that part, however faint.
- Where a range has neither a measurement nor a guess that has been warned of, the plot is empty.
- A zoomed plot's edge is numbered if it falls on one of the axis's round steps.
- When a range leaves out some close-ups, the others move up to fill the gaps.
- The numbers in `--range` are digits alone, with no sign, point or space.

### Saving
- The chart isn't saved as the folder's channels.csv, or anywhere in its filters/ or dyes/, even over
  an earlier chart. Nor is it saved through a link to a file that isn't there, or over a file that
  can't be read.
- `-o /dev/stdout` and `-o /dev/stderr`, or their names in /dev/fd or /proc/self/fd, print the chart
  even if the shell has sent that stream to a file. Any other name for that file is judged by what
  the file holds.
