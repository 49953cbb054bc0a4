# Reviews

## 2027-01-08, after zooming (2ece0ad)
**No bug found.**

Tried, on the built program:
- 4,000 generated microscopes against a separate model that tries every assignment and panel, 1,500
  of them with duplicate dyes for ties. Signals, channels, leaks and the four best panels agreed. So
  did the lasers, bars and shades in four ranges for each. I also looked at three zoomed charts.
- Files that are empty, doubled, cut short or in Dutch, with odd headers, extreme readings or rows
  missing. Names with markup, control characters or bad UTF-8. The edges of `--range` and `--add`.
- Saving through links, hard links and `..`, and into a second microscope's folder.
- 800 dyes on 32 channels, and curves of 60,000 rows. The slowest run took 19 seconds.

### For the owner to decide
README.md or NOTES.md names or implies each of these, but each could hurt a user. The worst is first.
1. **Should `-o` spare another microscope's measurements?** With two copies of example/,
   `spectra lab1 EGFP -o lab2/channels.csv` replaces that file with the chart, and exits with 0. The
   same goes for a microscope's folder inside lab1. Only the folder that's read is guarded, though
   rule 6 in NOTES.md says "never".
2. **Is a sliver enough to count as shading a leak?** `spectra example EGFP Cy3 mCherry --range
   490-598` keeps Red's close-up, which shows Cy3's 67.2% leak. With `490-600` it's dropped, and the
   leak's only shade is 2 pixels high, on the axis. Measured filters are rarely exactly 0, which makes
   this the usual case. Change the zeros in BP585-30.csv and BP630-50.csv to 0.000001, and
   `--range 520-560` drops both close-ups and shows no hatching that can be seen, for leaks of 67.2%
   and 25.6%. Both are still listed. This bears on the open question in NOTES.md.
3. **Should `510;25,000` be questioned, as `510;25.000` is?** Give EGFP the emission rows `300;0`,
   `490;0`, `510;25,000`, `550;5,000`, `580;900`, `600;0` and `1100;0`. Its signal is 2.9%, with no
   warning about that file. If the commas were between thousands, it should be 69.3%.
4. **Should a filter headed `OD` be refused?** `nm,OD`, `300,1`, `1100,1` is read as passing 100% and
   not 10%. Added to Green, it leaves EGFP's signal at 61.9% and not 6.2%, with no word about that.
5. **Should a long stretch without readings be a gap even if its ends are level?** Delete the rows
   from 590 to 670 nm in BP630-50.csv, which leaves `340,0` and `900,0`. `spectra example Cy3` then
   says "No leaks", with no warning about that filter, where it had a leak of 67.2%.
6. **Should a link that stays inside the microscope's folder work?** With dyes/GFP/emission.csv
   linked to ../EGFP/emission.csv, or a filter to ../store/camera.csv, the run exits with 2 and
   "access is denied", after advice on editing package.stet. `--add` skips a dye that's linked out of
   dyes/, with a warning. README.md only says that a link out of the folder is refused.

## 2027-01-08, a second look (550c6b0)
**Two bugs, both at the exact edge of a rule.** Neither hides a leak or loses data.

Tried, on the built program, where the review above didn't look:
- Cross-talk exactly at the limit, noise exactly at 5%, and signals that nearly tie.
- Two curves written 1,620 ways: separators, decimal marks, quotes, exponents, line ends and byte
  order marks. Each gave the same chart, except that lines ending in CR alone are clearly refused.
- Options in any order and spelling, and the folder as `.`, `..` or a link.
- Saving with a full or closed output, a file size limit, and eight runs at once. Nothing was lost.
- Bars with and without a range, for filters with a second band or a slow edge. I looked at two
  charts in a browser, one with long names and nine lasers.
- Filters read every 0.2 nm, with 1,000 dyes on 5 channels and 300 on 68. The slowest took 19 seconds.

### Bugs
1. **Cross-talk that's exactly at the limit can count as a leak, and then the wrong dye is picked.**
   Make this folder, where a space in a file starts a new row:

       channels.csv           channel,lasers,filters Blue,405,f Green,488,f
       filters/f.csv          400,0 490,0 500,1 540,1 541,0 700,0
       dyes/A/absorption.csv  400,0.05 450,0.05 488,1
       dyes/B/absorption.csv  400,0 450,0 488,0.1 520,1
       dyes/C/absorption.csv  400,1 410,1 450,0 500,0
       each emission.csv      400,0 500,0 530,1 560,0 700,0

   The channels share a filter, and A absorbs 0.05 at 405 nm and 1 at 488, so its cross-talk is
   exactly 5%. README.md says that a leak is above the limit, and that among panels with no leak the
   brightest wins. So `spectra lab C A/B` should pick A, whose signal is 78.9%. It picks B, whose
   signal is 7.9%, and `spectra lab C A` says "A leaks 5.1% into Blue". With the filter
   `400,0.9 520,0.9 521,0 700,0`, the same cross-talk is shown as 5.0%, and A is picked.

   It happens in example/ too. Add filters/ND.csv with `300,0.1 1000,0.1`, and the channel
   `Dim,488,BP525-50 + camera + ND`. `spectra example EGFP --limit 10` then lists a leak of 10.1%,
   where there's none. Of 30 such pairs of a dye and a gray filter, 10 went wrong. NOTES.md does say
   that signals are rounded, but not that this can make a leak or change the pick.
2. **Noise of exactly 5% can be refused.** Give EGFP the emission
   `300,0 480,-0.035 510,0.7 550,0 1100,0`. NOTES.md says that a reading up to 5% of full scale below
   0 is cut off, and README.md that any unit will do. So its signal should be 68.4%, as it is with -35
   and 700, or -0.05 and 1. The program exits with 2: "-0.035 is too far below 0 to be noise".

### For the owner to decide
The worst is first.
1. **Should absorption that ends at its highest reading get a warning?** Keep just the channels
   `Green,488,BP525-50` and `Red,488,BP630-50`, and delete the rows of mCherry's absorption.csv after
   495 nm. The curve still covers the laser, but its last reading is taken for its peak. The signal
   is then 37.6% and not 3.4%, with no warning, so a dye that will hardly show looks bright.
2. **Should a bar cross the dark between two bands?** NOTES.md says that it does, but the ticket says
   that a bar marks where a channel passes half of its best. Many real filters pass infrared. Add
   `920,0 940,90 1000,90 1020,0` to BP450-50.csv, and take the camera out of Blue. For
   `spectra example EGFP mCherry`, Blue's bar runs from 425 to 475 nm. With `--range 490-650` it
   crosses the whole plot, where Blue passes nothing, and Blue keeps its close-up.
3. **Should a bar without `--range` follow the same rule as one with it?** Keep just the channels
   `Green,488,BP525-50` and `IR,488,ramp`, with ramp.csv as `300,0 600,0 680,0.4 760,0.5 880,1`. IR
   first passes half of its best at 760 nm, and `spectra example EGFP --range 600-750` rightly has no
   bar for it. With no range, its bar starts at about 657 nm, where it passes 28%. That's against
   NOTES.md, but the ticket says that such a run has to stay as it is, byte for byte.
4. **Is it fine that signals within 0.1% of each other can tie?** With channels One and Two, in that
   order, whose flat filters pass 0.9049 and 0.9041, a lone dye goes in Two. It's then said to leak
   100.1% into One. README.md says that the brightest wins, and only the code and tests give this step.
