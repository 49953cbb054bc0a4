# Reviews

## 2027-01-08, after zooming (2ece0ad)
**No bug found.**

Tried, on the built program:
- 4,000 generated microscopes against a separate model that tries every assignment and panel, 1,500
  of them with duplicate dyes for ties. Signals, channels, leaks and the four best panels agreed. So
  did the lasers, bars and shades in four ranges for each. I also looked at three zoomed charts.
- Files that are empty, doubled, cut short or in Dutch, with odd headers, extreme readings or rows
  missing. Names with markup, control characters or bad UTF-8. The edges of `--range` and `--add`.
- Saving through links, hard links and `..`, and into a second microscope's folder.
- 800 dyes on 32 channels, and curves of 60,000 rows. The slowest run took 19 seconds.

### For the owner to decide
README.md or NOTES.md names or implies each of these, but each could hurt a user. The worst is first.
1. **Should `-o` spare another microscope's measurements?** With two copies of example/,
   `spectra lab1 EGFP -o lab2/channels.csv` replaces that file with the chart, and exits with 0. The
   same goes for a microscope's folder inside lab1. Only the folder that's read is guarded, though
   rule 6 in NOTES.md says "never".
2. **Is a sliver enough to count as shading a leak?** `spectra example EGFP Cy3 mCherry --range
   490-598` keeps Red's close-up, which shows Cy3's 67.2% leak. With `490-600` it's dropped, and the
   leak's only shade is 2 pixels high, on the axis. Measured filters are rarely exactly 0, which makes
   this the usual case. Change the zeros in BP585-30.csv and BP630-50.csv to 0.000001, and
   `--range 520-560` drops both close-ups and shows no hatching that can be seen, for leaks of 67.2%
   and 25.6%. Both are still listed. This bears on the open question in NOTES.md.
3. **Should `510;25,000` be questioned, as `510;25.000` is?** Give EGFP the emission rows `300;0`,
   `490;0`, `510;25,000`, `550;5,000`, `580;900`, `600;0` and `1100;0`. Its signal is 2.9%, with no
   warning about that file. If the commas were between thousands, it should be 69.3%.
4. **Should a filter headed `OD` be refused?** `nm,OD`, `300,1`, `1100,1` is read as passing 100% and
   not 10%. Added to Green, it leaves EGFP's signal at 61.9% and not 6.2%, with no word about that.
5. **Should a long stretch without readings be a gap even if its ends are level?** Delete the rows
   from 590 to 670 nm in BP630-50.csv, which leaves `340,0` and `900,0`. `spectra example Cy3` then
   says "No leaks", with no warning about that filter, where it had a leak of 67.2%.
6. **Should a link that stays inside the microscope's folder work?** With dyes/GFP/emission.csv
   linked to ../EGFP/emission.csv, or a filter to ../store/camera.csv, the run exits with 2 and
   "access is denied", after advice on editing package.stet. `--add` skips a dye that's linked out of
   dyes/, with a warning. README.md only says that a link out of the folder is refused.
