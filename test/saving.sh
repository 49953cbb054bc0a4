#!/bin/sh
# On a real disk, and under the program's real limits, no link lets -o change a measurement.
set -eu

cp -r "$(dirname "$0")/../example" lab
mkdir archive
mv lab/dyes/Cy5 archive
ln -s ../../archive/Cy5 lab/dyes/Cy5
ln -s lab/filters/camera.csv soft.svg
ln -s lab/dyes/Cy3 cy3

measurements() { cksum lab/channels.csv lab/filters/* lab/dyes/*/*; }
before=$(measurements)

# Saves a chart, and checks the exit code and that the measurements are as they were.
save() {
  code=0
  "$PROGRAM" lab DAPI -o "$2" > out 2> err || code=$?
  [ "$code" = "$1" ] || { echo "-o $2: expected exit code $1, but got $code: $(cat err)"; exit 1; }
  [ "$(measurements)" = "$before" ] || { echo "-o $2 changed a measurement"; exit 1; }
}

save 2 soft.svg
save 2 cy3/../EGFP/emission.csv
save 2 archive/../lab/channels.csv
save 2 lab/dyes/Cy5/emission.csv
save 2 archive/Cy5/emission.csv
save 0 chart.svg
save 0 chart.svg
save 0 /dev/stdout
cmp out chart.svg
save 0 /dev/null
save 3 chart.svg/chart.svg

# This is what a shell passes for -o >(command).
"$PROGRAM" lab DAPI -o /dev/fd/3 3>&1 > /dev/null | cmp - chart.svg

# A hard link to a measurement is refused, like any other file that isn't a chart.
rm lab/dyes/Cy5
before=$(measurements)
ln lab/filters/camera.csv hard.svg
save 2 hard.svg
cmp hard.svg lab/filters/camera.csv

# A standard stream is only added to, even if the shell has sent it to a file that isn't a chart.
for stream in /dev/stdout /dev/stderr /dev/fd/1 /dev/fd/2 /proc/self/fd/1 /proc/self/fd/2; do
  [ -e "$stream" ] || continue
  echo earlier > log
  "$PROGRAM" lab DAPI -o "$stream" >> log 2>&1
  [ "$(head -n 1 log)" = earlier ]
  tail -c "$(wc -c < chart.svg)" log | cmp - chart.svg
done
