# Notes

## Open questions
- **What is a leak measured against?** The spec gives no brightness for a dye or a laser. So
  cross-talk is a dye's signal in another channel, as a percentage of its signal in its own. That is
  what a sample with only that dye would show, and it doesn't depend on how strong the stain is.
- **Is light in an unused channel a leak?** It is taken to be one, so that none is hidden. It's
  marked as unused, and has no say in which channels the dyes get.
- **What is a curve worth where it wasn't measured?** Absorption and filters stay at their last
  value. Emission drops to 0, since a tail that never ended would outweigh the peak.

## Rules that must always hold
1. Each assigned dye has its own channel, and no channel is used twice.
2. A curve is never extended beyond its measured wavelengths without a warning.
3. Every leak above the chosen limit is both shaded and listed.
4. What a detector is said to see depends on the curves' shapes, and not on how they were sampled.
5. No dye is left without a channel if there's a way to give them all one, and a dye that is left
   out is named, with its leaks.
6. The chart is never saved over the staff's measurements.
