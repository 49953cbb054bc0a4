These curves are made up. They have roughly the peaks and shapes of the dyes and filters that they're
named after, which is enough to try the program, but not to plan an experiment.
