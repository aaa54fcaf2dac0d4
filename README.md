# Where Two Experiments Diverged

An HTTP store for research files and the runs that made them. It finds the earliest steps where a
reproduction departs from the original.
