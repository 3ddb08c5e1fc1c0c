# fairshuffle

Shuffles the lines of a file, in an order that a seed repeats.
