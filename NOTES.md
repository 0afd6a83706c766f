# Notes

## Open questions
- **What does a weight mean?** SPEC.md doesn't say. Here it's a whole number that counts
  observations, so a weight of 3 is the same as giving the value three times. Weights that aren't
  counts, such as wind speeds, give the right means, spreads, medians and arcs, but would overstate
  the evidence in tests and intervals.
- **Can a median lie between two whole positions?** Here it can't. A median is a position whose total
  distance to the values, the short way round, is least.

## Rules that must always hold
1. Adding whole cycles to any of my values changes nothing.
2. A shortest arc holds the share that I asked for, no shorter arc does, and I get every arc that ties.
3. Rotating all my values rotates the set of shortest arcs exactly.
4. The mean is undefined when my directions cancel out, and only then. It's never rounding noise.
5. I get every tied median, and nothing that isn't a median.
6. If I say that opposite directions are the same, turning a value around changes nothing.
7. A test doesn't find a pattern in random data much more often than its p-value says.
