# Notes

## Rules that must always hold
1. Adding whole cycles to any of my values changes nothing.
2. A shortest arc holds the share that I asked for, no shorter arc does, and I get every arc that ties.
3. Rotating all my values rotates the set of shortest arcs exactly.
4. The mean is undefined when my directions cancel out, and only then. It's never rounding noise.
5. I get every tied median, and nothing that isn't a median.
6. If I say that opposite directions are the same, turning a value around changes nothing.
7. A test doesn't find a pattern in random data much more often than its p-value says.

## Other rules
- A weight is a count of observations, so a weight of 3 is the same as giving the value three times.
- A median is a whole position whose total distance to the values, the short way round, is least. It
  never lies between two positions.
- An observation of weight 0 is ignored. An empty sample is refused, and so is a share of 0.
- An arc includes both its ends, so one that's a single position has length 0.
- If opposites are the same, answers lie in the first half of the cycle. On an odd cycle, a position
  in the second half is opposite a half unit, so arcs and `rounded_mean` name that position itself,
  and an arc's length may end in a half.
- If the directions cancel out, the standard deviation is infinite.
- The tests for clustering compare a sample with one whose whole positions are all equally likely.
- Values that all agree still get intervals of some width for the mean and the spread, since a whole
  position may have been rounded.
- A median's interval is grown from the sample's medians, and doesn't look for a rival far away.
  Where medians tie far apart, its arcs may overlap.
- Means are compared only if each has an interval, and spreads only if each group has two observations.
- Groups must have the same cycle, including whether opposites are the same. To compare their
  distributions, their combined weight must fit in an Int.
