# Notes

## Open questions
None.

## Rules that must always hold
1. Adding whole cycles to any of my values changes nothing. If I say that opposite directions are the
   same, neither does turning a value around.
2. A shortest arc holds the share that I asked for, no shorter arc does, and I get every arc that
   ties, once each and in order.
3. I get every tied median, and every position that ties for the highest rate, and no others, however
   large the counts and exposures.
4. The mean is undefined when my directions cancel out, and a wave's peak when the best wave is flat,
   and only then. Neither is ever rounding noise.
5. Where the cycle starts doesn't matter, and nor does the order of groups or the unit of exposure.
   - Rotating all my values rotates the set of shortest arcs exactly. The rest of this rule holds apart
     from rounding.
   - The same groups always get the same p-value and the same margin, in whatever order I give them and
     however I rotate them all together.
   - Rotating my sample, my baseline and any chosen direction together rotates the peak, its interval and
     the positions with the highest rate, and changes no other figure.
   - Multiplying every exposure by one number changes only the level and the amplitude.
6. When there's nothing to find, I don't get a false alarm much more often than the p-value says, at 1%
   and 0.1% as well as at 5%. That holds for:
   - each test of random data, including the highest rate's.
   - each comparison of like groups, whether they're lopsided, have two peaks, or are many.
   - each test against a baseline, including the highest rate's, when observations fall in proportion to
     exposure, however uneven the baseline or small the sample. These give p below 0.05 in at most 8 draws
     in 100, below 0.01 in at most 25 in 1,000, and below 0.001 in at most 5 in 1,000.
7. The margin between two groups of one shape misses their true shift not much more often than my
   confidence allows. A 95% interval misses in at most 8 draws in 100, and a 99% one in at most 25 in
   1,000, where no interval is no miss. That holds for:
   - any one true median, whatever the population and however small the sample.
   - the mean and the spread, on a hundred or more values from up to four peaks, sharp or bell-shaped, that
     each hold at least a fifth of the population.
   - the peak, when the true rate is a wave.
8. Noise seldom gets an interval for a mean or a peak.
   - Data with no preferred direction gets one for its mean no more often than rule 7 lets an interval
     miss. That means flat data, and not peaks that cancel out.
   - With ten or more observations, I never get one for a mean that Rayleigh's test doesn't find at the
     same level.
   - I never get one for a peak with fewer than ten observations, or unless the p-value for one peak is
     below one minus the confidence.

## Other rules
- A median is a whole position, so it never lies between two. Its distances go the short way round.
- An observation of weight 0 is ignored, and a share of 0 is refused.
- An arc includes both its ends, so one that's a single position has length 0.
- If opposites are the same, answers lie in the first half of the cycle. On an odd cycle, a position
  in the second half is opposite a half unit, so arcs and `rounded_mean` name that position itself,
  and an arc's length may end in a half.
- If the directions cancel out, the standard deviation is infinite.
- If values all agree, their intervals for the mean and the spread still have some width, since a whole
  position may have been rounded.
- Fewer than ten observations can get an interval for a mean that Rayleigh's test doesn't find. Ten or
  more never get one on a cycle with only one direction.
- The arcs of a median's interval are in order and apart. A small diffuse sample often gets `:everywhere`.
- Without a baseline, the tests for clustering compare a sample with one whose whole positions are all
  equally likely.
- Groups must have the same cycle, including whether opposites are the same. To compare their spreads,
  each needs two observations, and to compare their distributions, their combined weight must fit in an
  Int. A refusal of a group names the first that falls short.
- A group is never surer to differ in mean than it is to have a mean at all.
- Spreads are found to differ only if the groups' distances from their own medians differ too.
- Among many groups, means or spreads have to vary about a tenth more than chance explains before
  they're found to differ, however many groups there are.
- A comparison's p-value may be larger than a table would give for its statistic, and so may a small
  sample's against an uneven baseline. For distributions it may also be far smaller, since the statistic
  can't see groups whose peaks take turns.
- The margin between two means is half the cycle, and so rules out nothing, if the groups together are
  so spread out that the smaller one's mean could have pointed any way, or if either mean is barely
  longer than noise would make it.
- That margin and the p-value for means are worked out separately, so in a close case one may rule out
  a shift of 0 while the other doesn't.
- A baseline is refused for its first negative exposure, then for a total that doesn't fit in an Int,
  and then for having fewer than three directions with exposure.
- Against a baseline, the test for any shape goes by the order of the positions and their exposures,
  and not by how far apart they are.
- A peak's interval covers at most half the directions, apart from rounding. Finding one peak rules out
  the rest, so ten or more observations get an interval whenever that test finds one.
- A wave that isn't flat has a peak even if its amplitude is too small for a float, and shows as 0.
- The highest rate's ratio is rounded, so it can show as 1 when one position is only just ahead.
- Positions that tie for the highest rate get the p-value of the one with the most observations.
