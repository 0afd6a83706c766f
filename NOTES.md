# Notes

## Open questions
None.

## Rules that must always hold
1. Adding whole cycles to any of my values changes nothing.
2. A shortest arc holds the share that I asked for, no shorter arc does, and I get every arc that
   ties, once each and in order.
3. Rotating all my values rotates the set of shortest arcs exactly.
4. The mean is undefined when my directions cancel out, and only then. It's never rounding noise.
5. I get every tied median, and nothing that isn't a median.
6. If I say that opposite directions are the same, turning a value around changes nothing.
7. A test doesn't find a pattern in random data much more often than its p-value says, at 1% and 0.1%
   as well as at 5%.
8. A comparison doesn't find a difference between like groups much more often than its p-value says,
   at 1% and 0.1% as well as at 5%, whether they're lopsided, have two peaks, or are many.
9. The same groups always get the same p-value and the same margin, apart from rounding, in whatever
   order I give them and however I rotate them all together.
10. The margin between two groups of one shape misses their true shift not much more often than my
    confidence allows.
11. A median's 95% interval misses any one true median in at most 8 draws in 100, and its 99% interval in
    at most 25 in 1,000, whatever the population and however small the sample.
12. Data with no preferred direction doesn't get an interval for its mean much more often than my
    confidence allows: at most 8 draws in 100 at 95%, and 25 in 1,000 at 99%. That means flat data, and
    not peaks that cancel out.
13. With ten or more observations, I never get an interval for a mean that Rayleigh's test doesn't find
    at the same level.
14. When observations fall in proportion to exposure, each test against the baseline gives p below 0.05
    in at most 8 draws in 100, below 0.01 in at most 25 in 1,000, and below 0.001 in at most 5 in 1,000,
    however uneven the baseline or small the sample.
15. A wave's peak is undefined when the best wave is flat, and only then. It's never rounding noise.
16. When the true rate is a wave, a 95% interval misses its peak in at most 8 draws in 100, and a 99% one
    in at most 25 in 1,000. No interval is no miss.
17. I never get an interval for a peak with fewer than ten observations, or unless the p-value for one
    peak is below one minus the confidence.
18. Rotating my sample, my baseline and any chosen direction together rotates the peak, its interval and
    the positions with the highest rate, and changes no other figure. Multiplying every exposure by one
    number changes only the level and the amplitude. Both hold apart from rounding.
19. I get every position that ties for the highest rate and no other, however large the counts and
    exposures.
20. The highest rate's p-value is a test's like any other, so rules 7 and 14 hold for it.
21. On a hundred or more values from up to four peaks, sharp or bell-shaped, that each hold at least a
    fifth of the population, the mean's and the spread's intervals keep rule 11's bounds. No interval
    is no miss.

## Other rules
- A weight is a count of observations, so a weight of 3 is the same as giving the value three times.
- A median is a whole position whose total distance to the values, the short way round, is least. It
  never lies between two positions.
- An observation of weight 0 is ignored. An empty sample is refused, and so is a share of 0.
- An arc includes both its ends, so one that's a single position has length 0.
- If opposites are the same, answers lie in the first half of the cycle. On an odd cycle, a position
  in the second half is opposite a half unit, so arcs and `rounded_mean` name that position itself,
  and an arc's length may end in a half.
- If the directions cancel out, the standard deviation is infinite.
- Without a baseline, the tests for clustering compare a sample with one whose whole positions are all
  equally likely. A baseline that gives every direction the same exposure gets the same answers.
- A baseline is refused for its first negative exposure, then for a total that doesn't fit in an Int,
  and then for having fewer than three directions with exposure.
- A sample is refused against a baseline on another cycle, or if it has an observation where there's no
  exposure. That refusal names the first such position going round from 0, as an arc's end would.
- Against an uneven baseline, a small sample's p-value may be larger than a table would give for its
  statistic, even if the baseline is nearly even.
- Against a baseline, the test for any shape goes by the order of the positions and their exposures,
  and not by how far apart they are.
- A peak's interval covers at most half the directions, apart from rounding. Finding one peak rules out
  the rest, so ten or more observations get an interval whenever that test finds one.
- A wave that isn't flat has a peak even if its amplitude is too small for a float, and shows as 0.
- The highest rate's ratio is rounded, so it can show as 1 when one position is only just ahead.
- Positions that tie for the highest rate get the p-value of the one with the most observations.
- If values all agree, their intervals for the mean and the spread still have some width, since a whole
  position may have been rounded.
- Fewer than ten observations can get an interval for a mean that Rayleigh's test doesn't find. Ten or
  more never get one on a cycle with only one direction.
- A mean's interval is centered on the mean, so if it's less sure on one side, both sides get that margin.
- A mean's interval and a margin are about the whole positions that were passed, and not about what
  those were before rounding.
- The spread's interval doesn't allow for a tail that the sample missed.
- `rounded_mean` may be off by up to a billionth of the cycle.
- A median's interval has an arc for each place that could hold the median, in order and apart. A small
  diffuse sample often gets `:everywhere`.
- Means are compared only if each has an interval, and spreads only if each group has two observations.
  A refusal names the first group that falls short.
- Means of small groups are compared, though one that missed its second peak can falsely seem to differ.
- A group is never surer to differ in mean than it is to have a mean at all.
- Spreads are found to differ only if the groups' distances from their own medians differ too.
- Among many groups, means or spreads have to vary about a tenth more than chance explains before
  they're found to differ, however many groups there are.
- A comparison's p-value may be larger than a table would give for its statistic. For distributions it
  may also be far smaller, since the statistic can't see groups whose peaks take turns.
- The margin between two means is half the cycle, and so rules out nothing, if the groups together are
  so spread out that the smaller one's mean could have pointed any way, or if either mean is barely
  longer than noise would make it.
- That margin and the p-value for means are worked out separately, so in a close case one may rule out
  a shift of 0 while the other doesn't.
- Groups must have the same cycle, including whether opposites are the same. To compare their
  distributions, their combined weight must fit in an Int.
