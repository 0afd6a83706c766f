# Reviews

## 2027-01-08, at b469c36
I called the package from a separate program, and found one bug.

### Bug: a median's interval misses far more often than its confidence allows
**Input.** On `Cycle(360)`, a population has 45% at 0, 45% at 170 and 10% at 265. Its only median is
265, as `medians()` agrees: the mean distance is 85.5 from there, and 86 from 0. Draw ten values from it,
and call `median_interval(0.99)`.

**The right answer.** About 99 such intervals in 100 hold 265. Rule 11 in NOTES.md says that the interval
misses a true median not much more often than the confidence allows, "however many peaks there are", and
neither it nor README.md makes an exception for the median of a small sample.

**What it did.** It missed 35 times in 100. For example,
`Sample.weighted(Cycle(360), [(0, 5), (170, 5)]).median_interval(0.99)` gives `0 to 170`, which rules out
the whole side that the median is on. More confidence hardly helps, and it lasts into larger samples.
These are exact chances, from running every possible sample:

| Cycle | Population, as position: percent | Median | Values | 95% misses | 99% misses |
|-|-|-|-|-|-|
| 360 | 0: 45, 170: 45, 265: 10 | 265 | 10 | 36.4% | 34.9% |
| 360 | the same | 265 | 20 | 15.0% | 12.3% |
| 360 | 0: 49, 179: 49, 270: 2 | 270 | 30 | 57.0% | 54.9% |
| 360 | the same | 270 | 100 | 16.0% | 13.8% |
| 24 | 7: 42, 18: 42, 0: 16 | 0 | 10 | 18.8% | 17.5% |

It doesn't need sharp peaks. With bells of standard deviation 2 at 0, 170 and 265, holding 43%, 43% and
14%, the 95% interval for ten values missed 24% of 20,000 draws.

### Known gaps, for the owner to decide
README.md or NOTES.md names each of these. I tried them, and they could hurt a user.
1. **One stray observation hides the worst hour.** With exposures of 1,000, 1,000 and 1, counts of 800,
   200 and 0 name position 0, with p = 2e-85. One observation at position 2 changes that to position 2,
   with p = 1.
2. **`compare_distributions` can't see times that were rounded.** On a cycle of 1,440, a group with
   10,000 at each quarter hour and one with 1,000 at every minute get p = 1.
3. **One odd group is lost among many.** Among 1,000 bell-shaped groups of 100, one whose mean was ten
   standard errors off got p below 0.05 from `compare_means` in 1 draw of 40.
4. **The test for any shape misses a huge excess where there's little exposure.** With exposures of 1,000,
   1,000 and 1, counts of 45, 45 and 10 get p = 0.17 from it, and 5e-22 from the test for one peak.
5. **A small sample's mean interval misses a tail.** On ten values from nine tenths at hour 0 and a tenth
   at hour 8, the 95% interval misses 35 times in 100.
6. **Faint means seem to differ.** Two groups of ten from one von Mises population of concentration 0.5
   were compared in 775 of 40,000 draws, and 187 of those got p below 0.05.
7. **A p-value jumps when a baseline stops being exactly even.** On a cycle of 12, counts of 3 at 0 and 2
   at 1 get p = 0.003 for one peak against an even baseline, and 0.015 if one exposure is 3,001 and the
   rest 3,000.

### What else I tried, and found nothing wrong with
- 24,000 random cases, up to the largest cycles and weights, each also rotated, reordered or with its
  exposures scaled. There was no panic, no NaN and no figure that moved when it shouldn't.
- Means, spreads, waves, two of the statistics against a baseline, and the highest rate's ratio and
  p-value, against 130-digit arithmetic on 4,000 cases.
- False alarms and misses by exact chances: the plain tests, the busiest position and the mean's interval
  on flat data, for small samples on cycles up to 89, and the tests and the peak's interval on 1,800
  baselines. All kept their bounds.
- The three comparisons and the margin, on 3,000 draws from each of 900 populations. All kept their bounds.
- A million distinct positions, and 100,000 groups. The slowest calls took 12 to 26 seconds on a busy
  machine, for a million values that very nearly cancel on the largest cycle.
