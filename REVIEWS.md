# Reviews

## 2027-01-08, at b469c36
I called the package from a separate program, and found one bug.

### Bug: a median's interval misses far more often than its confidence allows
**Input.** On `Cycle(360)`, a population has 45% at 0, 45% at 170 and 10% at 265. Its only median is
265, as `medians()` agrees: the mean distance is 85.5 from there, and 86 from 0. Draw ten values from it,
and call `median_interval(0.99)`.

**The right answer.** About 99 such intervals in 100 hold 265. Rule 11 in NOTES.md says that the interval
misses a true median not much more often than the confidence allows, "however many peaks there are", and
neither it nor README.md makes an exception for the median of a small sample.

**What it did.** It missed 35 times in 100. For example,
`Sample.weighted(Cycle(360), [(0, 5), (170, 5)]).median_interval(0.99)` gives `0 to 170`, which rules out
the whole side that the median is on. More confidence hardly helps, and it lasts into larger samples.
These are exact chances, from running every possible sample:

| Cycle | Population, as position: percent | Median | Values | 95% misses | 99% misses |
|-|-|-|-|-|-|
| 360 | 0: 45, 170: 45, 265: 10 | 265 | 10 | 36.4% | 34.9% |
| 360 | the same | 265 | 20 | 15.0% | 12.3% |
| 360 | 0: 49, 179: 49, 270: 2 | 270 | 30 | 57.0% | 54.9% |
| 360 | the same | 270 | 100 | 16.0% | 13.8% |
| 24 | 7: 42, 18: 42, 0: 16 | 0 | 10 | 18.8% | 17.5% |

It doesn't need sharp peaks. With bells of standard deviation 2 at 0, 170 and 265, holding 43%, 43% and
14%, the 95% interval for ten values missed 24% of 20,000 draws.

### Known gaps, for the owner to decide
README.md or NOTES.md names each of these. I tried them, and they could hurt a user.
1. **One stray observation hides the worst hour.** With exposures of 1,000, 1,000 and 1, counts of 800,
   200 and 0 name position 0, with p = 2e-85. One observation at position 2 changes that to position 2,
   with p = 1.
2. **`compare_distributions` can't see times that were rounded.** On a cycle of 1,440, a group with
   10,000 at each quarter hour and one with 1,000 at every minute get p = 1.
3. **One odd group is lost among many.** Among 1,000 bell-shaped groups of 100, one whose mean was ten
   standard errors off got p below 0.05 from `compare_means` in 1 draw of 40.
4. **The test for any shape misses a huge excess where there's little exposure.** With exposures of 1,000,
   1,000 and 1, counts of 45, 45 and 10 get p = 0.17 from it, and 5e-22 from the test for one peak.
5. **A small sample's mean interval misses a tail.** On ten values from nine tenths at hour 0 and a tenth
   at hour 8, the 95% interval misses 35 times in 100.
6. **Faint means seem to differ.** Two groups of ten from one von Mises population of concentration 0.5
   were compared in 775 of 40,000 draws, and 187 of those got p below 0.05.
7. **A p-value jumps when a baseline stops being exactly even.** On a cycle of 12, counts of 3 at 0 and 2
   at 1 get p = 0.003 for one peak against an even baseline, and 0.015 if one exposure is 3,001 and the
   rest 3,000.

### What else I tried, and found nothing wrong with
- 24,000 random cases, up to the largest cycles and weights, each also rotated, reordered or with its
  exposures scaled. There was no panic, no NaN and no figure that moved when it shouldn't.
- Means, spreads, waves, two of the statistics against a baseline, and the highest rate's ratio and
  p-value, against 130-digit arithmetic on 4,000 cases.
- False alarms and misses by exact chances: the plain tests, the busiest position and the mean's interval
  on flat data, for small samples on cycles up to 89, and the tests and the peak's interval on 1,800
  baselines. All kept their bounds.
- The three comparisons and the margin, on 3,000 draws from each of 900 populations. All kept their bounds.
- A million distinct positions, and 100,000 groups. The slowest calls took 12 to 26 seconds on a busy
  machine, for a million values that very nearly cancel on the largest cycle.

## 2027-01-08, second review, at 034700b
I called the package from a separate program, looking where the review above didn't, and found two bugs.
Its own bug is still open. No rule in NOTES.md bounds these two intervals' misses in general, so I judged
them by the confidence that was asked for, and by the owner's bounds for the others: 8 in 100 at 95%, and
25 in 1,000 at 99%. README.md warns of small samples and missed tails, but these are neither.

### Bug 1: with two rush hours, a large sample's 99% interval for its mean can miss 9 times in 100
**Input.** On `Cycle(24)`, a population has half at hour 7 and half at hour 18. Its mean is 12.5, as
`mean()` agrees. Draw a hundred or more values from it, and call `mean_interval(confidence)`.

**The right answer.** An interval that holds 12.5, or none, in about 95 or 99 draws in 100.

**What it did.** `Sample.weighted(Cycle(24), [(7, 60), (18, 40)]).mean_interval(0.99)` gives 6.3 to 11.2.
A split that uneven comes up in more than 5 draws in 100. These are exact chances, from running every
sample that isn't vanishingly rare:

| Cycle | Equal peaks at | Values | 95% misses | 99% misses | 99.9% misses |
|-|-|-|-|-|-|
| 24 | 7 and 18 | 100 | 19.3% | 8.9% | 0.7% |
| 24 | the same | 200 | 13.7% | 5.6% | 2.8% |
| 24 | the same | 400 | 9.9% | 4.0% | 1.4% |
| 360 | 0 and 170 | 400 | 14.7% | 8.0% | 3.1% |
| 360 | 0 and 178 | 6,000 | 16.7% | 9.6% | 0.9% |

No interval counts as no miss here, so this isn't README.md's warning about the draws that get through.
With 400 values at 7 and 18, next to every draw gets a 95% and a 99% interval. It doesn't need sharp peaks
either. On a cycle of 1,440, with bells of standard deviation 30 at 07:00 and 18:00, a hundred values
missed in 17.1% and 7.9% of 20,000 draws.

### Bug 2: with opposite peaks, the spread's 99% interval misses 6 or 7 times in 100, even on 10,000 values
**Input.** On `Cycle(24)`, a population has 60% at hour 7 and 40% at hour 19. Its resultant length is 0.2
and its standard deviation 6.85, as `spread()` agrees. Draw a hundred values from it, and call
`spread_interval(confidence)`.

**The right answer.** An interval that holds that spread in about 95 or 99 draws in 100.

**What it did.** `Sample.weighted(Cycle(24), [(7, 52), (19, 48)]).spread_interval(0.99)` gives standard
deviations from 7.02 up, and resultant lengths up to 0.184. That rules out 60 to 40, though such a
population gives 52 or fewer in 6 draws in 100. These are exact chances too:

| Percent at 7 and at 19 | Values | 95% misses | 99% misses | 99.9% misses |
|-|-|-|-|-|
| 60 and 40 | 100 | 13.1% | 5.8% | 3.2% |
| 53 and 47 | 1,000 | 11.8% | 6.8% | 0.0% |
| 51 and 49 | 10,000 | 12.0% | 7.1% | 2.8% |

With bells of standard deviation 30 minutes in place of the first row's peaks, it missed in 13.2% and 5.7%
of 20,000 draws.

### More gaps, for the owner to decide
README.md or NOTES.md names the first three. All are on a cycle of 24 unless stated.
1. **A rare tail defeats the spread's interval.** On a cycle of 1,440, take 49% at 0, 49% at 1 and 2% at
   480, whose standard deviation is 56. The 95% interval misses 57 times in 100 on thirty values, and 18 on
   a hundred. A sample of 50 at 0 and 50 at 1 gets 0.495 to 0.510.
2. **A group that missed its second peak is certain to differ.** On a cycle of 1,440, nine tenths at 0 and
   a tenth at 480 have a mean of 23. Ten values from that are all 0 in 35 draws in 100, and
   `compare_means` then gives p = 7e-14 against 50 at 22 and 50 at 24.
3. **A peak's interval is narrow even when the rates aren't a wave.** With even exposure, 600 at hours 7
   and 17 and 100 at each other hour get 10.7 to 13.3, where the rate is at its lowest. With even exposure
   at hours 9 to 12 only, counts of 100, 90, 95 and 150 get 21.1 to 22.3.
4. **`v_test_against` can find a peak where the wave is low.** README.md words it as "Does it peak at this
   direction?" With even exposure at hours 6 to 10 only, and counts of 100, 200, 300, 380 and 430, the wave
   peaks at 11.5. Toward 19, where that wave is below zero, p is 3e-34.
5. **One tiny group weakens a comparison of large ones.** Counts of 250, 500 and 250 at hours 0 to 2,
   against 400, 200 and 400, get p = 8e-38 from `compare_spreads`. A third group of just the values 1 and 2
   makes that 0.005.

### What else I tried, and found nothing wrong with
- A search for the worst case by exact chances, where the first review sampled. It covered the three
  comparisons and the margin on 34,000 populations at two positions, including nearly opposite ones, and
  the three tests against a baseline and the peak's interval on 110,000 setups of three to five positions.
  All kept their bounds. The nearest was 7.3% at 5%, for `v_test_against` on three observations.
- Groups of two to five, up to 300 of them, from five populations. Bell-shaped groups of very different
  spreads. Up to 32 peaks that take turns, in groups of equal and very unequal sizes.
- The mean's interval for two to nine flat values on a cycle of 360. It and the spread's for a hundred
  values with one faint peak, and for a thousand that nearly all agree.
- The median's interval on 1,500 populations of three to eight nearly equal peaks, with 60 values or more.
- Nine calls on a million positions with a pattern: multiples of 2^40, a prime cycle, cycles with many
  factors, polygons that cancel, and a speck of a year in nanoseconds. None panicked. The slowest took 14
  seconds, to compare the spreads of two groups of polygons.
