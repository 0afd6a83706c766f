# circular
A Stet package for summarizing and comparing angles, times of day and other values that wrap around.
The ordinary average of 23:00 and 01:00 is noon. Here it's midnight.

Add it to your program with `stet add PATH/TO/THIS/FOLDER stats/circular`, and then:

```stet
import stats/circular { Cycle, Sample, Share }

fn main() {
  day = Cycle(24)
  bedtimes = Sample(day, [23, 1, 22, 2])
  match bedtimes.mean() {
    some(hour) => Console.print("{hour}")  // 0
    none => Console.print("the times cancel out")
  }

  Console.print("{bedtimes.medians()}")                         // 23 to 1
  Console.print("{bedtimes.shortest_arcs(Share.percent(75))}")  // [22 to 1, 23 to 2]

  // These are (position, weight) pairs. A weight says how often its position was seen.
  alarms = Sample.weighted(day, [(6, 4), (7, 12), (8, 4)])
  Console.print("{alarms.rayleigh_test().p_value < 0.05}")                     // true
  Console.print(circular.mean_difference(bedtimes, alarms).shift.to_fixed(1))  // 7.0

  // A road that runs at 30° also runs at 210°.
  roads = Sample(Cycle(360, opposites: :same), [20, 210, 40])
  if roads.mean() is some(bearing) { Console.print("{bearing}") }  // 30
}
```

demo/main.stet is a longer program to start from.

## What you can ask
A cycle's length is any positive Int, and a position is any Int. For finer positions, use a longer
cycle, such as 3600 for tenths of a degree. Bad input fails with a `Problem` that says what's wrong.

| Of a sample | What you get |
|-|-|
| `mean()`, `rounded_mean()` | The mean direction, or none if the directions cancel out |
| `spread()` | The resultant length, circular variance and standard deviation |
| `medians()` | Every tied median, as `:arcs(…)` or `:everywhere` |
| `shortest_arcs(share)` | Every shortest arc that holds `Share(2, 3)` or `Share.percent(90)` |
| `mean_interval()` | A confidence interval, or none if there's no clear mean |
| `spread_interval()` | A confidence interval for the spread |
| `median_interval()` | One for the median, with an arc for each place that could hold it |
| `rayleigh_test()` | Is there one preferred direction? |
| `v_test(toward)` | Is this direction, chosen beforehand, preferred? |
| `watson_test()` | Is there clustering of any shape, such as two rush hours? |
| `highest_rate()` | The busiest positions, and whether that's more than chance |

| Of groups | What you get |
|-|-|
| `mean_difference(from, to)` | How far one mean is ahead of another, with a margin |
| `compare_means(groups)` | Do their mean directions differ? |
| `compare_spreads(groups)` | Are some more spread out? |
| `compare_distributions(groups)` | Do they lie differently round the cycle? This needs no means |

An arc has `start`, `end`, `length()` and `contains(position)`. A test gives a `statistic` and a
`p_value`. Intervals are at 95% unless you pass a confidence, as in `mean_interval(0.99)`.

**Weights are counts.** Tests and intervals take a weight of 50 as 50 independent observations. If
yours are something else, such as wind speeds, use only the means, spreads, medians and arcs.

**P-values and intervals are approximations,** and are rough below about ten observations a group.

**A median's interval keeps its bounds on any data.** A 95% interval misses any one true median in at most
8 draws in 100, and a 99% one in at most 25 in 1,000, whatever the population and however small the sample.
So it may have an arc where you saw nothing. With two peaks that nearly face each other, a few values that
the sample missed could put the median on either side. And six values at hours 1 to 6 get "1 to 6, 14 to
17", since so few could all have missed a peak across from them.

**The mean's and the spread's intervals keep those bounds on a hundred or more values from up to four
peaks,** sharp or bell-shaped, that each hold at least a fifth of the population. No interval is no miss.
A mean's interval is centered on the mean, so two peaks that nearly face each other can make it very wide.
The limits on missed tails and on rounding, below, still apply.

**Data with no preferred direction seldom gets an interval for its mean.** Values that are drawn evenly
from the cycle get a 95% interval in at most 8 draws in 100, and a 99% one in at most 25 in 1,000. A
sample of ten or more gets one only if the p-value of `rayleigh_test()` is below one minus the
confidence, even if its values all agree. A group with no interval is refused as `:no_clear_mean`, by
`compare_means` at 95% and by `mean_difference` at the confidence that you ask for.

Those bounds are for flat data. Peaks that cancel out have no mean either, but a small sample can land
mostly in one. From two equal and opposite peaks, two values get a 95% interval half the time, seven
get one about 12 times in 100, and thirteen about 9 times.

**One sample can't show a tail that it missed,** so its intervals for the mean and the spread are too
narrow if it's small and the data is lopsided or has a second peak. On ten values from a population that's
nine tenths at hour 0 and a tenth at hour 8, the mean's 95% interval misses about 35 times in 100. On thirty
late arrivals (exponential, with a mean of an hour), the spread's misses about 12 times in 100. A longer tail
is worse, and lasts into larger samples: on a hundred lognormal values, it misses about 18 times in 100.

**A mean's interval is for the whole positions that you pass.** If values lie within about one
position, it can miss the mean that they had before rounding nearly every time. Use a longer cycle.

**`rounded_mean()` may be off by up to a billionth of the cycle.** On a cycle longer than a billion,
that can be many positions.

**Comparisons err toward finding nothing.** When groups of ten or more come from one distribution,
`compare_means`, `compare_spreads` and `compare_distributions` give p below 0.05 in at most 8 draws
in 100, below 0.01 in at most 25 in 1,000, and below 0.001 in at most 5 in 1,000. That includes short
cycles, ties, stray values, late tails, second peaks, unequal sizes and many groups. Bell-shaped
groups that share a mean keep those bounds in `compare_means` even if their spreads differ. A p-value
far below 0.001 is strong evidence, but don't rely on its digits.

**So does the margin of `mean_difference`.** When two groups of ten or more have one shape, shifted or
not, a 95% margin misses the true shift in at most 8 draws in 100, and a 99% margin in at most 25 in
1,000.

The price is paid by small groups. Ten values that are half as spread out as a hundred others are
found to be so about one time in four. And the mean of a small tight group, next to a large wide one,
is taken to be about as uncertain as if it were wide too.

**A tiny group weakens the whole comparison,** and can hide a difference between large ones. Counts of 250,
500 and 250 at hours 0 to 2, against 400, 200 and 400, differ in spread with p = 8e-38. A third group of just
the values 1 and 2 makes that 0.005. Comparisons of means are weakened in the same way. So leave out groups
of only a few values, or merge them where that makes sense, and compare the large ones by themselves.
Choose by the groups' sizes, before you see any p-value.

`compare_distributions` finds groups whose peaks take turns, such as rush hours at 7 and 19 against 1
and 13, given about 20 values in each peak. On more than 65 distinct positions, it can miss a pattern
that comes round more than 32 times, however much data there is.

The bounds for means have two limits:
- They don't cover groups of different shapes, unless all are bell-shaped. If a small group misses a
  tail that the others don't have, nothing can show that its mean is off. Small groups are still
  compared, so a group of ten, drawn from a population with a second peak that the other group's lacks,
  can seem to differ about a third of the time.
- The margin is for the shift between the whole positions that you pass. If values lie within about
  one position, rounding distorts a shift of part of a position, and the margin can miss it nearly
  every time. Use a longer cycle.

**Beware of answers about a mean that's barely there.** In all of these bounds, a refused draw is
neither an alarm nor a miss. Diffuse data is usually refused, and the draws that get through are those
that happened to bunch up, so they mislead far more often than the bounds suggest.
- Two groups of ten from one diffuse population (von Mises, concentration 0.5) have their means
  compared in about 2 draws in 100. About a quarter of those get p below 0.05, and about one in seven
  gets a 95% margin that misses. So does about one in seven of the intervals for one such group's mean.
- Two groups with no preferred direction at all are compared in about 1 draw in 400, and about two
  thirds of those get p below 0.05, even with a hundred values each.

So getting an answer doesn't show that your data has a mean. If groups like yours are often refused,
don't trust the ones that aren't, and use `compare_distributions`, which needs no means.

On a million distinct values, a call takes about a second or less. A mean that very nearly cancels
needs long arithmetic, and can take several seconds. So can comparing 100,000 groups.

## When exposure is uneven
Positions are seldom equally likely. Months differ in length, and roads are busier by day. A `Baseline`
gives each position a whole-number exposure, such as days, vehicles or hours watched, so that you can
ask about the rate and not the count.

```stet
import stats/circular { Baseline, Cycle, Sample }

fn main() {
  day = Cycle(24)
  crashes = Sample.weighted(day, [(0, 80), (4, 50), (8, 240), (12, 200), (16, 120), (20, 100)])
  if crashes.mean() is some(hour) { Console.print(hour.to_fixed(1)) }  // 11.0

  // These are (position, exposure) pairs. Crashes are common by day because vehicles are.
  traffic = Baseline(day, [(0, 2), (4, 1), (8, 6), (12, 10), (16, 12), (20, 5)])
  Console.print("{crashes.rayleigh_test_against(traffic).p_value < 0.001}")  // true

  // The risk for each vehicle is highest at 04:00.
  risk = crashes.wave(traffic)
  Console.print("{risk.level.to_fixed(1)} ± {risk.amplitude.to_fixed(1)}")  // 30.0 ± 20.0
  if risk.peak is some(hour) { Console.print("{hour}") }  // 4
  if crashes.peak_interval(traffic) is some(hours) {
    Console.print("{hours.start.to_fixed(1)} to {hours.end.to_fixed(1)}")  // 3.5 to 4.5
  }
}
```

| Of a sample | What you get |
|-|-|
| `rayleigh_test_against(baseline)` | Does the rate have one peak, anywhere? |
| `v_test_against(baseline, toward)` | Does it lean toward this direction, chosen beforehand? |
| `watson_test_against(baseline)` | Does it have a pattern of any shape? |
| `wave(baseline)` | The `level`, `amplitude` and `peak` of the cosine wave that best fits the rates |
| `peak_interval(baseline)` | A confidence interval for that peak, or none if there's no clear peak |
| `highest_rate_against(baseline)` | The positions with the highest rate, and whether that's more than chance |

Exposures are taken to be exact. Repeated positions add up, an unlisted one has none, and at least
three directions must have some. Each call refuses a sample that's on another cycle, or that has an
observation where there's no exposure. If every position has the same exposure, the three tests are the
plain ones.

A position's rate is its count over its exposure. The wave is fitted to the rates by least squares, each
weighted by its exposure, and goes round twice if opposites are the same. Its level and amplitude are
in observations per unit of exposure. A flat wave has an amplitude of 0 and no peak.

**The peak may lie where there's no exposure.** Counts that fall steadily from 06:00 to 18:00 can put it
at 04:30, when nobody was watching. That's where the wave would be highest, and not something you saw.

**A small p-value from `v_test_against` doesn't place a peak.** It shows only that the observations lean
further toward that direction than exposure explains: where there's exposure, the rate tends to be higher at
the positions nearer to it. With even exposure at hours 6 to 10 only, counts of 100, 200, 300, 380 and 430
peak at 11.5. The test toward hour 19 still gives p = 3e-34, because the counts rise toward 19, though the
wave is below zero there. To place a peak, use `peak_interval`, which here gives 10.1 to 14.1.

**The wave may dip below zero,** though no rate can. It does whenever the amplitude is more than the
level, as with one sharp peak. The level can be negative too, if exposure covers only part of the cycle.

**The tests err toward finding nothing.** When observations fall in proportion to exposure, each gives p
below 0.05 in at most 8 draws in 100, below 0.01 in at most 25 in 1,000, and below 0.001 in at most 5 in
1,000, however uneven the baseline or small the sample. Small samples pay for that: ten observations
against the months get p below 0.05 only 2 to 4 times in 100. So a baseline that's nearly even gives a
small sample larger p-values than one that's exactly even.

The test for any shape counts each position by its exposure, so it's slow to see an excess where there's
very little. The other two are quick to.

**The peak's interval assumes that the true rate is such a wave.** A 95% interval then misses its peak in
at most 8 draws in 100, and a 99% one in at most 25 in 1,000, where no interval is no miss. It runs
forward from `start` to `end`, holds the peak, and needn't be centered on it. There's none with fewer
than ten observations, or unless the p-value for one peak is below one minus the confidence. As with a
mean, the intervals that a faint wave does get miss more often than those bounds suggest.

On a million distinct positions, a call takes about a second. If the wave is very nearly flat, all but
the test for any shape and the highest rate need long arithmetic, and can take several seconds.

## The worst hour
A wave smooths a single spike away. To find the one position where the rate is highest, ask for it.

```stet
import stats/circular { Baseline, Cycle, Sample }

fn main() {
  day = Cycle(24)
  crashes = Sample.weighted(day, [(0, 80), (4, 50), (8, 240), (12, 200), (16, 120), (20, 100)])
  traffic = Baseline(day, [(0, 2), (4, 1), (8, 6), (12, 10), (16, 12), (20, 5)])

  // For each vehicle, 04:00 has over twice as many crashes as the day as a whole.
  worst = crashes.highest_rate_against(traffic)
  Console.print("{worst.positions}")         // [4]
  Console.print(worst.ratio.to_fixed(2))     // 2.28
  Console.print("{worst.p_value < 0.0001}")  // true

  // With no baseline, all 24 hours have the same exposure, so this is the busiest.
  busiest = crashes.highest_rate()
  Console.print("{busiest.positions}")      // [8]
  Console.print(busiest.ratio.to_fixed(2))  // 7.29
}
```

`positions` has every position that ties, once each, in order going round from 0. Each is named as an
arc's end would be, and one with no exposure is never named. `ratio` is their rate over the overall
rate, which is all the observations over all the exposure, so it's 1 if every rate is the same.

**The p-value already allows for picking the worst.** It's the chance of so high a count at that position,
times the number of directions that have exposure, and at most 1. So quote it as it is. It keeps the same
bounds on false alarms as the other tests, and errs toward finding nothing in small samples.

**One observation where there's very little exposure can have the highest rate.** With exposures of 1,000,
1,000 and 1, counts of 50, 49 and 1 name the third position, at 20 times the overall rate. Its p-value is
0.15, so look at that before you quote the ratio. The p-value is only about the positions that are named,
and a large one doesn't rule out a real excess somewhere else.

## What's proved
These hold for every cycle, position and weight.

**Calls come back.** Making a sample or a baseline, `shortest_arcs`, `medians`, `contains`, `length()`,
`highest_rate` and `highest_rate_against` never overflow, use a bad index or loop forever. Running out
of memory isn't covered. That the other statistics come back is only tested, so their rules below are
proved for any call that does.

**Input**
- Adding whole cycles to any positions gives the very same sample or baseline, and so the same answers.
  So does adding half cycles when opposites are the same.
- A cycle or a share is accepted exactly when it's in range, and is the one that you asked for.
- A sample is accepted exactly when no weight is negative, and the total is positive and fits an Int.
- A baseline is accepted exactly when no exposure is negative, the total fits an Int, and at least three
  directions have some.
- A call against a baseline is refused exactly when the cycles differ, something was observed where
  there's no exposure, or the confidence is out of range. If the refusal names a position, it's the
  first one that was observed without exposure, going round from 0.
- Which `Problem` a refusal gives is only tested.

**Arcs, medians and the highest rate**
- Each shortest arc holds its share, no shorter arc does, and every arc that ties is returned.
- Rotating all the values rotates the set of shortest arcs exactly.
- `medians` gives exactly the positions whose total distance to the values is least. Its arcs neither
  overlap nor touch, and you get `:everywhere` exactly when every position ties. Nothing is proved about
  `median_interval`.
- `highest_rate` and `highest_rate_against` name every position that ties for the highest rate and no
  other, and never one with no exposure. The ratio and the p-value are only tested.
- These arcs and positions come once each, in order going round from 0. A direction is always named by
  its lowest position from 0 up, here and in a refusal.

**Means and peaks**
- `mean()` and `rounded_mean()` are none exactly when the directions cancel.
- A wave has no peak exactly when its leftover counts cancel. A position's leftover is its count, less
  the count that its share of the exposure would give it. That the best wave is flat just then is only
  tested.
- A sample of ten or more gets no answer from `mean_interval`, `mean_difference` or `compare_means`
  unless its p-value from `rayleigh_test()` is below one minus the confidence (0.05 for `compare_means`).
- `peak_interval` gives no interval unless the wave has a peak, there are ten or more observations, and
  the p-value from `rayleigh_test_against` is below one minus the confidence.

Those four rules say only when you get no answer. It's only tested that the means, peaks, p-values and
intervals are right, and that a clear mean or peak does get an interval.

In the proofs, directions "cancel" if their weights can be made by adding and subtracting regular polygons
with a prime number of corners. A classical theorem says that this is the same as their unit vectors
adding up to 0 (see exact/polygons.stet). The theorem isn't proved here.

Deciding whether directions cancel is proved to end, with no overflow. If they very nearly do, the mean
or the peak is found by a search that uses more and more digits. That search is proved never to start
on directions that cancel, but only tested to end.

## What's only tested
- The answer to whether directions cancel is checked without that theorem: against trigonometry on
  every subset of cycles up to 15, and against polynomial division on some cycles up to 1,440.
- The values of means, spreads, `length()`, intervals, tests and comparisons are checked against
  reference values and plain models. Seeded simulations on bell-shaped data count the misses of 95%
  intervals, and allow at most 8 in 100. The median's are also counted on data with up to 24 peaks
  that are tied or nearly so, and at 95% and 99% on generated populations whose median is as rare as it
  can be, by exact chances for small samples.
- The mean's and the spread's bounds for several peaks are checked at 95% and 99%, by exact chances for two
  sharp peaks at any two hours, and by seeded draws of 100 to 6,000 values from up to four peaks.
- On random data, the three tests for clustering keep the same bounds on false alarms as the
  comparisons, at 5%, 1% and 0.1%. That's checked by exact chances for small samples on short cycles,
  and by seeded draws of up to 50 values on cycles from 7 to the largest.
- How often evenly drawn values get an interval for their mean is checked by exact chances for small
  samples on short cycles, and by seeded draws of 5 to 1,000 values on cycles from 8 to the largest.
- The bounds on false alarms and on a margin's misses are checked on seeded draws, and by exact chances
  for a small group drawn from a huge one at up to three positions. Spreads and distributions are
  drawn from eleven populations, in up to seven groups. Means are drawn from sixteen, and from some
  of those in 52 groups or more. All three are also checked on 3,000 groups that are typical of a
  crowd at up to three positions.
- Real differences are found: shifts, wider spreads, peaks that take turns, and generated differences
  between the distributions of huge groups on up to 64 positions.
- Order and rotation change no p-value and no margin.
- The figures for a mean that's barely there, for a missed tail, and for a group of ten with a second
  peak, are checked on seeded draws or by exact chances.
- Means, spreads, intervals (including the median's), tests and comparisons come back without
  overflow on the largest cycles and weights. Their arithmetic is also checked at run time.
- Against a baseline, the wave and the three statistics are checked against plain models, and floats
  against long arithmetic. Rotation and the unit of exposure change only what they should, and the
  largest cycles, counts and exposures cause no overflow.
- The bounds on false alarms against a baseline, and on misses of a peak, are checked by exact chances
  on three to five uneven positions, and by seeded draws of up to 100,000 observations on up to 72.
- The highest rate's ratio is checked against a plain model, and the chances behind its p-value against
  reference values up to the largest counts. Its false alarms are checked by exact chances on up to 12
  even positions or five uneven ones, and by seeded draws of up to 100,000 observations on up to 72.
- test/readme.sh adds the package to a new program, and runs the examples above.

## Where things are
circular.stet and api/ are what you call. exact/ has the whole-number algorithms, and numeric/ the
floating-point ones. laws.stet states the rules about two samples. The lemmas/ folders hold proofs, as
do exact/polygons.stet, exact/primes.stet and the end of exact/rates.stet.
