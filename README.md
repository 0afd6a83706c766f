# circular
This Stet package summarizes and compares angles, times of day and other values that wrap around. The
ordinary average of 23:00 and 01:00 is noon. Here it's midnight.

Its medians, its shortest arcs and some other rules are [proved](#whats-proved). The values of its means,
intervals and p-values are [only tested](#whats-only-tested).

Add it to your program with `stet add PATH/TO/THIS/FOLDER stats/circular`. Then put this in src/main.stet
and run it with `stet run`. demo/main.stet is a longer program to start from.

```stet
import stats/circular { Cycle, Sample, Share }

fn main() {
  day = Cycle(24)
  bedtimes = Sample(day, [23, 1, 22, 2])
  match bedtimes.mean() {
    some(hour) => Console.print("{hour}")  // 0
    none => Console.print("the times cancel out")
  }

  Console.print("{bedtimes.medians()}")                         // 23 to 1
  Console.print("{bedtimes.shortest_arcs(Share.percent(75))}")  // [22 to 1, 23 to 2]

  // These are (position, weight) pairs. A weight says how often its position was seen.
  alarms = Sample.weighted(day, [(6, 4), (7, 12), (8, 4)])
  Console.print("{alarms.rayleigh_test().p_value < 0.05}")                     // true
  Console.print(circular.mean_difference(bedtimes, alarms).shift.to_fixed(1))  // 7.0

  // A road that runs at 30° also runs at 210°.
  roads = Sample(Cycle(360, opposites: :same), [20, 210, 40])
  if roads.mean() is some(bearing) { Console.print("{bearing}") }  // 30
}
```

A cycle's length is any positive Int, and a position is any Int. For finer positions, use a longer
cycle, such as 3600 for tenths of a degree. Bad input fails with a `Problem` that says what's wrong.

A weight is a count, so tests and intervals take a weight of 50 as 50 independent observations. If yours
are something else, such as wind speeds, use only the means, spreads, medians and arcs.

On a million distinct positions, a call takes about a second. It can take several if a mean very nearly
cancels or a wave is very nearly flat, or to compare 100,000 groups.

## The bounds
A test gives a `statistic` and a `p_value`. An interval is at 95% unless you pass a confidence, as in
`mean_interval(0.99)`. Both are approximations, and are rough below about ten observations a group. A
p-value far below 0.001 is strong evidence, but don't rely on its digits.

The sections below say when each call keeps these bounds. A draw that's refused, or that gets no interval,
is neither a false alarm nor a miss.

| What goes wrong | At most |
|-|-|
| With nothing to find, p is below 0.05, or a 95% interval or margin misses | 8 draws in 100 |
| With nothing to find, p is below 0.01, or a 99% interval or margin misses | 25 in 1,000 |
| With nothing to find, p is below 0.001 | 5 in 1,000 |

## One sample
| Call | What you get |
|-|-|
| `mean()`, `rounded_mean()` | The mean direction, or none if the directions cancel out |
| `spread()` | The resultant length, circular variance and standard deviation |
| `medians()` | Every tied median, as `:arcs(…)` or `:everywhere` |
| `shortest_arcs(share)` | Every shortest arc that holds `Share(2, 3)` or `Share.percent(90)` |
| `mean_interval()` | A confidence interval, or none if there's no clear mean |
| `spread_interval()` | A confidence interval for the spread |
| `median_interval()` | One for the median, with an arc for each place that could hold it |
| `rayleigh_test()` | Is there one preferred direction? |
| `v_test(toward)` | Is this direction, chosen beforehand, preferred? |
| `watson_test()` | Is there clustering of any shape, such as two rush hours? |

An arc has `start`, `end`, `length()` and `contains(position)`. The three tests keep the bounds on random
data. `rounded_mean()` may be off by up to a billionth of the cycle, which on a very long one can be many
positions.

### `mean_interval` and `spread_interval`
These keep the bounds on a hundred or more values from up to four peaks, sharp or bell-shaped, that each
hold at least a fifth of the population, apart from the next two limits.

A sample can't show a tail that it missed, so both are too narrow if it's small and the data is lopsided
or has a second peak. On ten values from nine tenths at hour 0 and a tenth at hour 8, the mean's 95%
interval misses about 35 times in 100. On thirty exponential late arrivals, the spread's misses about 12
times. A longer tail lasts into larger samples: on a hundred lognormal values, it misses about 18 times.

The mean's interval is for the whole positions that you pass. If values lie within about one position, it
can miss the mean that they had before rounding nearly every time, so use a longer cycle.

It's also centered on the mean, with the margin of its less sure side. So two peaks that nearly face each
other can make it very wide.

Ten or more values get an interval for their mean only if the p-value of `rayleigh_test()` is below one
minus the confidence, even if they all agree. Flat data gets one no more often than the bounds allow a miss.
Peaks that cancel out can get one more often, since a small sample may land mostly in one. From two equal
and opposite peaks, two values get a 95% interval half the time, seven about 12 times in 100, and thirteen
about 9 times.

Getting an interval doesn't show that your data has a mean. Diffuse data seldom gets one, but the draws that
do are those that happened to bunch up. For ten von Mises values of concentration 0.5, about one in seven of
the intervals that are given misses.

### `median_interval`
This keeps the bounds for any one true median, whatever the population and however small the sample. So it
may have an arc where you saw nothing. With two peaks that nearly face each other, a few values that the
sample missed could put the median on either side. Six values at hours 1 to 6 get "1 to 6, 14 to 17", since
so few could all have missed a peak across from them.

## Several groups
| Call | What you get |
|-|-|
| `mean_difference(from, to)` | How far one mean is ahead of another, with a margin |
| `compare_means(groups)` | Do their mean directions differ? |
| `compare_spreads(groups)` | Are some more spread out? |
| `compare_distributions(groups)` | Do they lie differently round the cycle? This needs no means |

The three comparisons keep the bounds when groups of ten or more come from one distribution. That includes
short cycles, ties, stray values, late tails, second peaks, unequal sizes and many groups.

They err toward finding nothing, and small groups pay for that. Ten values that are half as spread out as a
hundred others are found to be so about one time in four. The mean of a small tight group, next to a large
wide one, is taken to be about as uncertain as if it were wide too.

A tiny group weakens a whole comparison of spreads or of means, and can hide a difference between large
groups. Counts of 250, 500 and 250 at hours 0 to 2, against 400, 200 and 400, differ in spread with
p = 8e-38. A third group of just the values 1 and 2 makes that 0.005. So leave out groups of only a few
values, or merge them where that makes sense, and compare the large ones by themselves. Choose by the
groups' sizes, before you see any p-value.

### `compare_means` and `mean_difference`
The margin keeps the bounds when two groups of ten or more have one shape, shifted or not. `compare_means`
also keeps them for bell-shaped groups that share a mean but differ in spread.

The bounds don't cover groups of different shapes, unless all are bell-shaped. If a small group misses a tail
that the others don't have, nothing can show that its mean is off, and it's still compared. A group of ten,
from a population with a second peak that the other's lacks, can seem to differ about a third of the time.

The margin is for the shift between the whole positions that you pass. If values lie within about one
position, it can miss a shift of part of a position nearly every time, so use a longer cycle.

A group whose mean has no interval is refused as `:no_clear_mean`, by `compare_means` at 95% and by
`mean_difference` at the confidence that you ask for. Diffuse groups are usually refused, and those that get
through mislead far more often than the bounds suggest.
- Two groups of ten von Mises values of concentration 0.5 are compared in about 2 draws in 100. About a
  quarter of those get p below 0.05, and about one in seven gets a 95% margin that misses.
- Two groups with no preferred direction are compared in about 1 draw in 400, and about two thirds of those
  get p below 0.05, even with a hundred values each.

So if groups like yours are often refused, don't trust the ones that aren't, and use `compare_distributions`.

### `compare_distributions`
This finds groups whose peaks take turns, such as rush hours at 7 and 19 against 1 and 13, given about 20
values in each peak. On more than 65 distinct positions, it can miss a pattern that comes round more than 32
times, however much data there is.

## When exposure is uneven
Months differ in length, and roads are busier by day. A `Baseline` gives each position a whole-number
exposure, such as days, vehicles or hours watched. You can then ask about a position's rate, which is its
count over its exposure.

```stet
import stats/circular { Baseline, Cycle, Sample }

fn main() {
  day = Cycle(24)
  crashes = Sample.weighted(day, [(0, 80), (4, 50), (8, 240), (12, 200), (16, 120), (20, 100)])
  if crashes.mean() is some(hour) { Console.print(hour.to_fixed(1)) }  // 11.0

  // These are (position, exposure) pairs. Crashes are common by day because vehicles are.
  traffic = Baseline(day, [(0, 2), (4, 1), (8, 6), (12, 10), (16, 12), (20, 5)])
  Console.print("{crashes.rayleigh_test_against(traffic).p_value < 0.001}")  // true

  // The risk for each vehicle is highest at 04:00.
  risk = crashes.wave(traffic)
  Console.print("{risk.level.to_fixed(1)} ± {risk.amplitude.to_fixed(1)}")  // 30.0 ± 20.0
  if risk.peak is some(hour) { Console.print("{hour}") }  // 4
  if crashes.peak_interval(traffic) is some(hours) {
    Console.print("{hours.start.to_fixed(1)} to {hours.end.to_fixed(1)}")  // 3.5 to 4.5
  }
}
```

| Call | What you get |
|-|-|
| `rayleigh_test_against(baseline)` | Does the rate have one peak, anywhere? |
| `v_test_against(baseline, toward)` | Does it lean toward this direction, chosen beforehand? |
| `watson_test_against(baseline)` | Does it have a pattern of any shape? |
| `wave(baseline)` | The `level`, `amplitude` and `peak` of the cosine wave that best fits the rates |
| `peak_interval(baseline)` | A confidence interval for that peak, or none if there's no clear peak |

Exposures are taken to be exact. Repeated positions add up, an unlisted one has none, and at least three
directions must have some. Each call refuses a sample that's on another cycle, or that has an observation
where there's no exposure.

### The three tests
They keep the bounds when observations fall in proportion to exposure, however uneven the baseline or small
the sample. Small samples pay for that: ten observations against the months get p below 0.05 only 2 to 4
times in 100. If every direction has the same exposure, these are the plain tests, so a baseline that's
nearly even gives a small sample larger p-values than one that's exactly even.

`watson_test_against` counts each position by its exposure, so it's slow to see an excess where there's very
little. The other two are quick to.

A small p-value from `v_test_against` doesn't place a peak. It shows only that, where there's exposure, the
rate tends to be higher nearer to that direction. With even exposure at hours 6 to 10 only, counts of 100,
200, 300, 380 and 430 peak at 11.5. The test toward hour 19 still gives p = 3e-34, though the wave is below
zero there. To place a peak, use `peak_interval`, which here gives 10.1 to 14.1.

### `wave` and `peak_interval`
The wave is fitted to the rates by least squares, each weighted by its exposure, and goes round twice if
opposites are the same. Its level and amplitude are in observations per unit of exposure. A flat wave has an
amplitude of 0 and no peak.

The peak may lie where there's no exposure. Counts that fall steadily from 06:00 to 18:00 can put it at
04:30, which is where the wave would be highest, and not something you saw. The wave dips below zero, though
no rate can, whenever its amplitude is more than its level, as with one sharp peak. The level can be negative
too, if exposure covers only part of the cycle.

The peak's interval assumes that the true rate is such a wave, and then keeps the bounds. It runs forward from
`start` to `end`, holds the peak, and needn't be centered on it. There's none with fewer than ten
observations, or unless the p-value for one peak is below one minus the confidence. As with a mean, the
intervals that a faint wave does get miss more often than the bounds suggest.

## The worst hour
A wave smooths a single spike away. `highest_rate_against(baseline)` finds the position where the rate is
highest, and `highest_rate()` finds the busiest.

```stet
import stats/circular { Baseline, Cycle, Sample }

fn main() {
  day = Cycle(24)
  crashes = Sample.weighted(day, [(0, 80), (4, 50), (8, 240), (12, 200), (16, 120), (20, 100)])
  traffic = Baseline(day, [(0, 2), (4, 1), (8, 6), (12, 10), (16, 12), (20, 5)])

  // For each vehicle, 04:00 has over twice as many crashes as the day as a whole.
  worst = crashes.highest_rate_against(traffic)
  Console.print("{worst.positions}")         // [4]
  Console.print(worst.ratio.to_fixed(2))     // 2.28
  Console.print("{worst.p_value < 0.0001}")  // true

  // With no baseline, all 24 hours have the same exposure, so this is the busiest.
  busiest = crashes.highest_rate()
  Console.print("{busiest.positions}")      // [8]
  Console.print(busiest.ratio.to_fixed(2))  // 7.29
}
```

`positions` has every position that ties. `ratio` is their rate over the overall rate, which is all the
observations over all the exposure, so it's 1 if every rate is the same.

The p-value already allows for picking the worst, so quote it as it is. It's the chance of so high a count at
that position, times the number of directions that have exposure, and at most 1. It keeps the bounds as the
other tests do, and errs toward finding nothing in small samples.

One observation where there's very little exposure can have the highest rate. With exposures of 1,000, 1,000
and 1, counts of 50, 49 and 1 name the third position, at 20 times the overall rate. Its p-value is 0.15, so
look at that before you quote the ratio. The p-value is only about the positions that are named, and a large
one doesn't rule out a real excess somewhere else.

## What's proved
These hold for every cycle, position and weight.

Making a sample or a baseline, `shortest_arcs`, `medians`, `contains`, `length()`, `highest_rate` and
`highest_rate_against` never overflow, use a bad index or loop forever. Running out of memory isn't covered.
That the other calls come back is only tested, so their rules below are proved for any call that does.

### Input
- Adding whole cycles to any positions gives the very same sample or baseline, and so the same answers.
  So does adding half cycles when opposites are the same.
- A cycle or a share is accepted exactly when it's in range, and is the one that you asked for.
- A sample is accepted exactly when no weight is negative, and the total is positive and fits an Int.
- A baseline is accepted exactly when no exposure is negative, the total fits an Int, and at least three
  directions have some.
- A call against a baseline is refused exactly when the cycles differ, something was observed where
  there's no exposure, or the confidence is out of range. If the refusal names a position, it's the
  first one that was observed without exposure, going round from 0.
- Which `Problem` a refusal gives is only tested.

### Arcs, medians and the highest rate
- Each shortest arc holds its share, no shorter arc does, and every arc that ties is returned.
- Rotating all the values rotates the set of shortest arcs exactly.
- `medians` gives exactly the positions whose total distance to the values is least. Its arcs neither
  overlap nor touch, and you get `:everywhere` exactly when every position ties. Nothing is proved about
  `median_interval`.
- `highest_rate` and `highest_rate_against` name every position that ties for the highest rate and no
  other, and never one with no exposure. The ratio and the p-value are only tested.
- These arcs and positions come once each, in order going round from 0. A direction is always named by
  its lowest position from 0 up, here and in a refusal.

### Means and peaks
- `mean()` and `rounded_mean()` are none exactly when the directions cancel.
- A wave has no peak exactly when its leftover counts cancel. A position's leftover is its count, less
  the count that its share of the exposure would give it. That the best wave is flat just then is only
  tested.
- A sample of ten or more gets no answer from `mean_interval`, `mean_difference` or `compare_means`
  unless its p-value from `rayleigh_test()` is below one minus the confidence (0.05 for `compare_means`).
- `peak_interval` gives no interval unless the wave has a peak, there are ten or more observations, and
  the p-value from `rayleigh_test_against` is below one minus the confidence.

Those four rules say only when you get no answer. It's only tested that the means, peaks, p-values and
intervals are right, and that a clear mean or peak does get an interval.

In the proofs, directions "cancel" if their weights can be made by adding and subtracting regular polygons
with a prime number of corners. A classical theorem says that this is the same as their unit vectors
adding up to 0 (see exact/polygons.stet). The theorem isn't proved here.

Deciding whether directions cancel is proved to end, with no overflow. If they very nearly do, the mean
or the peak is found by a search that uses more and more digits. That search is proved never to start
on directions that cancel, but only tested to end.

## What's only tested
- The values of means, spreads, `length()`, intervals, tests, comparisons, waves and the highest rate's ratio
  and p-value are checked against reference values and plain models.
- Whether directions cancel is also checked without the theorem above: against trigonometry on every subset
  of cycles up to 15, and against polynomial division on some cycles up to 1,440.
- The bounds are checked by exact chances where every sample can be listed, and otherwise by seeded draws.
  So are the figures above for a faint mean, a missed tail and a group of ten with a second peak.
  - One sample's intervals are tried on bells, on 100 to 6,000 values from up to four peaks, and on up to
    1,000 flat values. The median's is also tried on up to 24 peaks that nearly tie, and on medians that are
    as rare as they can be.
  - The tests for clustering are tried on cycles up to the largest.
  - The comparisons are tried on eleven populations (sixteen for means and margins), on a few values from a
    huge group, and on thousands of groups. Real shifts, wider spreads and peaks that take turns are found.
  - The calls against a baseline are tried on up to 100,000 observations at up to 72 positions.
- The order of groups, rotation and the unit of exposure change only what they should.
- Every call comes back without overflow on the largest cycles, weights and exposures. Its arithmetic is also
  checked at run time, where it isn't proved.
- The examples above run in a new program, and print what their comments say.

## Where things are
circular.stet and api/ are what you call. exact/ has the whole-number algorithms, and numeric/ the
floating-point ones. laws.stet states the rules about two samples. The lemmas/ folders hold proofs, as do
exact/polygons.stet and exact/primes.stet.

tests/ has a file for each kind of answer. How often the intervals and the comparisons err is counted in
interval_chances.tests and comparison_chances.tests, and the bounds are in chances.tests. The scripts in
test/ time a million values and run this file's examples. Check a change with `stet prove --thorough` and
then `stet test --thorough --scripts`.
