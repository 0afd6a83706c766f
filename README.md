# circular
A Stet package for summarizing and comparing angles, times of day and other values that wrap around.
The ordinary average of 23:00 and 01:00 is noon. Here it's midnight.

Add it to your program with `stet add PATH/TO/THIS/FOLDER stats/circular`, and then:

```stet
import stats/circular { Cycle, Sample, Share }

fn main() {
  day = Cycle(24)
  bedtimes = Sample(day, [23, 1, 22, 2])
  match bedtimes.mean() {
    some(hour) => Console.print("{hour}")  // 0
    none => Console.print("the times cancel out")
  }

  Console.print("{bedtimes.medians()}")                         // 23 to 1
  Console.print("{bedtimes.shortest_arcs(Share.percent(75))}")  // [22 to 1, 23 to 2]

  // These are (position, weight) pairs. A weight says how often its position was seen.
  alarms = Sample.weighted(day, [(6, 4), (7, 12), (8, 4)])
  Console.print("{alarms.rayleigh_test().p_value < 0.05}")                     // true
  Console.print(circular.mean_difference(bedtimes, alarms).shift.to_fixed(1))  // 7.0

  // A road that runs at 30° also runs at 210°.
  roads = Sample(Cycle(360, opposites: :same), [20, 210, 40])
  if roads.mean() is some(bearing) { Console.print("{bearing}") }  // 30
}
```

demo/main.stet is a longer program to start from.

## What you can ask
A cycle's length is any positive Int, and a position is any Int. For finer positions, use a longer
cycle, such as 3600 for tenths of a degree. Bad input fails with a `Problem` that says what's wrong.

| Of a sample | What you get |
|-|-|
| `mean()`, `rounded_mean()` | The mean direction, or none if the directions cancel out |
| `spread()` | The resultant length, circular variance and standard deviation |
| `medians()` | Every tied median, as `:arcs(…)` or `:everywhere` |
| `shortest_arcs(share)` | Every shortest arc that holds `Share(2, 3)` or `Share.percent(90)` |
| `mean_interval()` | A confidence interval, or none if no direction can be ruled out |
| `spread_interval()`, `median_interval()` | Confidence intervals for those |
| `rayleigh_test()` | Is there one preferred direction? |
| `v_test(toward)` | Is this direction, chosen beforehand, preferred? |
| `watson_test()` | Is there clustering of any shape, such as two rush hours? |

| Of groups | What you get |
|-|-|
| `mean_difference(from, to)` | How far one mean is ahead of another, with a margin |
| `compare_means(groups)` | Do their mean directions differ? |
| `compare_spreads(groups)` | Are some more spread out? |
| `compare_distributions(groups)` | Do they lie differently round the cycle? This needs no means |

An arc has `start`, `end`, `length()` and `contains(position)`. A test gives a `statistic` and a
`p_value`. Intervals are at 95% unless you pass a confidence, as in `mean_interval(0.99)`.

**Weights are counts.** Tests and intervals take a weight of 50 as 50 independent observations. If
yours are something else, such as wind speeds, use only the means, spreads, medians and arcs.

**P-values and intervals are approximations,** and are rough below about ten observations a group.

**Spreads and distributions err toward finding nothing.** When groups of ten or more come from one
distribution, `compare_spreads` and `compare_distributions` give p below 0.05 in at most 8 draws in
100, below 0.01 in at most 25 in 1,000, and below 0.001 in at most 5 in 1,000. That includes short
cycles, ties, stray values, unequal sizes and many groups. A p-value far below 0.001 is strong
evidence, but don't rely on its digits. The price is that small groups' spreads have to differ a lot:
ten values that are half as spread out as a hundred others are found about one time in four.

**`compare_means` keeps those bounds only for a few groups that are roughly bell-shaped.** It finds
false differences if a small group is set against a large one and the data is lopsided or has a
second peak, and also among dozens of small groups. Ten values at hour 0, against 900 at hour 0 and
100 at hour 8, get p = 0.003, though a third of all such tens look like that. `mean_difference` is
too sure in the same way. On such data, believe them only if `compare_distributions` agrees.

On a million distinct values, a call takes about a second or less. A mean that very nearly cancels
needs long arithmetic, and can take several seconds.

## What's proved
These hold for every cycle, position and weight, in any call that returns.
- Adding whole cycles to any values gives the very same sample, and so the same answers. So does
  adding half cycles when opposites are the same.
- A sample is accepted exactly when no weight is negative, and the total is positive and fits an Int.
- Each shortest arc holds its share, no shorter arc does, and every arc that ties is returned.
- Rotating all the values rotates the set of shortest arcs exactly.
- The medians are exactly the positions whose total distance to the values is least.

## What's only tested
- The mean is undefined exactly when the directions cancel. That's decided in whole numbers, and
  checked on every subset of cycles up to 15, and on near misses in huge ones.
- Means, spreads, `length()`, intervals, tests and comparisons are checked against reference values
  and plain models. Seeded simulations count false alarms at the 5% level and misses of 95%
  intervals, and allow at most 8 in 100.
- The three bounds for spreads and distributions are checked on seeded draws from eleven populations,
  in up to seven groups, and by exact chances for a small group drawn from a huge one at up to three
  positions. So is that real differences are found, and that order and rotation change no p-value.
- Nothing overflows on the largest cycles and weights. Arithmetic is also checked at run time.

## Where things are
circular.stet and api/ are what you call. exact/ has the whole-number algorithms, and numeric/ the
floating-point ones. laws.stet states the rules about two samples, and the lemmas/ folders hold proofs.
