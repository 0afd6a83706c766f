// How often one sample's intervals miss, how often noise gets one, and how wide they are on
// average. The intervals of particular samples are in intervals.tests.
import circular { Cycle, Sample }
import random { Rng }
import ./chances { chance_that, expect_few_misses, most_misses_at_95_percent, seeded }
import ./helpers { Small, holds_length, holds_mean, rounds_to }
import ./populations {
  Peak, Population, diffuse, draw_population, even, flat, long_tail, lopsided_hours, one_peak,
  several_peaks, sharp, times_of_day, two_rush_hours, with_weights,
}

// The mean and the spread

test "about 95 in 100 intervals hold the true mean and spread" {
  count = each(5, 20, 100)
  deviation = each(0.5, 3.0, 6.0)
  samples = times_of_day(0.0, deviation).drawn(count, seed: 2, draws: 1000)

  mean_misses = chance_that(samples, sample => not holds_mean(sample, 0.95, 0.0))
  spread_misses = chance_that(samples, sample => {
    spread = sample.spread_interval()
    (low, high) = (spread.tightest.standard_deviation, spread.widest.standard_deviation)
    not (low <= 3600.0 * deviation <= high)
  })

  expect mean_misses <= most_misses_at_95_percent and spread_misses <= most_misses_at_95_percent

  // A very wide bell's spread pays the most for the chance that there are two peaks.
  fewest_spread_misses = if deviation == 6.0 { 0.005 } else { 0.025 }
  if count == 100 {
    expect mean_misses >= 0.025 and spread_misses >= fewest_spread_misses
  }
}

fn expect_mean_and_spread_are_held(population: Population, count: Size) {
  samples = population.samples(count)
  (mean, length) = (population.mean(), population.resultant_length())
  expect_few_misses(samples, (sample, confidence) => holds_mean(sample, confidence, mean))
  expect_few_misses(samples, (sample, confidence) => holds_length(sample, confidence, length))
}

test "the mean and the spread of two or three sharp peaks are seldom missed" {
  set_time_limit(120s)
  expect_mean_and_spread_are_held(each(several_peaks), each(100, 200, 400, 6000))
}

test "the mean and the spread of two bell-shaped rush hours are seldom missed" {
  expect_mean_and_spread_are_held(two_rush_hours, 100)
}

test "the mean and the spread of any few peaks are seldom missed" (seed: Int) {
  set_time_limit(120s)
  var rng = random.new(seed)
  expect_mean_and_spread_are_held(draw_population(edit rng), 100 + (rng.below(200) >> rng.below(6)))
}

test "the mean and the spread of two sharp peaks are seldom missed, at any two hours" {
  set_time_limit(120s)
  (hour, percent) = (each(1..=12), each(20, 30, 40, 45, 49, 50))
  population = sharp(24, [(0, 100 - percent), (hour, percent)])
  expect_mean_and_spread_are_held(population, each(100, 104, 111))
}

// This is about as lopsided as such peaks can be.
test "the mean is seldom missed if a fifth of the values trail off to one side of a sharp peak" {
  peaks = [Peak { at: 0.0, weight: 80 }, Peak { at: 30.0, weight: 20, shape: :bell(30.0) }]
  expect_mean_and_spread_are_held(Population { length: 1440, peaks }, 100)
}

// The spread then depends on the bell's few far values. A search for the worst populations found
// these.
test "the spread is seldom missed if a fifth of the values are a wide bell behind the other peaks" {
  set_time_limit(120s)
  others: List<Peak> = each(
    [Peak { at: 0.0, weight: 80, shape: :bell(10.0) }],
    [Peak { at: -22.0, weight: 40 }, Peak { at: 22.0, weight: 40 }],
    [Peak { at: -16.0, weight: 26 }, Peak { at: 3.0, weight: 31 }, Peak { at: 25.0, weight: 23 }],
  )

  peaks = others + [Peak { at: 0.0, weight: 20, shape: :bell(30.0) }]
  expect_mean_and_spread_are_held(Population { length: 1440, peaks }, each(100, 200))
}

// A bell that's much narrower than a position puts only a stray value or two beside its peak.
test "a stray value doesn't rule out that strays are rare" {
  strays = each(1, 3, 6, 13, 25, 50, 100, 250, 500)
  expect_mean_and_spread_are_held(sharp(24, [(0, 10_000 - strays), (1, strays)]), 100)
}

// The bounds don't cover a small sample that missed a tail. README.md warns of it with this figure.
test "ten values with a rare second peak miss their mean 35 times in 100" {
  mean = lopsided_hours.mean()
  missed = chance_that(lopsided_hours.samples(10), sample => not holds_mean(sample, 0.95, mean))
  expect missed.is_near(0.35, 0.005)
}

// The bounds don't cover a long tail. README.md warns of it with these figures.
test "a long tail's spread is missed more often" {
  set_time_limit(120s)
  late_arrivals = one_peak(86_400, :exponential(3600.0))
  (population, count, expected): (Population, Size, F64) =
    each((late_arrivals, 30, 0.12), (long_tail, 100, 0.18))
  var rng = random.new(25)
  length = population.draw(edit rng, 1_000_000).spread().resultant_length
  samples = population.drawn(count, seed: 26, draws: 4000)
  missed = chance_that(samples, sample => not holds_length(sample, 0.95, length))
  expect missed.is_near(expected, 0.02)
}

// Means that are faint, or not there at all

fn chance_of_interval(samples: [(Sample, F64)]) -> F64 {
  chance_that(samples, sample => sample.mean_interval() is not none)
}

// There's no true mean, so any interval is a miss.
fn expect_few_intervals(samples: [(Sample, F64)]) {
  expect_few_misses(samples, (sample, confidence) => sample.mean_interval(confidence) is none)
}

test "values that are drawn evenly rarely get an interval for their mean" {
  set_time_limit(120s)
  cycle = each(Cycle(8), Cycle(24), Cycle(360), Cycle(365, :same), Cycle(Int.max_value()))
  expect_few_intervals(flat(cycle).drawn(each(5, 9, 10, 30, 100, 1000), seed: 20, draws: 10_000))
}

// These are the coarsest cases, and their chances are exact.
test "a few values that are drawn evenly from a short cycle rarely get an interval" {
  set_time_limit(120s)
  (length, most) =
    each((1, 40), (2, 120), (3, 50), (4, 20), (5, 14), (6, 11), (7, 10), (12, 5), (24, 3), (40, 2))
  for count in 1..=most { expect_few_intervals(even(length).every_sample(count)) }
}

const opposite_peaks = sharp(24, [(7, 1), (19, 1)])

// README.md warns of this with these figures.
test "a small sample from peaks that cancel out gets an interval more often than a flat one" {
  expect rounds_to(chance_of_interval(opposite_peaks.every_sample(2)), 0.5)
  expect rounds_to(chance_of_interval(opposite_peaks.every_sample(7)), 0.125)
  expect rounds_to(chance_of_interval(opposite_peaks.every_sample(13)), 0.0923)
}

test "a larger sample from two peaks that cancel out rarely gets an interval" {
  for count in 14..=60 { expect_few_intervals(opposite_peaks.every_sample(count)) }
}

// The bounds count every draw, and so hide this. README.md warns of it with this figure.
test "ten diffuse values seldom get an interval for their mean, and one in seven of those misses" {
  set_time_limit(120s)
  samples = diffuse(0.5).drawn(10, seed: 16, draws: 20_000)
  answered = chance_of_interval(samples)
  expect 0.12 <= answered <= 0.16
  expect 0.125
    <= chance_that(samples, sample => not holds_mean(sample, 0.95, 0.0)) / answered
    <= 0.175
}

// The median

test "about 95 in 100 intervals hold the true median" {
  count = each(5, 20, 100)
  deviation = each(0.5, 3.0, 6.0)
  samples = times_of_day(0.0, deviation).drawn(count, seed: 3, draws: 1000)
  misses = chance_that(samples, sample => not sample.median_interval().contains(0))
  expect misses <= 0.06
  if count == 100 { expect misses >= 0.015 }
}

// Draws from a population with these weights, and counts how often each true median is missed.
fn expect_medians_are_held(weights: [Int], count: Size) {
  population = with_weights(weights)
  medians = population.whole().medians()
  intervals = seeded(18, 1000, (edit rng) => population.draw(edit rng, count).median_interval())
  for position in 0..weights.size {
    if not medians.contains(position) { continue }
    misses = chance_that(intervals, interval => not interval.contains(position))
    expect misses <= most_misses_at_95_percent
  }
}

test "about 95 in 100 intervals hold the true median, however many peaks there are" {
  set_time_limit(120s)
  peaks: Size = each(2, 3, 4, 5, 24)
  (lead, spacing) = (each(0, 3, 30), each(120 / peaks, 110 / peaks))
  width = each(1, 4)
  var weights = List.filled(120, 0)
  for peak in 0..peaks {
    for step in 0..width {
      weights[peak * spacing + step] = if peak == 0 { 100 + lead } else { 100 }
    }
  }

  expect_medians_are_held(weights, each(10, 30, 300))
}

test "about 95 in 100 intervals hold the true median of any population" (small: Small) {
  set_time_limit(120s)
  var weights = List.filled(small.length, 0)
  for (position, weight) in small.observations() {
    weights[position.floor_mod(small.length)] += weight
  }

  expect_medians_are_held(weights, each(12, 60))
}

fn expect_median_is_held(population: Population, median: Int, count: Size) {
  expect population.whole().medians().contains(median)
  expect_few_misses(population.samples(count), (sample, confidence) => {
    sample.median_interval(confidence).contains(median)
  })
}

test "a rare median between two peaks is seldom missed" {
  (population, median) = each(
    (sharp(360, [(0, 45), (170, 45), (265, 10)]), 265),
    (sharp(360, [(0, 49), (179, 49), (270, 2)]), 270),
    (sharp(24, [(7, 42), (18, 42), (0, 16)]), 0),
  )

  expect_median_is_held(population, median, each(5, 10, 20, 30, 100))
}

fn distance(length: Int, from: Int, to: Int) -> Int {
  min((to - from).floor_mod(length), (from - to).floor_mod(length))
}

// The least weight that makes 0 a median when it's added there. That's the hardest median to hold,
// since it's as rare and as nearly tied as it can be.
fn least_weight_for_median(length: Int, peaks: [(Int, Int)]) -> Int {
  var least = 1
  for rival in 1..length {
    saved = peaks.sum(((at, weight)) => {
      weight * (distance(length, at, 0) - distance(length, at, rival))
    })

    least = max(least, saved.ceil_div(distance(length, 0, rival)))
  }

  least
}

// One or two pairs of peaks. Those in a pair are often nearly equal and nearly opposite, which
// leaves the total distance nearly flat, so that a little weight can put the median anywhere.
fn draw_pairs(edit rng: Rng, length: Int) -> List<(Int, Int)> {
  var peaks = List<(Int, Int)>()
  for _ in 0..=rng.below(2) {
    (at, weight) = (rng.below(length), 500 + rng.below(500))
    tilt = (rng.below(length) - length / 2) / (1 << rng.below(7))
    peaks += [(at, weight), (at + length / 2 + tilt, weight + (rng.below(500) >> rng.below(10)))]
  }

  peaks
}

test "any median is seldom missed, however rare it is and however small the sample" (seed: Int) {
  set_time_limit(120s)
  var rng = random.new(seed)
  length = each(24, 361)
  peaks = draw_pairs(edit rng, length)
  population = sharp(length, peaks + [(0, least_weight_for_median(length, peaks))])
  expect_median_is_held(population, 0, 1 + rng.below(40))
}

// The two tests that can reject a median are independent here, so their misses add up. A search for
// the worst populations and sizes found these.
test "a median is seldom missed when opposite peaks make every position tie" {
  set_time_limit(120s)
  (behind, ahead) = each((-1, 1), (-3, 113), (-900, 900), (-1799, 1799))
  population = sharp(7200, [(behind, 1), (ahead, 1), (behind + 3600, 1), (ahead + 3600, 1)])
  expect_median_is_held(population, 0, each(6, 7, 8, 9, 12, 17, 44, 190))
}

// Widths

// The figures are the average widths on these draws, of intervals that only allow for one peak.
test "a bell's intervals are at most a fifth wider than if there could only be one peak" {
  (count, plain_margin, plain_lengths, plain_medians): (Size, F64, F64, F64) =
    each((30, 45.265, 0.14289, 113.14), (100, 23.991, 0.069611, 64.034))
  samples = one_peak(1440, :bell(120.0)).drawn(count, seed: 23, draws: 2000)
  var margins = List<F64>(), lengths = List<F64>(), medians = List<F64>()
  for (sample, _) in samples {
    if sample.mean_interval() is some(interval) { margins.push(interval.margin) }
    spread = sample.spread_interval()
    lengths.push(spread.tightest.resultant_length - spread.widest.resultant_length)
    medians.push(match sample.median_interval() {
      :arcs(arcs) => arcs.sum(arc => arc.length())
      :everywhere => 1440.0
    })
  }

  expect 100 * margins.size >= 99 * samples.size
  expect average(margins) <= 1.2 * plain_margin
  expect average(lengths) <= 1.2 * plain_lengths
  expect average(medians) <= 1.2 * plain_medians
}

fn average(values: [F64]) -> F64 { values.sum() / F64(values.size) }
