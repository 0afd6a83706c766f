// How often one sample's intervals miss, how often noise gets one, and how wide they are on
// average. The intervals of particular samples are in intervals.tests.
import circular { Cycle, Sample }
import random { Rng }
import ./chances { chance_that, expect_few_misses }
import ./helpers { holds_length, holds_mean }
import ./populations {
  Peak, Population, draw_population, long_tail, lopsided_hours, one_peak, several_peaks, sharp,
  two_rush_hours,
}

// The mean and the spread

fn expect_mean_and_spread_are_held(population: Population, count: Size) {
  samples = population.samples(count)
  (mean, length) = (population.mean(), population.resultant_length())
  expect_few_misses(samples, (sample, confidence) => holds_mean(sample, confidence, mean))
  expect_few_misses(samples, (sample, confidence) => holds_length(sample, confidence, length))
}

test "the mean and the spread of two or three sharp peaks are seldom missed" {
  set_time_limit(120s)
  expect_mean_and_spread_are_held(each(several_peaks), each(100, 200, 400, 6000))
}

test "the mean and the spread of two bell-shaped rush hours are seldom missed" {
  expect_mean_and_spread_are_held(two_rush_hours, 100)
}

test "the mean and the spread of any few peaks are seldom missed" (seed: Int) {
  set_time_limit(120s)
  var rng = random.new(seed)
  expect_mean_and_spread_are_held(draw_population(edit rng), 100 + (rng.below(200) >> rng.below(6)))
}

test "the mean and the spread of two sharp peaks are seldom missed, at any two hours" {
  set_time_limit(120s)
  (hour, percent) = (each(1..=12), each(20, 30, 40, 45, 49, 50))
  population = sharp(24, [(0, 100 - percent), (hour, percent)])
  expect_mean_and_spread_are_held(population, each(100, 104, 111))
}

// This is about as lopsided as such peaks can be.
test "the mean is seldom missed if a fifth of the values trail off to one side of a sharp peak" {
  peaks = [Peak { at: 0.0, weight: 80 }, Peak { at: 30.0, weight: 20, shape: :bell(30.0) }]
  expect_mean_and_spread_are_held(Population { length: 1440, peaks }, 100)
}

// The spread then depends on the bell's few far values. A search for the worst populations found
// these.
test "the spread is seldom missed if a fifth of the values are a wide bell behind the other peaks" {
  set_time_limit(120s)
  others: List<Peak> = each(
    [Peak { at: 0.0, weight: 80, shape: :bell(10.0) }],
    [Peak { at: -22.0, weight: 40 }, Peak { at: 22.0, weight: 40 }],
    [Peak { at: -16.0, weight: 26 }, Peak { at: 3.0, weight: 31 }, Peak { at: 25.0, weight: 23 }],
  )

  peaks = others + [Peak { at: 0.0, weight: 20, shape: :bell(30.0) }]
  expect_mean_and_spread_are_held(Population { length: 1440, peaks }, each(100, 200))
}

// A bell that's much narrower than a position puts only a stray value or two beside its peak.
test "a stray value doesn't rule out that strays are rare" {
  strays = each(1, 3, 6, 13, 25, 50, 100, 250, 500)
  expect_mean_and_spread_are_held(sharp(24, [(0, 10_000 - strays), (1, strays)]), 100)
}

// The bounds don't cover a small sample that missed a tail. README.md warns of it with this figure.
test "ten values with a rare second peak miss their mean 35 times in 100" {
  mean = lopsided_hours.mean()
  missed = chance_that(lopsided_hours.samples(10), sample => not holds_mean(sample, 0.95, mean))
  expect missed.is_near(0.35, 0.005)
}

// The bounds don't cover a long tail. README.md warns of it with these figures.
test "a long tail's spread is missed more often" {
  set_time_limit(120s)
  late_arrivals = one_peak(86_400, :exponential(3600.0))
  (population, count, expected): (Population, Size, F64) =
    each((late_arrivals, 30, 0.12), (long_tail, 100, 0.18))
  var rng = random.new(25)
  length = population.draw(edit rng, 1_000_000).spread().resultant_length
  samples = population.drawn(count, seed: 26, draws: 4000)
  missed = chance_that(samples, sample => not holds_length(sample, 0.95, length))
  expect missed.is_near(expected, 0.02)
}

// The median

fn expect_median_is_held(population: Population, median: Int, count: Size) {
  expect population.whole().medians().contains(median)
  expect_few_misses(population.samples(count), (sample, confidence) => {
    sample.median_interval(confidence).contains(median)
  })
}

test "a rare median between two peaks is seldom missed" {
  (population, median) = each(
    (sharp(360, [(0, 45), (170, 45), (265, 10)]), 265),
    (sharp(360, [(0, 49), (179, 49), (270, 2)]), 270),
    (sharp(24, [(7, 42), (18, 42), (0, 16)]), 0),
  )

  expect_median_is_held(population, median, each(5, 10, 20, 30, 100))
}

fn distance(length: Int, from: Int, to: Int) -> Int {
  min((to - from).floor_mod(length), (from - to).floor_mod(length))
}

// The least weight that makes 0 a median when it's added there. That's the hardest median to hold,
// since it's as rare and as nearly tied as it can be.
fn least_weight_for_median(length: Int, peaks: [(Int, Int)]) -> Int {
  var least = 1
  for rival in 1..length {
    saved = peaks.sum(((at, weight)) => {
      weight * (distance(length, at, 0) - distance(length, at, rival))
    })

    least = max(least, saved.ceil_div(distance(length, 0, rival)))
  }

  least
}

// One or two pairs of peaks. Those in a pair are often nearly equal and nearly opposite, which
// leaves the total distance nearly flat, so that a little weight can put the median anywhere.
fn draw_pairs(edit rng: Rng, length: Int) -> List<(Int, Int)> {
  var peaks = List<(Int, Int)>()
  for _ in 0..=rng.below(2) {
    (at, weight) = (rng.below(length), 500 + rng.below(500))
    tilt = (rng.below(length) - length / 2) / (1 << rng.below(7))
    peaks += [(at, weight), (at + length / 2 + tilt, weight + (rng.below(500) >> rng.below(10)))]
  }

  peaks
}

test "any median is seldom missed, however rare it is and however small the sample" (seed: Int) {
  set_time_limit(120s)
  var rng = random.new(seed)
  length = each(24, 361)
  peaks = draw_pairs(edit rng, length)
  population = sharp(length, peaks + [(0, least_weight_for_median(length, peaks))])
  expect_median_is_held(population, 0, 1 + rng.below(40))
}

// The two tests that can reject a median are independent here, so their misses add up. A search for
// the worst populations and sizes found these.
test "a median is seldom missed when opposite peaks make every position tie" {
  set_time_limit(120s)
  (behind, ahead) = each((-1, 1), (-3, 113), (-900, 900), (-1799, 1799))
  population = sharp(7200, [(behind, 1), (ahead, 1), (behind + 3600, 1), (ahead + 3600, 1)])
  expect_median_is_held(population, 0, each(6, 7, 8, 9, 12, 17, 44, 190))
}
