// How often a spread's interval misses, on a hundred or more values from several peaks.
import circular { Cycle, Sample }
import random { Rng }
import ./chances { chance_that, expect_few_misses }
import ./helpers { day_of }
import ./populations {
  Peak, Population, draw_population, long_tail, one_peak, several_peaks, sharp, two_rush_hours,
}

// The true length is worked out in floats, so it may be a little off.
fn holds_length(sample: Sample, confidence: F64, length: F64) -> Bool {
  interval = sample.spread_interval(confidence)
  interval.widest.resultant_length - 1e-14 <= length <= interval.tightest.resultant_length + 1e-14
}

test "a nearly even split of two peaks doesn't rule out sixty to forty" {
  expect holds_length(day_of([(7, 52), (19, 48)]), 0.99, 0.2)
  expect holds_length(day_of([(7, 52), (16, 48)]), 0.99, 0.4250)
}

test "a thousand values at opposite peaks still narrow their spread down" {
  interval = day_of([(7, 600), (19, 400)]).spread_interval()
  expect 0.1 < interval.widest.resultant_length < 0.2 < interval.tightest.resultant_length < 0.28
}

fn expect_spread_is_held(population: Population, count: Size) {
  length = population.resultant_length()
  expect_few_misses(population.samples(count), (sample, confidence) => {
    holds_length(sample, confidence, length)
  })
}

test "the spread of two or three sharp peaks is seldom missed" {
  set_time_limit(120s)
  expect_spread_is_held(each(several_peaks), each(100, 200, 400, 6000))
}

test "the spread of two bell-shaped rush hours is seldom missed" {
  expect_spread_is_held(two_rush_hours, 100)
}

test "the spread of any few peaks is seldom missed" (seed: Int) {
  set_time_limit(120s)
  var rng = random.new(seed)
  expect_spread_is_held(draw_population(edit rng), 100 + (rng.below(200) >> rng.below(6)))
}

test "the spread of two sharp peaks is seldom missed, at any two hours" {
  set_time_limit(120s)
  (hour, percent) = (each(1..=12), each(20, 30, 40, 45, 49, 50))
  expect_spread_is_held(sharp(24, [(0, 100 - percent), (hour, percent)]), each(100, 104, 111))
}

// The spread then depends on the bell's few far values. A search for the worst populations found
// these.
test "the spread is seldom missed if a fifth of the values are a wide bell behind the other peaks" {
  set_time_limit(120s)
  others: List<Peak> = each(
    [Peak { at: 0.0, weight: 80, shape: :bell(10.0) }],
    [Peak { at: -22.0, weight: 40 }, Peak { at: 22.0, weight: 40 }],
    [Peak { at: -16.0, weight: 26 }, Peak { at: 3.0, weight: 31 }, Peak { at: 25.0, weight: 23 }],
  )

  peaks = others + [Peak { at: 0.0, weight: 20, shape: :bell(30.0) }]
  expect_spread_is_held(Population { length: 1440, peaks }, each(100, 200))
}

// A bell that's much narrower than a position puts only a stray value or two beside its peak.
test "a stray value doesn't rule out that strays are rare" {
  strays = each(1, 3, 6, 13, 25, 50, 100, 250, 500)
  expect_spread_is_held(sharp(24, [(0, 10_000 - strays), (1, strays)]), 100)
}

// The bounds don't cover a long tail. README.md warns of it with these figures.
test "a long tail's spread is missed more often" {
  set_time_limit(120s)
  late_arrivals = one_peak(86_400, :exponential(3600.0))
  (population, count, expected): (Population, Size, F64) =
    each((late_arrivals, 30, 0.12), (long_tail, 100, 0.18))
  var rng = random.new(25)
  length = population.draw(edit rng, 1_000_000).spread().resultant_length
  samples = population.drawn(count, seed: 26, draws: 4000)
  missed = chance_that(samples, sample => not holds_length(sample, 0.95, length))
  expect missed.is_near(expected, 0.02)
}
