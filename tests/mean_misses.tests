// How often a mean's interval misses, on a hundred or more values from several peaks.
import circular { Sample }
import random
import ./chances { chance_that, expect_few_misses }
import ./helpers { day_of, rounds_to }
import ./populations {
  Peak, Population, draw_population, lopsided_hours, several_peaks, sharp, two_rush_hours,
}

// Having no interval isn't a miss.
fn holds_mean(sample: Sample, confidence: F64, mean: F64) -> Bool {
  interval = sample.mean_interval(confidence) else return true
  (mean - interval.start).floor_mod(F64(sample.cycle.length)) <= 2.0 * interval.margin
}

test "an uneven split of two rush hours doesn't rule out an even one" {
  sample = day_of([(7, 60), (18, 40)])
  expect rounds_to(sample.mean(), 8.7237)
  expect holds_mean(sample, 0.99, 12.5)
}

test "two thousand values at two rush hours have an interval that's centered on their mean" {
  interval = day_of([(7, 1000), (18, 1000)]).mean_interval() else panic("expected one")
  expect interval.margin < 1.6
  expect (interval.start + interval.margin).is_near(12.5, 1e-9)
  expect (interval.end - interval.margin).is_near(12.5, 1e-9)
}

// The references came from searching for the last direction that a t test doesn't reject.
test "two peaks get the longer side of Fieller's interval, with an allowance if they're uneven" {
  (counts, expected) = each(([(7, 60), (18, 40)], 3.678975), ([(7, 700), (18, 300)], 0.187528))
  expect day_of(counts).mean_interval() is some(interval)
    and interval.margin.is_near(expected, 1e-6)
}

fn expect_mean_is_held(population: Population, count: Size) {
  mean = population.mean()
  expect_few_misses(population.samples(count), (sample, confidence) => {
    holds_mean(sample, confidence, mean)
  })
}

test "the mean of two or three sharp peaks is seldom missed" {
  set_time_limit(120s)
  expect_mean_is_held(each(several_peaks), each(100, 200, 400, 6000))
}

test "the mean of two bell-shaped rush hours is seldom missed" {
  expect_mean_is_held(two_rush_hours, 100)
}

test "the mean of any few peaks is seldom missed" (seed: Int) {
  set_time_limit(120s)
  var rng = random.new(seed)
  expect_mean_is_held(draw_population(edit rng), 100 + (rng.below(200) >> rng.below(6)))
}

test "the mean of two sharp peaks is seldom missed, at any two hours" {
  set_time_limit(120s)
  (hour, percent) = (each(1..=12), each(20, 30, 40, 45, 49, 50))
  expect_mean_is_held(sharp(24, [(0, 100 - percent), (hour, percent)]), each(100, 104, 111))
}

// This is about as lopsided as such peaks can be.
test "the mean is seldom missed if a fifth of the values trail off to one side of a sharp peak" {
  peaks = [Peak { at: 0.0, weight: 80 }, Peak { at: 30.0, weight: 20, shape: :bell(30.0) }]
  expect_mean_is_held(Population { length: 1440, peaks }, 100)
}

// The bounds don't cover a small sample that missed a tail. README.md warns of it with this figure.
test "ten values with a rare second peak miss their mean 35 times in 100" {
  mean = lopsided_hours.mean()
  missed = chance_that(lopsided_hours.samples(10), sample => not holds_mean(sample, 0.95, mean))
  expect missed.is_near(0.35, 0.005)
}
