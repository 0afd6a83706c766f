// How often a spread's interval misses, on a hundred or more values from several peaks.
import circular { Sample }
import ./helpers { day_of }
import ./populations { Population, expect_few_misses, several_peaks, two_rush_hours }

// The true length is worked out in floats, so it may be a little off.
fn holds_length(sample: Sample, confidence: F64, length: F64) -> Bool {
  interval = sample.spread_interval(confidence)
  interval.widest.resultant_length - 1e-14 <= length <= interval.tightest.resultant_length + 1e-14
}

test "a nearly even split of two peaks doesn't rule out sixty to forty" {
  expect holds_length(day_of([(7, 52), (19, 48)]), 0.99, 0.2)
  expect holds_length(day_of([(7, 52), (16, 48)]), 0.99, 0.4250)
}

test "a thousand values at opposite peaks still narrow their spread down" {
  interval = day_of([(7, 600), (19, 400)]).spread_interval()
  expect 0.1 < interval.widest.resultant_length < 0.2 < interval.tightest.resultant_length < 0.28
}

fn expect_spread_is_held(population: Population, count: Size) {
  length = population.resultant_length()
  expect_few_misses(population.samples(count), (sample, confidence) => {
    holds_length(sample, confidence, length)
  })
}

test "the spread of two or three sharp peaks is seldom missed" {
  set_time_limit(120s)
  expect_spread_is_held(each(several_peaks), each(100, 200, 400, 6000))
}

test "the spread of two bell-shaped rush hours is seldom missed" {
  expect_spread_is_held(two_rush_hours, 100)
}
