// How often a median's interval misses a median that's away from the peaks.
import circular { Cycle, Sample }
import ./helpers { day_of }
import ./populations { Population, expect_few_misses, sharp }

test "two peaks that nearly face each other don't rule out the far side" {
  interval = Sample.weighted(Cycle(360), [(0, 5), (170, 5)]).median_interval(0.99)
  expect interval.contains(0) and interval.contains(170) and interval.contains(265)
  expect Sample.weighted(Cycle(360), [(0, 15), (179, 15)]).median_interval(0.99).contains(270)
  expect day_of([(7, 5), (18, 5)]).median_interval(0.99).contains(0)
}

fn expect_median_is_held(population: Population, median: Int, count: Size) {
  whole = population.peaks.map(peak => (peak.at, peak.weight))
  expect Sample.weighted(Cycle(population.length), whole).medians().contains(median)
  expect_few_misses(population.samples(count), (sample, confidence) => {
    sample.median_interval(confidence).contains(median)
  })
}

test "a rare median between two peaks is seldom missed" {
  (population, median) = each(
    (sharp(360, [(0, 45), (170, 45), (265, 10)]), 265),
    (sharp(360, [(0, 49), (179, 49), (270, 2)]), 270),
    (sharp(24, [(7, 42), (18, 42), (0, 16)]), 0),
  )

  expect_median_is_held(population, median, each(5, 10, 20, 30, 100))
}
