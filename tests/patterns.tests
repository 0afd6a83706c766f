import circular { Baseline, Cycle, Sample, TestResult }
import math
import random
import ./chances {
  chance_below, drawn_ways, expect_few_alarms, measured, total_chance, ways_to_fall,
}
import ./exposures {
  Study, Survey, crashes, daylight, even_day, long_tailed, months, rare_third, roads, spaced,
  traffic, vane,
}
import ./helpers { Small, agrees, day_of, hours, rounds_to }

type Pattern = one_peak | peak_at(Int) | any_shape

fn every_pattern(toward: Int) -> List<Pattern> { [:one_peak, :peak_at(toward), :any_shape] }

fn Pattern.judge(self, sample: Sample, baseline: Baseline) -> TestResult {
  match self {
    :one_peak => sample.rayleigh_test_against(baseline)
    :peak_at(position) => sample.v_test_against(baseline, position)
    :any_shape => sample.watson_test_against(baseline)
  }
}

fn Pattern.plain_test(self, sample: Sample) -> TestResult {
  match self {
    :one_peak => sample.rayleigh_test()
    :peak_at(position) => sample.v_test(position)
    :any_shape => sample.watson_test()
  }
}

fn Survey.judge(self, pattern: Pattern, counts: [Int]) -> TestResult {
  pattern.judge(@sample(counts), @baseline())
}

test "counts in proportion to exposure show no pattern" {
  (survey, rate) = each((months(), 300), (months(), 1_000_000_000_000_000), (vane(), 125))
  for pattern in every_pattern(each(0..12)) {
    found = survey.judge(pattern, survey.times(rate).exposures)
    expect found.statistic == 0.0 and found.p_value >= 0.4
  }
}

test "crashes have a pattern, and it isn't toward the busiest hour" {
  for pattern in every_pattern(4) { expect traffic().judge(pattern, crashes).p_value < 1e-6 }
  expect traffic().judge(:peak_at(16), crashes).p_value > 0.5
}

test "a vane's eight points aren't a pattern, but two opposite peaks on it are" {
  expect vane().sample(vane().times(125).exposures).watson_test().p_value < 1e-6
  counts = [250, 125, 125, 125, 250, 125, 125, 125]
  expect vane().judge(:any_shape, counts).p_value < 0.001
  expect vane().judge(:one_peak, counts).p_value > 0.4
}

test "one observation where there's little exposure isn't a pattern, but ten are" {
  for pattern in every_pattern(each(0..3)) {
    expect rare_third().judge(pattern, [50, 49, 1]).p_value >= 0.01
  }

  expect rare_third().judge(each(:one_peak, :peak_at(2)), [45, 45, 10]).p_value < 0.001
}

test "a position with next to no exposure doesn't hide a pattern in the others" {
  survey = spaced(3, 1, [1_000_000_000, 1_000_000_000, 1])
  for pattern in every_pattern(0) { expect survey.judge(pattern, [90, 10, 0]).p_value < 1e-5 }
}

test "a sample that doesn't fit its baseline isn't tested" {
  baseline = traffic().baseline()
  for pattern in every_pattern(4) {
    expect pattern.judge(hours([4, 23, 29]), baseline) fails :no_exposure_at(5)
    expect pattern.judge(day_of([(4, 1), (5, 0)]), baseline) == pattern.judge(hours([4]), baseline)
    expect pattern.judge(Sample(Cycle(12), [4]), baseline) fails :different_baseline_cycle
    expect pattern.judge(
      Sample(Cycle(12), [4]),
      even_day().baseline(),
    ) fails :different_baseline_cycle
  }
}

test "an even day gives the plain tests" {
  alarms = day_of([(6, 4), (7, 12), (8, 4)])
  for pattern in every_pattern(7) {
    expect pattern.judge(alarms, even_day().baseline()) == pattern.plain_test(alarms)
  }
}

test "any even baseline gives the plain tests" (small: Small, toward: i8) {
  if small.directions().size < 3 { return }
  even = Baseline(small.cycle(), List.filled_by(small.length, position => (Int(position), 7)))
  for pattern in every_pattern(toward) {
    expect pattern.judge(small.sample(), even) == pattern.plain_test(small.sample())
  }
}

test "a vane's statistics are those of a cycle of 8, and so nearly are its p-values" {
  counts = [150, 140, 120, 110, 100, 120, 125, 135]
  for pattern in every_pattern(0) {
    found = vane().judge(pattern, counts)
    plain = pattern.plain_test(spaced(8, 1, vane().exposures).sample(counts))
    expect agrees(found.statistic, plain.statistic)
    expect plain.p_value / 1.2 <= found.p_value <= 1.5 * plain.p_value
  }
}

// How many standard errors the sample's total of these values is above what exposure explains.
fn Survey.standard_score(self, counts: [Int], values: [F64]) -> F64 {
  mean = math.dot(@chances(), values)
  variance = math.dot(@chances(), values.map(value => (value - mean).powi(2)))
  total = math.dot(counts.map(count => F64(count)), values.map(value => value - mean))
  total / (F64(counts.sum()) * variance).sqrt()
}

test "the statistic for a chosen direction is its cosines' standard score" (study: Study, to: i8) {
  (survey, counts) = (study.survey(), study.counts())
  expected = survey.standard_score(counts, survey.cosines(F64(to)))
  expect survey.judge(:peak_at(to), counts).statistic.is_near(expected, 1e-9)
}

test "the statistic for one peak is half the square of the best direction's" (study: Study) {
  (survey, counts) = (study.survey(), study.counts())
  found = survey.judge(:one_peak, counts).statistic
  peak = survey.sample(counts).wave(survey.baseline()).peak else 0.0
  expect found.is_near(survey.standard_score(counts, survey.cosines(peak)).powi(2) / 2.0, 1e-9)
  for toward in 0..survey.cycle.length {
    expect survey.judge(:peak_at(toward), counts).statistic.powi(2) / 2.0 <= found + 1e-9
  }
}

// It's the usual kernel of Watson's test, on each position's middle rank in the exposure.
test "the statistic for any shape is a sum over every two positions" (study: Study) {
  (survey, counts) = (study.survey(), study.counts())
  (chances, count) = (survey.chances(), F64(counts.sum()))
  places = survey.positions.map(position => F64(position).floor_mod(survey.period()))
  ranks = places.map(place => math.sum_of_pairs(places, chances, (other, chance) => {
    if other < place { chance } else if other == place { chance / 2.0 } else { 0.0 }
  }))

  excesses = List.filled_by(counts.size, index => F64(counts[index]) - count * chances[index])
  expected = math.sum_of_pairs(ranks, excesses, (rank, excess) => {
    math.sum_of_pairs(ranks, excesses, (other_rank, other_excess) => {
      apart = (rank - other_rank).abs()
      -excess * other_excess * apart * (1.0 - apart) / (2.0 * count)
    })
  })

  expect survey.judge(:any_shape, counts).statistic.is_near(expected, 1e-9)
}

test "rotation and the unit of exposure change no test" (study: Study, toward: i8, turn: i8) {
  (survey, counts) = (study.survey(), study.counts())
  for index, pattern in every_pattern(toward) {
    before = survey.judge(pattern, counts)
    after = survey.turned(turn).times(1001).judge(every_pattern(Int(toward) + turn)[index], counts)
    expect after.statistic.is_near(before.statistic, 1e-9)
    expect after.p_value.is_near(before.p_value, 1e-7 * before.p_value)
  }
}

fn Survey.expect_few_alarms(self, toward: Int, ways: [(List<Int>, F64)]) {
  expect total_chance(ways).is_near(1.0, 1e-5)
  baseline = @baseline()
  samples = ways.map(((counts, chance)) => (@sample(counts), chance))
  for pattern in every_pattern(toward) {
    expect_few_alarms(measured(samples, sample => pattern.judge(sample, baseline).p_value))
  }
}

test "draws in proportion to exposure rarely show a pattern, at any level" {
  set_time_limit(120s)
  survey = each(months(), traffic(), daylight(), vane(), rare_third(), roads(), even_day())
  (count, draws) = (each(5, 10, 100, 100_000), 3000)
  survey.expect_few_alarms(survey.positions[2], drawn_ways(survey.chances(), count, draws))
}

test "draws from exposure with a long tail rarely show a pattern, at any level" {
  set_time_limit(120s)
  survey = long_tailed(each(1.0, 2.5, 4.0), each(false, true))
  (count, draws) = (each(1, 3, 20, 1000), 2000)
  survey.expect_few_alarms(each(3, 36), drawn_ways(survey.chances(), count, draws))
}

// These are the coarsest cases, where a smooth formula fits worst.
test "a few observations on three uneven positions rarely show a pattern" {
  set_time_limit(120s)
  exposures = each(
    [1000, 1000, 1],
    [100, 100, 99],
    [298, 284, 417],
    [294, 412, 294],
    [596, 202, 202],
    [947, 42, 11],
    [500, 499, 1],
    [1_000_000, 900, 900],
    [1 << 62, 1 << 55, 1],
  )

  survey = spaced(360, each(1, 120, 175), exposures)
  for count in [1, 2, 3, 4, 5, 6, 8, 11, 16, 21] {
    ways = ways_to_fall(survey.chances(), count)
    for toward in survey.positions + [270] { survey.expect_few_alarms(toward, ways) }
  }
}

test "a large sample with a few observations where exposure is rare seldom shows a pattern" {
  set_time_limit(120s)
  rare = each(1, 3, 6, 14, 27, 45, 85, 180, 400, 1000, 2700)
  survey = spaced(4, 1, [1_000_000, rare, each(0, rare), rare])
  ways = ways_to_fall(survey.chances(), 1000)
  for toward in 0..3 { survey.expect_few_alarms(toward, ways) }
}

test "a few observations on drawn baselines rarely show a pattern" {
  set_time_limit(120s)
  var rng = random.new(each(0..60))
  size = 3 + rng.below(3)
  survey = Survey {
    cycle: Cycle(3600),
    positions: List.filled_by(size, index => index + 5 * (rng.below(720) >> rng.below(4))),
    exposures: List.filled_by(size, _ => 1 + (rng.below(1000) >> rng.below(6))),
  }

  for count in 1..=6 {
    survey.expect_few_alarms(rng.below(3600), ways_to_fall(survey.chances(), count))
  }
}

// A test that never gave a small p-value would keep the bounds too.
test "large samples in proportion to exposure get small p-values about as often as they should" {
  set_time_limit(120s)
  (survey, draws) = (each(months(), traffic(), daylight(), rare_third()), 2000)
  ways = drawn_ways(survey.chances(), 100_000, draws)
  for pattern in every_pattern(2) {
    outcomes = measured(ways, counts => survey.judge(pattern, counts).p_value)
    expect chance_below(0.05, outcomes) >= 0.03
  }
}

test "ten observations against the months get small p-values as often as README.md says" {
  ways = drawn_ways(months().chances(), 10, 10_000)
  for pattern in every_pattern(4) {
    outcomes = measured(ways, counts => months().judge(pattern, counts).p_value)
    expect 0.02 <= chance_below(0.05, outcomes) <= 0.042
  }
}

// README.md warns of this with these figures.
test "a sample can lean toward an hour where its wave is below zero" {
  morning = spaced(24, 1, List.filled(5, 1)).turned(6)
  (sample, baseline) = (morning.sample([100, 200, 300, 380, 430]), morning.baseline())
  expect sample.v_test_against(baseline, 19).p_value.is_near(3e-34, 0.5e-34)

  wave = sample.wave(baseline)
  peak = wave.peak else panic("expected a peak")
  expect rounds_to(peak, 11.4965)
  expect wave.level + wave.amplitude * (math.tau * (19.0 - peak) / 24.0).cos() < 0.0

  interval = sample.peak_interval(baseline) else panic("expected an interval")
  expect rounds_to(interval.start, 10.0885) and rounds_to(interval.end, 14.0792)
}
