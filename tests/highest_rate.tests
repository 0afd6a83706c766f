import circular { Baseline, Cycle, HighestRate, Sample }
import random
import ./chances {
  chance_below, chance_that, drawn_ways, expect_few_alarms, measured, ways_to_fall,
}
import ./exposures {
  Study, Survey, crashes, daylight, even_day, long_tailed, months, rare_third, roads, spaced,
  traffic,
}
import ./helpers { Small, agrees, day_of, hours, rounds_to }
import ./populations { even }

fn Survey.highest_rate(self, counts: [Int]) -> HighestRate {
  @sample(counts).highest_rate_against(@baseline())
}

// The ratio is to four places.
fn HighestRate.expect_about(self, positions: [Int], ratio: F64) {
  expect @positions == positions and rounds_to(@ratio, ratio)
}

fn HighestRate.expect_clear(self, positions: [Int], ratio: F64, below: F64 = 1e-6) {
  @expect_about(positions, ratio)
  expect @p_value < below
}

fn HighestRate.expect_chance(self, positions: [Int]) {
  @expect_about(positions, 1.0)
  expect @p_value > 0.4
}

test "the worst hour for crashes isn't the busiest" {
  traffic().highest_rate(crashes).expect_clear([4], 2.2785, below: 1e-4)
  traffic().sample(crashes).highest_rate().expect_clear([8], 7.2911)
}

test "hours that tie come in order from 0" {
  counts = [200, 100, 240, 200, 120, 100]
  traffic().highest_rate(counts).expect_clear([0, 4], 3.75)
  later = traffic().turned(22).times(1000).baseline()
  traffic().turned(-26).sample(counts).highest_rate_against(later).expect_clear([2, 22], 3.75)
}

test "births in proportion to the days tie in every month" {
  found = months().highest_rate(months().times(each(300, 1_000_000_000_000_000)).exposures)
  expect found.positions == months().positions and found.ratio == 1.0 and found.p_value == 1.0
}

test "one more birth breaks the tie, however many there are" {
  var births = months().times(1_000_000_000_000_000).exposures
  births[3] += 1
  months().highest_rate(births).expect_chance([3])
}

test "rates that differ by one part in 2^122 don't tie" {
  big = 1 << 61
  survey = spaced(3, 1, [big + 1, big + 2, big])
  expect survey.highest_rate([big, big + 1, big - 1]).positions == [1]
}

test "a position with little exposure can have the highest rate" {
  rare_third().highest_rate([45, 45, 10]).expect_clear([2], 200.1)
  rare_third().highest_rate([50, 49, 1]).expect_about([2], 20.01)
}

test "opposites that are the same share their counts and their exposure" {
  sample = Sample.weighted(roads().cycle, [(0, 10), (240, 120), (120, 15), (300, 15)])
  sample.highest_rate_against(roads().baseline()).expect_clear([60], 1.75)
}

test "on an odd cycle whose opposites are the same, the second half falls between the first" {
  sample = Sample.weighted(Cycle(7, :same), [(0, 1), (1, 40), (4, 40)])
  sample.highest_rate().expect_clear([4, 1], 3.4568)
}

test "the busiest second adds up its laps" {
  sample = Sample.weighted(Cycle(86_400), [(-1, 30), (86_399, 20), (0, 49), (60, 1)])
  sample.highest_rate().expect_clear([86_399], 43_200.0)
}

test "a cycle with one direction has it as its busiest" {
  Sample(each(Cycle(1), Cycle(2, :same)), [5, 5, 5]).highest_rate().expect_chance([0])
}

test "a sample that doesn't fit its baseline has no highest rate" {
  expect hours([4, 23, 29]).highest_rate_against(traffic().baseline()) fails :no_exposure_at(5)
  expect day_of([(4, 1), (5, 0)]).highest_rate_against(traffic().baseline()).positions == [4]
  baseline = each(traffic(), even_day()).baseline()
  expect Sample(Cycle(12), [4]).highest_rate_against(baseline) fails :different_baseline_cycle
}

// Adds up the numbers at the positions that have this direction.
fn Small.total_at(self, direction: Int, positions: [Int], numbers: [Int]) -> Int {
  List
    .filled_by(positions.size, index => {
      if @halves_forward(positions[index], direction) == 0 { numbers[index] } else { 0 }
    })
    .sum()
}

test "the busiest positions are those of a plain model" (small: Small) {
  (positions, counts) =
    (small.observations().map(row => row.0), small.observations().map(row => row.1))
  directions = small.directions()
  most = directions.map(at => small.total_at(at, positions, counts)).max() else panic("there's one")
  found = small.sample().highest_rate()
  expect found.positions == directions.filter(at => small.total_at(at, positions, counts) == most)
  expect agrees(found.ratio, F64(most * directions.size) / F64(counts.sum()))
}

test "the highest rates are those of a plain model" (study: Study) {
  (survey, counts) = (study.survey(), study.counts())
  model = Small { length: study.length, opposites: study.opposites, first: 0, rest: [] }
  exposed = model.directions().filter_map(at => {
    exposure = model.total_at(at, survey.positions, survey.exposures)
    if exposure == 0 { return none }

    // These numbers are so small that floats tie only when the fractions do.
    (at, F64(model.total_at(at, survey.positions, counts)) / F64(exposure))
  })

  highest = exposed.filter(((_, rate)) => exposed.all(((_, other)) => other <= rate))
  found = survey.highest_rate(counts)
  expect found.positions == highest.map(((at, _)) => at)
  expect agrees(found.ratio, highest[0].1 * F64(survey.exposures.sum()) / F64(counts.sum()))
}

test "any even baseline gives the busiest positions" (small: Small) {
  if small.directions().size < 3 { return }
  level = Baseline(small.cycle(), List.filled_by(small.length, position => (Int(position), 7)))
  expect small.sample().highest_rate_against(level) == small.sample().highest_rate()
}

test "rotation and the unit of exposure change only the positions" (study: Study, turn: i8) {
  (survey, counts) = (study.survey(), study.counts())
  before = survey.highest_rate(counts)
  after = survey.turned(turn).times(1_000_000_000_001).highest_rate(counts)
  expect agrees(after.ratio, before.ratio) and agrees(after.p_value, before.p_value)
  expect Sample(survey.cycle, after.positions)
    == Sample(survey.cycle, before.positions.map(position => position + turn))
}

test "the p-value allows for every position, observed or not" {
  longest = Cycle(Int.max_value())
  expect agrees(Sample(longest, [5]).highest_rate().p_value, 1.0)
  expect agrees(Sample(longest, [5, 5]).highest_rate().p_value, 1.0 / F64(Int.max_value()))
  expect agrees(hours([5, 5, 5]).highest_rate().p_value, 1.0 / 576.0)
  expect agrees(spaced(24, 1, [1, 1, 98]).highest_rate([1, 0, 0]).p_value, 0.03)
}

test "one observation where there's little exposure isn't surprising in a large enough sample" {
  expected = 3.0 * (1.0 - (2000.0 / 2001.0).powi(100))
  expect agrees(rare_third().highest_rate([50, 49, 1]).p_value, expected)
}

test "a position with little exposure that nothing fell on doesn't hide a high rate" {
  expect rare_third().highest_rate([90, 10, 0]).p_value < 1e-6
}

test "positions that tie are judged by the one with the most observations" {
  survey = spaced(3, 1, each([1, 4, 95], [4, 1, 95]))
  found = survey.highest_rate([survey.exposures[0], survey.exposures[1], 0])
  expect found.positions == [0, 1]
  expect agrees(found.p_value, 3.0 * (5.0 * 0.04.powi(4) * 0.96 + 0.04.powi(5)))
}

test "the busiest position's p-value is the exact chance of so many anywhere, or a little more" {
  (length, count) = each((2, 1), (2, 9), (2, 60), (3, 2), (3, 20), (5, 8), (7, 5), (12, 3))
  outcomes =
    even(length).every_sample(count).map(((sample, chance)) => (sample.highest_rate(), chance))
  for (found, _) in outcomes {
    exact = chance_that(outcomes, other => other.ratio >= found.ratio)
    expect found.p_value >= exact * (1.0 - 1e-9)
    if exact < 0.05 { expect found.p_value <= 1.03 * exact }
  }
}

fn Survey.p_values(self, ways: [(List<Int>, F64)]) -> List<(F64, F64)> {
  baseline = @baseline()
  measured(ways, counts => @sample(counts).highest_rate_against(baseline).p_value)
}

// Goes through every way that this many observations could fall, by its exact chance.
fn Survey.expect_no_p_value_too_often(self, count: Int) {
  var so_far = 0.0
  for (p_value, chance) in @p_values(ways_to_fall(@chances(), count)).sorted_by(way => way.0) {
    so_far += chance
    expect so_far <= p_value * (1.0 + 1e-9)
  }
}

test "on drawn baselines, no p-value is reached more often than it says" {
  var rng = random.new(each(0..60))
  exposures = List.filled_by(3 + rng.below(3), _ => 1 + (rng.below(1000) >> rng.below(8)))
  for count in [1, 2, 3, 5, 8, 13] { spaced(7, 1, exposures).expect_no_p_value_too_often(count) }
}

test "nor is one for a large sample with a few observations where exposure is rare" {
  rare = each(1, 6, 45, 400, 2700)
  spaced(4, 1, [1_000_000, rare, 2 * rare, rare]).expect_no_p_value_too_often(1000)
}

test "draws in proportion to exposure rarely have a surprising rate, at any level" {
  survey = each(months(), traffic(), daylight(), rare_third(), even_day(), long_tailed(2.5, true))
  expect_few_alarms(survey.p_values(drawn_ways(survey.chances(), each(1, 10, 100, 100_000), 3000)))
}

// A test that never gave a small p-value would keep the bounds too.
test "large draws have a surprising rate about as often as they should" {
  survey = each(months(), traffic(), even_day())
  expect chance_below(0.05, survey.p_values(drawn_ways(survey.chances(), 100_000, 3000))) >= 0.035
}
