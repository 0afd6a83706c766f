import circular { Baseline, Cycle, HighestRate, Sample }
import ./exposures { Study, Survey, crashes, even_day, months, rare_third, roads, spaced, traffic }
import ./helpers { Small, agrees, day_of, hours }

fn Survey.highest_rate(self, counts: [Int]) -> HighestRate {
  @sample(counts).highest_rate_against(@baseline())
}

// The ratio is to four places.
fn HighestRate.expect_about(self, positions: [Int], ratio: F64) {
  expect @positions == positions and @ratio.is_near(ratio, 0.00005)
}

test "the worst hour for crashes isn't the busiest" {
  traffic().highest_rate(crashes).expect_about([4], 2.2785)
  traffic().sample(crashes).highest_rate().expect_about([8], 7.2911)
}

test "hours that tie come in order from 0" {
  counts = [200, 100, 240, 200, 120, 100]
  traffic().highest_rate(counts).expect_about([0, 4], 3.75)
  later = traffic().turned(22).times(1000).baseline()
  traffic().turned(-26).sample(counts).highest_rate_against(later).expect_about([2, 22], 3.75)
}

test "births in proportion to the days tie in every month" {
  found = months().highest_rate(months().times(each(300, 1_000_000_000_000_000)).exposures)
  expect found.positions == months().positions and found.ratio == 1.0
}

test "one more birth breaks the tie, however many there are" {
  var births = months().times(1_000_000_000_000_000).exposures
  births[3] += 1
  months().highest_rate(births).expect_about([3], 1.0)
}

test "rates that differ by one part in 2^122 don't tie" {
  big = 1 << 61
  survey = spaced(3, 1, [big + 1, big + 2, big])
  expect survey.highest_rate([big, big + 1, big - 1]).positions == [1]
}

test "a position with little exposure can have the highest rate" {
  rare_third().highest_rate([45, 45, 10]).expect_about([2], 200.1)
  rare_third().highest_rate([50, 49, 1]).expect_about([2], 20.01)
}

test "opposites that are the same share their counts and their exposure" {
  sample = Sample.weighted(roads().cycle, [(0, 10), (240, 120), (120, 15), (300, 15)])
  sample.highest_rate_against(roads().baseline()).expect_about([60], 1.75)
}

test "on an odd cycle whose opposites are the same, the second half falls between the first" {
  sample = Sample.weighted(Cycle(7, :same), [(0, 1), (1, 40), (4, 40)])
  sample.highest_rate().expect_about([4, 1], 3.4568)
}

test "the busiest second adds up its laps" {
  sample = Sample.weighted(Cycle(86_400), [(-1, 30), (86_399, 20), (0, 49), (60, 1)])
  sample.highest_rate().expect_about([86_399], 43_200.0)
}

test "a cycle with one direction has it as its busiest" {
  Sample(each(Cycle(1), Cycle(2, :same)), [5, 5, 5]).highest_rate().expect_about([0], 1.0)
}

test "a sample that doesn't fit its baseline has no highest rate" {
  expect hours([4, 23, 29]).highest_rate_against(traffic().baseline()) fails :no_exposure_at(5)
  expect day_of([(4, 1), (5, 0)]).highest_rate_against(traffic().baseline()).positions == [4]
  baseline = each(traffic(), even_day()).baseline()
  expect Sample(Cycle(12), [4]).highest_rate_against(baseline) fails :different_baseline_cycle
}

// Adds up the numbers at the positions that have this direction.
fn Small.total_at(self, direction: Int, positions: [Int], numbers: [Int]) -> Int {
  List
    .filled_by(positions.size, index => {
      if @halves_forward(positions[index], direction) == 0 { numbers[index] } else { 0 }
    })
    .sum()
}

test "the busiest positions are those of a plain model" (small: Small) {
  (positions, counts) =
    (small.observations().map(row => row.0), small.observations().map(row => row.1))
  directions = small.directions()
  most = directions.map(at => small.total_at(at, positions, counts)).max() else panic("there's one")
  found = small.sample().highest_rate()
  expect found.positions == directions.filter(at => small.total_at(at, positions, counts) == most)
  expect agrees(found.ratio, F64(most * directions.size) / F64(counts.sum()))
}

test "the highest rates are those of a plain model" (study: Study) {
  (survey, counts) = (study.survey(), study.counts())
  model = Small { length: study.length, opposites: study.opposites, first: 0, rest: [] }
  exposed = model.directions().filter_map(at => {
    exposure = model.total_at(at, survey.positions, survey.exposures)
    if exposure == 0 { return none }

    // These numbers are so small that floats tie only when the fractions do.
    (at, F64(model.total_at(at, survey.positions, counts)) / F64(exposure))
  })

  highest = exposed.filter(((_, rate)) => exposed.all(((_, other)) => other <= rate))
  found = survey.highest_rate(counts)
  expect found.positions == highest.map(((at, _)) => at)
  expect agrees(found.ratio, highest[0].1 * F64(survey.exposures.sum()) / F64(counts.sum()))
}

test "any even baseline gives the busiest positions" (small: Small) {
  if small.directions().size < 3 { return }
  even = Baseline(small.cycle(), List.filled_by(small.length, position => (Int(position), 7)))
  expect small.sample().highest_rate_against(even) == small.sample().highest_rate()
}
