import circular { Cycle, PeakInterval, Sample }
import math
import ./chances { chance_that, drawn_ways, expect_few_misses, total_chance, ways_to_fall }
import ./exposures {
  Study, Survey, crashes, daylight, even_day, long_tailed, months, rare_third, roads, spaced,
  traffic, vane,
}
import ./helpers { hours }

fn Survey.interval(self, counts: [Int], confidence: F64 = 0.95) -> PeakInterval? {
  @sample(counts).peak_interval(@baseline(), confidence)
}

fn PeakInterval.holds(self, position: F64) -> Bool {
  (is_after, is_before) = (@start <= position, position <= @end)
  if @start <= @end { is_after and is_before } else { is_after or is_before }
}

test "the crashes' peak is placed to within an hour" {
  interval = traffic().interval(crashes) else panic("the peak is clear")
  expect 3.0 < interval.start < 3.7 and 4.3 < interval.end < 5.0

  surer = traffic().interval(crashes, 0.99) else panic("the peak is clear")
  expect surer.start < interval.start and interval.end < surer.end
}

test "an interval may pass through 0" {
  interval = traffic().turned(-4).interval(crashes) else panic("the peak is clear")
  expect 23.0 < interval.start < 23.7 and 0.3 < interval.end < 1.0
}

test "a flat wave has no interval, and nor has one that could be noise" {
  expect months().interval(months().times(300).exposures) is none
  var births = months().times(1_000_000_000_000_000).exposures
  expect months().interval(births) is none
  births[3] += 1
  expect months().interval(births) is none
}

test "it takes ten observations to get an interval" {
  baseline = each(months(), spaced(12, 1, List.filled(12, 1))).baseline()
  nine = Sample.weighted(Cycle(12), [(3, 9)])
  expect nine.rayleigh_test_against(baseline).p_value < 0.001
  expect nine.peak_interval(baseline) is none
  expect Sample.weighted(Cycle(12), [(3, 10)]).peak_interval(baseline) is not none
}

test "bad input is refused, even if the sample is too small for an interval" {
  baseline = traffic().baseline()
  expect hours([4, 23, 29]).peak_interval(baseline) fails :no_exposure_at(5)
  expect Sample(Cycle(12), [4]).peak_interval(baseline) fails :different_baseline_cycle
  expect hours([4])
    .peak_interval(baseline, each(0.0, 1.0, 95.0, F64.nan())) fails :confidence_out_of_range
}

test "there's an interval when one peak is found, and it holds that peak" (study: Study) {
  (survey, confidence) = (study.survey(), each(0.5, 0.95, 0.99))
  counts = study.counts().map(count => count * 3)
  (sample, baseline) = (survey.sample(counts), survey.baseline())
  is_found = sample.rayleigh_test_against(baseline).p_value < 1.0 - confidence
  found = survey.interval(counts, confidence)
  expect (found is not none) == (is_found and counts.sum() >= 10)

  interval = found else return
  expect interval.holds(sample.wave(baseline).peak else panic("it has an interval"))
  expect [interval.start, interval.end].all(end => 0.0 <= end < survey.period())
  expect 0.0 < (interval.end - interval.start).floor_mod(survey.period()) < survey.period() * 0.501
}

test "rotation rotates the interval, and the unit of exposure doesn't move it" (
  study: Study,
  turn: i8,
) {
  (survey, counts) = (study.survey(), study.counts().map(count => count * 10))
  (before, after) = (survey.interval(counts), survey.turned(turn).times(1001).interval(counts))
  expect (before is none) == (after is none)
  if before is some(from) and after is some(to) {
    expect survey.distance(from.start + F64(turn), to.start) < 1e-9
    expect survey.distance(from.end + F64(turn), to.end) < 1e-9
  }
}

// Each position's chance under a wave. At a depth of 1, the lowest rate with any exposure is 0.
fn Survey.wave_chances(self, peak: F64, depth: F64) -> List<F64> {
  lowest = @cosines(peak).min() else panic("there are positions")
  @chances_at(@cosines(peak).map(cosine => 1.0 - depth + depth * (cosine - lowest)))
}

fn Survey.chances_at(self, rates: [F64]) -> List<F64> {
  total = math.dot(@chances(), rates)
  List.filled_by(
    rates.size,
    index => F64(@exposures[index]) / F64(@exposures.sum()) * rates[index] / total,
  )
}

fn Survey.expect_peak_is_held(self, peak: F64, ways: [(List<Int>, F64)]) {
  expect total_chance(ways).is_near(1.0, 1e-4)
  expect_few_misses(ways, (counts, confidence) => {
    interval = @interval(counts, confidence) else return true
    interval.holds(peak)
  })
}

fn Survey.chance_of_interval(self, ways: [(List<Int>, F64)]) -> F64 {
  chance_that(ways, counts => @interval(counts) is not none)
}

test "a faint wave in many births usually gets an interval, which seldom misses" {
  chances = months().chances_at(months().cosines(3.0).map(cosine => 10.0 + cosine))
  ways = drawn_ways(chances, 2000, 3000)
  months().expect_peak_is_held(3.0, ways)
  expect months().chance_of_interval(ways) >= 0.7
}

test "a hundred crashes nearly always get an interval, which seldom misses" {
  chances = traffic().chances_at(traffic().cosines(4.0).map(cosine => 30.0 + 20.0 * cosine))
  ways = drawn_ways(chances, 100, 3000)
  traffic().expect_peak_is_held(4.0, ways)
  expect traffic().chance_of_interval(ways) >= 0.9
}

test "an interval seldom misses the peak of a wave of any depth" {
  set_time_limit(120s)
  survey = each(months(), traffic(), daylight(), vane(), rare_third(), roads(), even_day())
  (depth, count) = (each(0.05, 0.4, 1.0), each(10, 100, 100_000))
  peak = survey.period() * each(0.1, 0.65)
  survey.expect_peak_is_held(peak, drawn_ways(survey.wave_chances(peak, depth), count, 1000))
}

test "an interval seldom misses where exposure has a long tail" {
  set_time_limit(120s)
  survey = long_tailed(each(1.0, 4.0), each(false, true))
  (peak, count) = (each(2.5, 20.0, 38.0), each(10, 100, 10_000))
  survey.expect_peak_is_held(peak, drawn_ways(survey.wave_chances(peak, 1.0), count, 500))
}

test "by exact chances, an interval seldom misses on three uneven positions" {
  set_time_limit(120s)
  exposures = each([303, 509, 188], [1000, 1000, 1], [1000, 30, 3], [1, 100_000, 100])
  survey = spaced(360, each(2, 100, 170), exposures)
  peak = each(1.5, 60.0, 205.0, 300.0)
  for count in [10, 16, 40] {
    survey.expect_peak_is_held(peak, ways_to_fall(survey.wave_chances(peak, 1.0), count))
  }
}

// The rate at the far position is thousands of times the others', yet it often has no observation.
test "an interval allows for a rare position that the sample missed" {
  set_time_limit(120s)
  survey = Survey {
    cycle: Cycle(3600),
    positions: [0, 10, 1800],
    exposures: [1_000_000, 1_000_000, each(1, 3, 10)],
  }

  peak = each(1500.0, 1700.0, 1790.0)
  survey.expect_peak_is_held(peak, ways_to_fall(survey.wave_chances(peak, 1.0), 200))
}

// The estimate is often half a cycle away, and the interval then ends just past the true peak.
test "rounding doesn't cause misses when exposure covers a speck of a huge cycle" {
  (length, peak) = (each(1 << 62, 999_999_999_999_999_989), each(980.0, 1020.0))
  survey = spaced(length, 1, [1, 1, 1]).turned(999)
  chances = survey.chances_at(survey.positions.map(at => 500.0 - (F64(at) - peak).powi(2)))
  ways = drawn_ways(chances, 2000, 500)
  survey.expect_peak_is_held(peak, ways)
  expect survey.chance_of_interval(ways) >= 0.9
}
