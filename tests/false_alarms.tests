// How often the comparisons find a difference between groups that come from one distribution, and
// how often a margin misses their true shift.
import circular {
  Cycle, Sample, compare_distributions, compare_means, compare_spreads, mean_difference,
}
import random { Rng }
import ./chances { chance_below, expect_few_alarms, expect_few_misses, measured, seeded }
import ./helpers { day_of, draw_times }

type Population =
  | whole_hours(F64, F64)   // The center and the standard deviation of a normal distribution.
  | short_cycle(List<F64>)  // How likely each position is.
  | strays(F64)             // This share is anywhere, and the rest within minutes of midnight.
  | two_peaks(F64)          // This share is within minutes of 8:00, and the rest of midnight.
  | long_tail
  | late_arrivals        // Minutes of the day, exponential with a mean of 60.
  | commuters(F64, F64)  // This share is near this minute, and the rest near minute 480.

fn Population.length(self) -> Int {
  match self {
    :whole_hours(_, _) => 24
    :short_cycle(odds) => odds.size
    :strays(_) | :two_peaks(_) | :long_tail => 86_400
    :late_arrivals | :commuters(_, _) => 1440
  }
}

fn Population.draw_one(self, edit rng: Rng) -> Int {
  position = match self {
    :whole_hours(center, deviation) => center + deviation * rng.normal()
    :short_cycle(odds) => F64(rng.weighted(odds) else panic("the odds are positive"))
    :strays(share) => if rng.chance(share) { 86_400.0 * rng.float() } else { 180.0 * rng.normal() }
    :two_peaks(share) => 180.0 * rng.normal() + if rng.chance(share) { 28_800.0 } else { 0.0 }
    :long_tail => 600.0 * rng.normal().exp()
    :late_arrivals => -60.0 * (1.0 - rng.float()).ln()
    :commuters(share, minute) => 45.0 * rng.normal()
      + if rng.chance(share) { minute } else { 480.0 }
  }

  position.round().to_int() else panic("it's finite")
}

fn Population.draw(self, edit rng: Rng, count: Size, shift: Int = 0) -> Sample {
  Sample(Cycle(@length()), List.filled_by(count, _ => @draw_one(edit rng) + shift))
}

const populations: List<Population> = [
  :whole_hours(0.0, 0.2),
  :whole_hours(0.0, 0.25),
  :whole_hours(0.0, 0.8),
  :whole_hours(0.0, 1.0),
  :whole_hours(0.5, 0.3),
  :short_cycle([0.98, 0.02]),
  :short_cycle([0.6, 0.3, 0.1]),
  :short_cycle([0.35, 0.3, 0.35, 0.0, 0.0, 0.0, 0.0, 0.0]),
  :strays(0.05),
  :two_peaks(0.3),
  :long_tail,
]

const group_sizes: List<List<Size>> = [[10, 10], [10, 100], [10, 30, 60], List.filled(7, 10)]
const draws = 2000

fn drawn_outcomes(
  population: Population,
  sizes: [Size],
  p_value_of: fn([Sample]) -> F64,
) -> List<(F64, F64)> {
  var rng = random.new(7)
  List.filled_by(draws, _ => {
    (p_value_of(sizes.map(size => population.draw(edit rng, size))), 1.0 / F64(draws))
  })
}

test "drawn groups rarely seem to differ in distribution" {
  set_time_limit(120s)
  expect_few_alarms(drawn_outcomes(each(populations), each(group_sizes), groups => {
    compare_distributions(groups).p_value
  }))
}

test "drawn groups rarely seem to differ in spread" {
  set_time_limit(120s)
  expect_few_alarms(drawn_outcomes(each(populations), each(group_sizes), groups => {
    compare_spreads(groups).p_value
  }))
}

// Nine in ten are at hour 0, and the rest at hour 8.
const lopsided_hours =
  Population.short_cycle([0.9] + List.filled(7, 0.0) + [0.1] + List.filled(15, 0.0))

const populations_for_means: List<Population> = populations + [
  lopsided_hours,
  :late_arrivals,
  :commuters(0.3, 1020.0),
  :commuters(0.4, 1200.0),  // The peaks are opposite, so a small group's mean may face backward.
  :whole_hours(0.0, 7.0),   // There's hardly a mean at all.
]

// A refusal isn't an alarm.
fn p_value_for_means(groups: [Sample]) -> F64 {
  compare_means(groups).p_value catch problem {
    if problem is :no_clear_mean(_) { 1.0 } else { panic("{problem}") }
  }
}

test "drawn groups rarely seem to differ in mean" {
  set_time_limit(120s)
  sizes = each(group_sizes + [[20, 200], [10, 10, 200]])
  expect_few_alarms(drawn_outcomes(each(populations_for_means), sizes, p_value_for_means))
}

// The bounds don't cover groups of different shapes. README.md warns of it with this figure.
test "ten values from two peaks seem to differ a third of the time from one peak at their mean" {
  // Nine in ten at minute 0 and the rest at minute 480 have their mean at minute 23.27.
  var rng = random.new(21)
  outcomes = List.filled_by(draws, _ => {
    lopsided = List.filled_by(10, _ => if rng.chance(0.1) { 480 } else { 0 })
    bell = List.filled_by(100, _ => {
      (23.27 + 15.0 * rng.normal()).round().to_int() else panic("it's finite")
    })

    groups = [Sample(Cycle(1440), lopsided), Sample(Cycle(1440), bell)]
    (p_value_for_means(groups), 1.0 / F64(draws))
  })

  expect 0.3 <= chance_below(0.05, outcomes) <= 0.38
}

test "a group for each week of a year rarely seems to differ in mean" {
  set_time_limit(120s)
  population = each(Population.late_arrivals, lopsided_hours, :strays(0.05), :whole_hours(0.0, 1.0))
  expect_few_alarms(drawn_outcomes(population, List.filled(52, 10), p_value_for_means))
}

// Normal values on a cycle of 24, as a size, a center and a standard deviation.
type Bell = (Size, F64, F64)

fn drawn_bells(bells: [Bell], count: Size = draws) -> List<(List<Sample>, F64)> {
  seeded(10, count, (edit rng) => bells.map(((size, center, deviation)) => {
    Population.whole_hours(center, deviation).draw(edit rng, size)
  }))
}

fn bell_outcomes(
  bells: [Bell],
  measure: fn([Sample]) -> F64,
  count: Size = draws,
) -> List<(F64, F64)> {
  measured(drawn_bells(bells, count), groups => measure(groups))
}

const wide_and_tight: List<Bell> = [(10, 0.0, 2.0), (100, 0.0, 0.5)]

test "a small wide group rarely seems to differ in mean from a large tight one" {
  expect_few_alarms(bell_outcomes(wide_and_tight, p_value_for_means))
}

test "many small wide groups rarely seem to differ in mean from a large tight one" {
  set_time_limit(120s)
  (count, deviation) = (each(150, 52, 12, 3), each(1.0, 2.0))
  var rng = random.new(11)
  expect_few_alarms(List.filled_by(draws, _ => {
    wide = List.filled_by(count, _ => draw_times(edit rng, 10, 0.0, deviation))
    (p_value_for_means(wide + [draw_times(edit rng, 500, 0.0, 0.25)]), 1.0 / F64(draws))
  }))
}

// Tight groups beside groups of any width, up to ones that are all but flat.
fn tight_and_wide_bells() -> List<Bell> {
  (tight, wide): (List<Size>, List<Size>) =
    each(([30], [10]), ([30], [30]), ([300], [300]), ([30, 100], [100]), ([100], [30, 100]))

  deviation = each(4.0, 6.0, 8.0, 10.0, 14.0)
  tight.map(size => (size, 0.0, 1.0)) + wide.map(size => (size, 0.0, deviation))
}

test "bell-shaped groups rarely seem to differ in mean, however wide some are" {
  set_time_limit(120s)
  expect_few_alarms(bell_outcomes(tight_and_wide_bells(), p_value_for_means, 6000))
}

test "bell-shaped groups with a real shift usually differ in mean" {
  (first, second, least) = each(
    ((30, 0.0, 1.0), (30, 1.0, 1.0), 0.9),
    ((10, 0.0, 1.0), (100, 1.0, 1.0), 0.62),
    ((10, 0.0, 1.0), (100, 2.0, 2.0), 0.9),
  )

  expect chance_below(0.05, bell_outcomes([first, second], p_value_for_means)) >= least
}

// A refusal isn't a miss.
fn holds_shift(groups: [Sample], confidence: F64, shift: Int = 0) -> Bool {
  found = mean_difference(groups[0], groups[1], confidence) catch problem {
    if problem is :no_clear_mean(_) { return true } else { panic("{problem}") }
  }

  length = F64(groups[0].cycle.length)
  ahead = (found.shift - F64(shift)).floor_mod(length)
  min(ahead, length - ahead) <= found.margin
}

fn expect_shift_is_held(pairs: [(List<Sample>, F64)], shift: Int = 0) {
  expect_few_misses(pairs, (groups, confidence) => holds_shift(groups, confidence, shift))
}

test "a margin rarely misses the shift between drawn groups of one shape" {
  set_time_limit(120s)
  population = each(populations_for_means)
  (first, second, shift) = each((10, 10, 1), (10, 100, 0), (10, 100, 3), (20, 200, 0), (40, 10, 11))
  pairs: List<(List<Sample>, F64)> = seeded(12, draws, (edit rng) => {
    [population.draw(edit rng, first), population.draw(edit rng, second, shift)]
  })

  expect_shift_is_held(pairs, shift)
}

test "a margin rarely misses the shift between a small wide group and a large tight one" {
  expect_shift_is_held(drawn_bells(wide_and_tight))
}

test "a margin rarely misses the shift between bell-shaped groups, however wide one is" {
  set_time_limit(120s)
  bells = tight_and_wide_bells()
  expect_shift_is_held(drawn_bells([bells[0], bells[bells.size - 1]]))
}

test "bell-shaped groups of 30 usually get a narrow margin" {
  margins = bell_outcomes([(30, 0.0, 1.0), (30, 1.0, 1.0)], groups => {
    mean_difference(groups[0], groups[1]).margin
  })

  expect chance_below(0.62, margins) >= 0.5
}

type SmallSize = Int where 10 <= it <= 25
type Hour = Int where 0 <= it < 24
type Rarity = Int where 0 <= it <= 60

// A group of billions at three hours. Each step of rarity makes an hour about 30% less common.
data Crowd { common: Hour, second: (Hour, Rarity), third: (Hour, Rarity) }

fn Crowd.counts(self) -> List<(Int, Int)> {
  [(@common, 0), @second, @third].map(((hour, rarity)) => {
    (hour, (4e9 * 0.7.powi(rarity)).to_int() else panic("it's finite"))
  })
}

// Every group of this size that could be drawn from the crowd, with its exact chance.
fn Crowd.ways_to_draw(self, size: Int) -> List<(Sample, F64)> {
  counts = @counts()
  total = F64(counts.sum(((_, weight)) => weight))
  var ways = List<(Sample, F64)>()
  for first in 0..=size {
    for second in 0..=size - first {
      var drawn = List<(Int, Int)>(), chance = F64(size + 1).gamma()
      for index, count in [first, second, size - first - second] {
        (hour, weight) = counts[index]
        drawn.push((hour, count))
        chance *= (F64(weight) / total).powi(count) / F64(count + 1).gamma()
      }

      ways.push((Sample.weighted(Cycle(24), drawn), chance))
    }
  }

  ways
}

// Pairs the crowd with each of those groups, and so finds what's too rare for a simulation.
fn Crowd.pairs(self, size: Int) -> List<(List<Sample>, F64)> {
  crowd = Sample.weighted(Cycle(24), @counts())
  @ways_to_draw(size).map(((group, chance)) => ([group, crowd], chance))
}

fn Crowd.outcomes(self, size: Int, measure: fn([Sample]) -> F64) -> List<(F64, F64)> {
  measured(@pairs(size), groups => measure(groups))
}

test "a few from a crowd rarely seem to differ from it in distribution" (
  crowd: Crowd,
  size: SmallSize,
) {
  expect_few_alarms(crowd.outcomes(size, groups => compare_distributions(groups).p_value))
}

test "a few from a crowd rarely seem to differ from it in spread" (crowd: Crowd, size: SmallSize) {
  expect_few_alarms(crowd.outcomes(size, groups => compare_spreads(groups).p_value))
}

test "a few from a crowd rarely seem to differ from it in mean" (crowd: Crowd, size: SmallSize) {
  expect_few_alarms(crowd.outcomes(size, p_value_for_means))
}

test "a margin rarely rules out 0 for a few from a crowd" (crowd: Crowd, size: SmallSize) {
  expect_shift_is_held(crowd.pairs(size))
}

test "the coarse counts of a few from a crowd don't pass for a difference in distribution" {
  (crowd, size) = each(
    (Crowd { common: 0, second: (20, 20), third: (20, 14) }, 12),  // A rare hour turns up once.
    (Crowd { common: 0, second: (0, 20), third: (1, 1) }, 17),     // Two hours are nearly even.
  )

  expect_few_alarms(crowd.outcomes(size, groups => compare_distributions(groups).p_value))
}

test "a crowd whose median is nearly tied doesn't seem to differ in spread from a few of its own" {
  crowd = Crowd { common: 0, second: (1, 2), third: (3, each(1, 2)) }
  size = each(10..=13)
  expect_few_alarms(crowd.outcomes(size, groups => compare_spreads(groups).p_value))
}

test "groups of 30 whose centers are a standard deviation apart usually differ in distribution" {
  var rng = random.new(8), found = 0
  for _ in 0..draws {
    groups = [0.0, 1.0].map(center => Population.whole_hours(center, 1.0).draw(edit rng, 30))
    if compare_distributions(groups).p_value < 0.05 { found += 1 }
  }

  expect found * 100 >= 58 * draws
}

test "groups of 30, one twice as wide as the other, usually differ in spread" {
  var rng = random.new(9), found = 0
  for _ in 0..draws {
    groups = [1.0, 2.0].map(deviation => Population.whole_hours(0.0, deviation).draw(edit rng, 30))
    if compare_spreads(groups).p_value < 0.05 { found += 1 }
  }

  expect found * 100 >= 85 * draws
}

// Thousands of small groups from the crowd, in which each way to draw one turns up as often as its
// chance says. Nothing in them is luck, so they mustn't get a small p-value.
fn Crowd.typical_groups(self, size: Int) -> List<Sample> {
  @ways_to_draw(size).flat_map(((group, chance)) => {
    List.filled((3000.0 * chance).round().to_int_clamped(0, 3000), group)
  })
}

type Commonness = Int where 0 <= it <= 4

test "thousands of typical groups don't differ from the crowd that they came from" (
  second: (Hour, Commonness),
  third: (Hour, Commonness),
  size: SmallSize,
) {
  set_time_limit(120s)
  crowd = Crowd { common: 0, second: (second.0, second.1), third: (third.0, third.1) }
  groups = crowd.typical_groups(size) + [Sample.weighted(Cycle(24), crowd.counts())]
  expect compare_spreads(groups).p_value >= 0.05
  expect compare_distributions(groups).p_value >= 0.05
  expect p_value_for_means(groups) >= 0.05
}

test "tens of thousands of coarse groups rarely differ in mean from a large tight one" {
  set_time_limit(120s)
  bells: List<Bell> = List.filled(30_000, (10, 0.5, 0.5)) + [(300_000, 0.5, 0.2)]
  expect chance_below(0.05, bell_outcomes(bells, p_value_for_means, 8)) <= 0.125
}

test "a real difference among a year of weekly groups is usually found" {
  set_time_limit(120s)
  usual: List<Bell> = List.filled(39, (10, 0.0, 1.0))
  later = bell_outcomes(usual + List.filled(13, (10, 1.0, 1.0)), p_value_for_means, 200)
  wider = bell_outcomes(
    usual + List.filled(13, (10, 0.0, 2.5)),
    groups => compare_spreads(groups).p_value,
    200,
  )
  expect chance_below(0.05, later) >= 0.9 and chance_below(0.05, wider) >= 0.9
}

test "the coarse counts of a few from a crowd don't pass for a difference in mean" {
  crowd = Crowd { common: 2, second: (0, 17), third: (17, 1) }
  expect_few_alarms(crowd.outcomes(17, p_value_for_means))
}

// Coarse counts are worst where they only just reach a level on both sides. That's when the count
// that's expected is whole or ends in a half, so this tries each such split of a crowd.
test "a few from a crowd at two hours keep the bounds for means, at the worst splits" {
  set_time_limit(120s)
  (size, hour) = (each(10..=40), each(1, 9))
  for halves in 1..=size {
    crowd = day_of([(0, (2 * size - halves) << 30), (hour, halves << 30)])
    share = F64(halves) / F64(2 * size)
    ways: List<(List<Sample>, F64)> = List.filled_by(size + 1, count => {
      orders = F64(size + 1).gamma() / F64(count + 1).gamma() / F64(size - count + 1).gamma()
      chance = orders * share.powi(count) * (1.0 - share).powi(size - count)
      ([day_of([(0, size - count), (hour, count)]), crowd], chance)
    })

    expect_few_alarms(ways.map(((groups, chance)) => (p_value_for_means(groups), chance)))
    expect_shift_is_held(ways)
  }
}
