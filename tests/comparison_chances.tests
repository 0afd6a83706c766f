// How often the comparisons find a difference, whether or not there is one, and how often a margin
// misses the true shift. The answers for particular groups are in comparisons.tests.
import circular {
  Cycle, Sample, compare_distributions, compare_means, compare_spreads, mean_difference,
}
import ./chances {
  chance_below, chance_that, expect_few_alarms, expect_few_misses, measured,
  most_alarms_at_5_percent, seeded, total_chance,
}
import ./populations {
  Peak, Population, Source, diffuse, drawn_groups, flat, long_tail, lopsided_hours, one_peak, sharp,
  times_of_day, whole_hours, with_weights,
}

// What the groups are drawn from

// In seconds of the day. This percentage has the other peak, and the rest are within minutes of
// midnight.
fn near_midnight_but(percent: Int, other: Peak) -> Population {
  usual = Peak { weight: 100 - percent, shape: :bell(180.0) }
  Population { length: 86_400, peaks: [usual, Peak { ..other, weight: percent }] }
}

// This percentage is near this minute of the day, and the rest are near minute 480.
fn commuters(percent: Int, minute: F64) -> Population {
  usual = Peak { at: 480.0, weight: 100 - percent, shape: :bell(45.0) }
  Population { length: 1440, peaks: [usual, Peak { ..usual, at: minute, weight: percent }] }
}

const strays = near_midnight_but(5, Peak { shape: :flat })
const late_arrivals = one_peak(1440, :exponential(60.0))

const usual_populations: List<Population> = [
  whole_hours(0.0, 0.2),
  whole_hours(0.0, 0.25),
  whole_hours(0.0, 0.8),
  whole_hours(0.0, 1.0),
  whole_hours(0.5, 0.3),
  with_weights([98, 2]),
  with_weights([60, 30, 10]),
  sharp(8, [(0, 35), (1, 30), (2, 35)]),
  strays,
  near_midnight_but(30, Peak { at: 28_800.0, shape: :bell(180.0) }),
  long_tail,
]

const populations_for_means: List<Population> = usual_populations + [
  lopsided_hours,
  late_arrivals,
  commuters(30, 1020.0),
  commuters(40, 1200.0),  // The peaks are opposite, so a small group's mean may face backward.
  whole_hours(0.0, 7.0),  // There's hardly a mean at all.
]

const group_sizes: List<List<Size>> = [[10, 10], [10, 100], [10, 30, 60], List.filled(7, 10)]
const draws = 2000

const plain_sizes: List<List<Size>> = [[10, 10], [10, 60], [30, 30, 30], [100, 100]]

fn drawn_outcomes(
  population: Population,
  sizes: [Size],
  p_value_of: fn([Sample]) -> F64,
) -> List<(F64, F64)> {
  measured(drawn_groups(population.in_groups(sizes), 7, draws), groups => p_value_of(groups))
}

// Normal values on a cycle of 24, as a size, a center and a standard deviation.
type Bell = (Size, F64, F64)

fn drawn_bells(bells: [Bell], count: Size = draws, seed: Int = 10) -> List<(List<Sample>, F64)> {
  sources: List<Source> =
    bells.map(((size, center, deviation)) => (whole_hours(center, deviation), size))
  drawn_groups(sources, seed, count)
}

fn bell_outcomes(
  bells: [Bell],
  measure: fn([Sample]) -> F64,
  count: Size = draws,
) -> List<(F64, F64)> {
  measured(drawn_bells(bells, count), groups => measure(groups))
}

const wide_and_tight: List<Bell> = [(10, 0.0, 2.0), (100, 0.0, 0.5)]

// Tight groups beside groups of any width, up to ones that are all but flat.
fn tight_and_wide_bells() -> List<Bell> {
  (tight, wide): (List<Size>, List<Size>) =
    each(([30], [10]), ([30], [30]), ([300], [300]), ([30, 100], [100]), ([100], [30, 100]))

  deviation = each(4.0, 6.0, 8.0, 10.0, 14.0)
  tight.map(size => (size, 0.0, 1.0)) + wide.map(size => (size, 0.0, deviation))
}

type SmallSize = Int where 10 <= it <= 25
type Hour = Int where 0 <= it < 24
type Rarity = Int where 0 <= it <= 60

// A group of billions at three hours. Each step of rarity makes an hour about 30% less common.
data Crowd { common: Hour, second: (Hour, Rarity), third: (Hour, Rarity) }

fn Crowd.population(self) -> Population {
  sharp(24, [(@common, 0), @second, @third].map(((hour, rarity)) => {
    (hour, (4e9 * 0.7.powi(rarity)).to_int() else panic("it's finite"))
  }))
}

// Pairs a whole population with every group of this size that could be drawn from it, and so finds
// what's too rare for a simulation.
fn pairs_from(population: Population, size: Int) -> List<(List<Sample>, F64)> {
  whole = population.whole()
  population.every_sample(size).map(((group, chance)) => ([group, whole], chance))
}

fn Crowd.outcomes(self, size: Int, measure: fn([Sample]) -> F64) -> List<(F64, F64)> {
  measured(pairs_from(@population(), size), groups => measure(groups))
}

// False alarms for means

// A refusal isn't an alarm.
fn p_value_for_means(groups: [Sample]) -> F64 {
  compare_means(groups).p_value catch problem {
    if problem is :no_clear_mean(_) { 1.0 } else { panic("{problem}") }
  }
}

test "groups with one mean rarely seem to differ in it, whatever their spreads" {
  sizes = each(plain_sizes)
  sources: List<Source> =
    List.filled_by(sizes.size, at => (times_of_day(0.0, 2.0 / F64(at + 1)), sizes[at]))
  alarms =
    chance_that(drawn_groups(sources, 4, 1000), groups => compare_means(groups).p_value < 0.05)
  expect 0.025 <= alarms <= most_alarms_at_5_percent
}

test "drawn groups rarely seem to differ in mean" {
  set_time_limit(120s)
  sizes = each(group_sizes + [[20, 200], [10, 10, 200]])
  expect_few_alarms(drawn_outcomes(each(populations_for_means), sizes, p_value_for_means))
}

test "a group for each week of a year rarely seems to differ in mean" {
  set_time_limit(120s)
  population = each(late_arrivals, lopsided_hours, strays, whole_hours(0.0, 1.0))
  expect_few_alarms(drawn_outcomes(population, List.filled(52, 10), p_value_for_means))
}

test "a small wide group rarely seems to differ in mean from a large tight one" {
  expect_few_alarms(bell_outcomes(wide_and_tight, p_value_for_means))
}

test "many small wide groups rarely seem to differ in mean from a large tight one" {
  set_time_limit(120s)
  (count, deviation) = (each(150, 52, 12, 3), each(1.0, 2.0))
  wide = times_of_day(0.0, deviation).in_groups(List.filled(count, 10))
  drawn = drawn_groups(wide + [(times_of_day(0.0, 0.25), 500)], 11, draws)
  expect_few_alarms(measured(drawn, groups => p_value_for_means(groups)))
}

test "bell-shaped groups rarely seem to differ in mean, however wide some are" {
  set_time_limit(120s)
  expect_few_alarms(bell_outcomes(tight_and_wide_bells(), p_value_for_means, 6000))
}

test "tens of thousands of coarse groups rarely differ in mean from a large tight one" {
  set_time_limit(120s)
  bells: List<Bell> = List.filled(30_000, (10, 0.5, 0.5)) + [(300_000, 0.5, 0.2)]
  expect chance_below(0.05, bell_outcomes(bells, p_value_for_means, 8)) <= 0.125
}

test "a few from a crowd rarely seem to differ from it in mean" (crowd: Crowd, size: SmallSize) {
  expect_few_alarms(crowd.outcomes(size, p_value_for_means))
}

test "the coarse counts of a few from a crowd don't pass for a difference in mean" {
  crowd = Crowd { common: 2, second: (0, 17), third: (17, 1) }
  expect_few_alarms(crowd.outcomes(17, p_value_for_means))
}

// The bounds don't cover groups of different shapes. README.md warns of it with this figure.
test "ten values from two peaks seem to differ a third of the time from one peak at their mean" {
  // Nine in ten at minute 0 and the rest at minute 480 have their mean at minute 23.27.
  (lopsided, bell) = (sharp(1440, [(0, 9), (480, 1)]), one_peak(1440, :bell(15.0), 23.27))
  drawn = drawn_groups([(lopsided, 10), (bell, 100)], 21, draws)
  expect 0.3 <= chance_that(drawn, groups => p_value_for_means(groups) < 0.05) <= 0.38
}

// False alarms for spreads

test "groups with one spread rarely seem to differ in it, whatever their means" {
  sizes = each(plain_sizes)
  deviation = each(0.5, 4.0)
  sources: List<Source> =
    List.filled_by(sizes.size, at => (times_of_day(F64(7 * at), deviation), sizes[at]))
  alarms =
    chance_that(drawn_groups(sources, 5, 1000), groups => compare_spreads(groups).p_value < 0.05)
  expect 0.01 <= alarms <= most_alarms_at_5_percent
}

test "drawn groups rarely seem to differ in spread" {
  set_time_limit(120s)
  expect_few_alarms(drawn_outcomes(each(usual_populations), each(group_sizes), groups => {
    compare_spreads(groups).p_value
  }))
}

test "a year of small weekly groups rarely differs in spread from the crowd that they came from" {
  crowd = sharp(24, [(0, 3300), (1, 3600), (2, 3000)])
  years = drawn_groups(crowd.in_groups(List.filled(52, 11)), 19, 300)
  alarms = chance_that(years, weeks => compare_spreads(weeks + [crowd.whole()]).p_value < 0.05)
  expect alarms <= most_alarms_at_5_percent
}

test "a few from a crowd rarely seem to differ from it in spread" (crowd: Crowd, size: SmallSize) {
  expect_few_alarms(crowd.outcomes(size, groups => compare_spreads(groups).p_value))
}

test "a crowd whose median is nearly tied doesn't seem to differ in spread from a few of its own" {
  crowd = Crowd { common: 0, second: (1, 2), third: (3, each(1, 2)) }
  size = each(10..=13)
  expect_few_alarms(crowd.outcomes(size, groups => compare_spreads(groups).p_value))
}

// False alarms for distributions

test "groups from one distribution rarely seem to differ, however many values tie" {
  sizes = each(plain_sizes)
  drawn = drawn_groups(flat(Cycle(each(2, 7, 86_400))).in_groups(sizes), 6, 1000)
  alarms = chance_that(drawn, groups => compare_distributions(groups).p_value < 0.05)
  expect 0.025 <= alarms <= most_alarms_at_5_percent
}

test "drawn groups rarely seem to differ in distribution" {
  set_time_limit(120s)
  expect_few_alarms(drawn_outcomes(each(usual_populations), each(group_sizes), groups => {
    compare_distributions(groups).p_value
  }))
}

test "a few from a crowd rarely seem to differ from it in distribution" (
  crowd: Crowd,
  size: SmallSize,
) {
  expect_few_alarms(crowd.outcomes(size, groups => compare_distributions(groups).p_value))
}

test "the coarse counts of a few from a crowd don't pass for a difference in distribution" {
  (crowd, size) = each(
    (Crowd { common: 0, second: (20, 20), third: (20, 14) }, 12),  // A rare hour turns up once.
    (Crowd { common: 0, second: (0, 20), third: (1, 1) }, 17),     // Two hours are nearly even.
  )

  expect_few_alarms(crowd.outcomes(size, groups => compare_distributions(groups).p_value))
}

// False alarms for all three

// Thousands of small groups from the crowd, in which each way to draw one turns up as often as its
// chance says. Nothing in them is luck, so they mustn't get a small p-value.
fn Crowd.typical_groups(self, size: Int) -> List<Sample> {
  @population().every_sample(size).flat_map(((group, chance)) => {
    List.filled((3000.0 * chance).round().to_int_clamped(0, 3000), group)
  })
}

type Commonness = Int where 0 <= it <= 4

test "thousands of typical groups don't differ from the crowd that they came from" (
  second: (Hour, Commonness),
  third: (Hour, Commonness),
  size: SmallSize,
) {
  set_time_limit(120s)
  crowd = Crowd { common: 0, second: (second.0, second.1), third: (third.0, third.1) }
  groups = crowd.typical_groups(size) + [crowd.population().whole()]
  expect compare_spreads(groups).p_value >= 0.05
  expect compare_distributions(groups).p_value >= 0.05
  expect p_value_for_means(groups) >= 0.05
}

// Misses of a margin

// A refusal isn't a miss.
fn holds_shift(groups: [Sample], confidence: F64, shift: Int = 0) -> Bool {
  found = mean_difference(groups[0], groups[1], confidence) catch problem {
    if problem is :no_clear_mean(_) { return true } else { panic("{problem}") }
  }

  length = F64(groups[0].cycle.length)
  ahead = (found.shift - F64(shift)).floor_mod(length)
  min(ahead, length - ahead) <= found.margin
}

fn expect_shift_is_held(pairs: [(List<Sample>, F64)], shift: Int = 0) {
  expect_few_misses(pairs, (groups, confidence) => holds_shift(groups, confidence, shift))
}

test "a margin rarely misses the shift between drawn groups of one shape" {
  set_time_limit(120s)
  population = each(populations_for_means)
  (first, second, shift) = each((10, 10, 1), (10, 100, 0), (10, 100, 3), (20, 200, 0), (40, 10, 11))
  pairs = drawn_groups([(population, first), (population.shifted(shift), second)], 12, draws)
  expect_shift_is_held(pairs, shift)
}

test "a margin rarely misses the shift between a small wide group and a large tight one" {
  expect_shift_is_held(drawn_bells(wide_and_tight))
}

test "a margin rarely misses the shift between bell-shaped groups, however wide one is" {
  set_time_limit(120s)
  bells = tight_and_wide_bells()
  expect_shift_is_held(drawn_bells([bells[0], bells[bells.size - 1]]))
}

test "a margin rarely rules out 0 for a few from a crowd" (crowd: Crowd, size: SmallSize) {
  expect_shift_is_held(pairs_from(crowd.population(), size))
}

// Coarse counts are worst where they only just reach a level on both sides. That's when the count
// that's expected is whole or ends in a half, so this tries each such split of a crowd.
test "a few from a crowd at two hours keep the bounds for means, at the worst splits" {
  set_time_limit(120s)
  (size, hour) = (each(10..=40), each(1, 9))
  for halves in 1..=size {
    pairs = pairs_from(sharp(24, [(0, (2 * size - halves) << 30), (hour, halves << 30)]), size)
    expect_few_alarms(measured(pairs, groups => p_value_for_means(groups)))
    expect_shift_is_held(pairs)
  }
}

// Means that are barely there

// The draws in which every group has a clear mean. The bounds count every draw, and so hide how
// often these mislead. README.md warns of it with the figures below.
fn answered_draws(sizes: [Size], concentration: F64) -> List<(List<Sample>, F64)> {
  drawn_groups(diffuse(concentration).in_groups(sizes), 16, 20_000)
    .filter(((groups, _)) => { groups.all(group => group.mean_interval() is not none) })
}

// The chance among these draws alone.
fn share_that(answered: [(List<Sample>, F64)], is_counted: fn([Sample]) -> Bool) -> F64 {
  chance_that(answered, groups => is_counted(groups)) / total_chance(answered)
}

fn share_of_alarms(answered: [(List<Sample>, F64)]) -> F64 {
  share_that(answered, groups => compare_means(groups).p_value < 0.05)
}

test "diffuse groups of ten are seldom compared, and a quarter of those seem to differ" {
  set_time_limit(120s)
  answered = answered_draws([10, 10], 0.5)
  expect 0.015 <= total_chance(answered) <= 0.025
  expect 0.2 <= share_of_alarms(answered) <= 0.3
  expect 0.11 <= share_that(answered, groups => not holds_shift(groups, 0.95)) <= 0.17
}

test "groups with no preferred direction usually seem to differ, if they're compared at all" {
  set_time_limit(120s)
  size: Size = each(10, 100)
  expect 0.0015 <= total_chance(answered_draws([size, size], 0.0)) <= 0.0035

  // Those pairs are too few to count alarms in, so groups that got through alone are paired up.
  alone = answered_draws([size], 0.0)
  pairs = List.filled_by(alone.size / 2, at => (alone[2 * at].0 + alone[2 * at + 1].0, alone[at].1))
  expect 0.6 <= share_of_alarms(pairs) <= 0.72
}

test "groups that are usually compared keep the bound among the answers that are given" {
  set_time_limit(120s)
  (size, concentration) = each((10, 2.0), (30, 1.0))
  answered = answered_draws([size, size], concentration)
  expect total_chance(answered) >= 0.82
  expect share_of_alarms(answered) <= most_alarms_at_5_percent
}

// Real differences

test "bell-shaped groups with a real shift usually differ in mean" {
  (first, second, least) = each(
    ((30, 0.0, 1.0), (30, 1.0, 1.0), 0.9),
    ((10, 0.0, 1.0), (100, 1.0, 1.0), 0.62),
    ((10, 0.0, 1.0), (100, 2.0, 2.0), 0.9),
  )

  expect chance_below(0.05, bell_outcomes([first, second], p_value_for_means)) >= least
}

test "bell-shaped groups of 30 usually get a narrow margin" {
  margins = bell_outcomes([(30, 0.0, 1.0), (30, 1.0, 1.0)], groups => {
    mean_difference(groups[0], groups[1]).margin
  })

  expect chance_below(0.62, margins) >= 0.5
}

test "groups of 30, one twice as wide as the other, usually differ in spread" {
  drawn = drawn_bells([(30, 0.0, 1.0), (30, 0.0, 2.0)], seed: 9)
  expect chance_that(drawn, groups => compare_spreads(groups).p_value < 0.05) >= 0.85
}

test "groups of 30 whose centers are a standard deviation apart usually differ in distribution" {
  drawn = drawn_bells([(30, 0.0, 1.0), (30, 1.0, 1.0)], seed: 8)
  expect chance_that(drawn, groups => compare_distributions(groups).p_value < 0.05) >= 0.58
}

test "groups whose peaks take turns, with 20 values in each, nearly always differ in distribution" {
  peaks: Size = each(2, 3, 7, 14)
  cycle = Cycle(1000 * peaks)
  drawn = seeded(17, 200, (edit rng) => [0, 500].map(shift => {
    Sample(cycle, List.filled_by(20 * peaks, _ => 1000 * rng.below(peaks) + shift + rng.below(200)))
  }))

  expect chance_that(drawn, groups => compare_distributions(groups).p_value < 0.05) >= 0.9
}

test "a real difference among a year of weekly groups is usually found" {
  set_time_limit(120s)
  usual: List<Bell> = List.filled(39, (10, 0.0, 1.0))
  later = bell_outcomes(usual + List.filled(13, (10, 1.0, 1.0)), p_value_for_means, 200)
  wider = bell_outcomes(
    usual + List.filled(13, (10, 0.0, 2.5)),
    groups => compare_spreads(groups).p_value,
    200,
  )
  expect chance_below(0.05, later) >= 0.9 and chance_below(0.05, wider) >= 0.9
}
