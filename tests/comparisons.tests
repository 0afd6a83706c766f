// The comparisons of particular groups. How often they err is in comparison_chances.tests.
import circular {
  Cycle, Sample, TestResult, compare_distributions, compare_means, compare_spreads, mean_difference,
}
import random
import ./helpers {
  Small, SmallPosition, agrees, day_of, flat_day_plus, has_digits, hours, rounds_to,
}

fn TestResult.expect_about(self, statistic: F64, p_value: F64) {
  expect rounds_to(@statistic, statistic) and has_digits(@p_value, p_value)
}

// All the comparisons

test "three mornings are compared in mean, in spread and in distribution" {
  groups = [
    day_of([(6, 10), (7, 25), (8, 10), (9, 5)]),
    day_of([(5, 4), (6, 8), (7, 10), (8, 10), (9, 6), (11, 2)]),
    day_of([(7, 12), (8, 14), (9, 4)]),
  ]

  compare_means(groups).expect_about(4.6132, 0.08882)
  compare_spreads(groups).expect_about(11.3725, 0.001245)
  compare_distributions(groups).expect_about(19.5140, 0.0006252)
  compare_spreads(groups + [day_of([(7, 20)])]).expect_about(10.0531, 0.00003322)
}

test "groups that can't be compared are refused" {
  night = hours([23, 0, 0, 1])
  axes = Sample(Cycle(24, :same), [23, 0, 0, 1])
  expect compare_means([]) fails :too_few_groups
  expect compare_spreads([night]) fails :too_few_groups
  expect compare_means([night, axes]) fails :different_cycles
  expect compare_distributions([night, axes]) fails :different_cycles
  expect mean_difference(night, axes) fails :different_cycles
  expect mean_difference(night, night, 95.0) fails :confidence_out_of_range
  expect compare_means([night, hours([0, 12])]) fails :no_clear_mean(1)
  expect mean_difference(hours([0, 7, 15]), night) fails :no_clear_mean(0)
  expect compare_spreads([night, hours([3])]) fails :single_observation(1)
}

// README.md warns of this with these figures.
test "a tiny group weakens a comparison of large ones" {
  (peaked, hollow) =
    (day_of([(0, 250), (1, 500), (2, 250)]), day_of([(0, 400), (1, 200), (2, 400)]))
  expect compare_spreads([peaked, hollow]).p_value.is_near(8e-38, 0.5e-38)
  expect rounds_to(compare_spreads([peaked, hollow, hours([1, 2])]).p_value, 0.0052)

  later = day_of([(1, 250), (2, 500), (3, 250)])
  expect compare_means([peaked, later]).p_value < 1e-100
  expect compare_means([peaked, later, hours([1, 1, 2])]).p_value > 1e-7
}

// Means

test "tight groups get Welch's statistic and the pooled groups' p-value, even across 0" {
  cycle = Cycle(Int.max_value())
  found = compare_means([Sample(cycle, [-3, -2, -1, 0, 1]), Sample(cycle, [-1, 0, 1, 2, 3])])
  expect found.statistic.is_near(4.0, 1e-9)  // That's t = 2, for which Welch's p is 0.080516.

  // A third of the pooled variance lies between the groups, so chi-square is (10 - 1) / 3.
  expect found.p_value.is_near(0.083265, 1e-6)
}

test "a small wide group gets Welch's p-value, which is the larger" {
  cycle = Cycle(Int.max_value())
  found = compare_means([Sample(cycle, [0, 1, 2, 3, 4]), Sample.weighted(cycle, [(0, 1 << 50)])])
  expect found.statistic.is_near(8.0, 1e-9)  // That's t squared, with 4 degrees of freedom.
  expect found.p_value.is_near(0.047421, 1e-6)
}

fn lopsided_thousand() -> Sample { day_of([(0, 900), (8, 100)]) }

test "a few values that missed a second peak don't differ in mean" {
  // Ten drawn from the thousand are all at hour 0 about 35 times in 100, and twenty 12 times.
  few = day_of([(0, each(10, 20))])
  expect compare_means([few, lopsided_thousand()]).p_value >= 0.05
}

test "a thousand values without the second peak do differ in mean" {
  expect compare_means([day_of([(0, 1000)]), lopsided_thousand()]).p_value < 1e-6
}

test "groups that are far apart differ in mean, even if together they cancel out" {
  centers: List<List<Int>> = [[0, 6], [0, 11], [0, 12], [0, 8, 16], [0, 0, 12]]
  groups = each(centers).map(hour => day_of([(hour - 1, 3), (hour, 4), (hour + 1, 3)]))
  expect compare_means(groups).p_value < 0.001
}

test "groups that face opposite ways get their p-value from their whole vectors" {
  groups = [0, 12].map(hour => day_of([(hour - 1, 3), (hour, 4), (hour + 1, 3)]))
  compare_means(groups).expect_about(859.4426, 0.00009783)
}

test "a shift is found in groups that have a second peak opposite the first" {
  groups = [0, 1].map(hour => day_of([(hour, 80), (hour + 12, 20)]))
  expect compare_means(groups).p_value < 1e-6
}

test "a mean that's barely there can't certainly differ from another" {
  // Rayleigh's test finds this mean, but two equal peaks split as unevenly about 6 times in 100.
  faint = day_of([(12, 60), (0, 40)])
  tight = day_of([(23, 100), (0, 100), (1, 100)])
  expect faint.rayleigh_test().p_value < 0.05
  expect compare_means([faint, tight]).p_value > 0.05
  expect mean_difference(faint, tight).margin == 12.0
}

// The difference between two means

test "a difference in means goes the short way round" {
  (early, late) = (hours([22, 23, 23, 0]), hours([0, 1, 1, 2]))
  expect mean_difference(early, late).shift.is_near(2.0, 1e-9)
  expect mean_difference(late, early).shift.is_near(-2.0, 1e-9)
  own_margin = early.mean_interval()?.margin else panic("expected an interval")
  expect mean_difference(early, late).margin.is_near(own_margin * 2.0.sqrt(), 1e-9)
}

test "axes get the same difference as directions on half their cycle" {
  cycle = each(Cycle(360, :same), Cycle(180))
  from = Sample.weighted(cycle, [(170, 3), (0, 4), (185, 3), (20, 2)])
  found = mean_difference(from, Sample.weighted(cycle, [(150, 4), (340, 5), (165, 3)]))
  expect rounds_to(found.shift, -24.0428) and rounds_to(found.margin, 8.1351)
}

test "the margin doesn't rule out 0 for a few values that missed a second peak" {
  found = mean_difference(day_of([(0, each(10, 20))]), lopsided_thousand())
  expect rounds_to(found.shift, 0.3878) and found.margin > found.shift
}

test "the margin is narrow for a thousand values without the second peak" {
  expect mean_difference(day_of([(0, 1000)]), lopsided_thousand()).margin < 0.2
}

test "a small tight group takes its margin from Student's pooled interval" {
  cycle = Cycle(Int.max_value())
  (few, many) = (Sample(cycle, [-1, 1]), Sample.weighted(cycle, [(490, 5), (510, 5)]))

  // The pooled variance is 1002 / 10, and t is 2.228139 for 10 degrees of freedom.
  expected = 2.228139 * (100.2 * (1.0 / 2.0 + 1.0 / 10.0)).sqrt()
  expect mean_difference(few, many).margin.is_near(expected, 1e-5)
}

test "the margin is half the cycle if a few values of the larger group's shape could point any way" {
  faint = day_of([(0, 400), (8, 300), (16, 300)])
  expect mean_difference(day_of([(6, 10)]), faint).margin == 12.0
}

// Which means are compared

fn alarms() -> Sample { day_of([(6, 4), (7, 12), (8, 4)]) }

test "a nearly flat day's mean isn't compared, though its distribution is" {
  expect compare_means([alarms(), flat_day_plus(16)]) fails :no_clear_mean(1)
  expect compare_distributions([alarms(), flat_day_plus(16)]).p_value < 1e-6
  expect rounds_to(compare_means([alarms(), flat_day_plus(20)]).p_value, 0.0418)
}

test "a mean that a flat day could have given isn't compared" {
  // About 7 in 100 flat samples of this size lean as far as this one does, in some direction.
  faint =
    day_of(List.filled_by(24, hour => (Int(hour), if hour == 12 { 42 } else { 10 })) + [(0, 5)])
  tight = day_of([(23, 100), (0, 100), (1, 100)])
  expect faint.rayleigh_test().p_value > 0.05
  expect compare_means([faint, tight]) fails :no_clear_mean(0)
  expect mean_difference(faint, tight) fails :no_clear_mean(0)
}

test "a difference needs both means to be clear at its own confidence" {
  found = mean_difference(alarms(), flat_day_plus(23))
  expect rounds_to(found.shift, -7.0) and rounds_to(found.margin, 4.1582)
  expect mean_difference(alarms(), flat_day_plus(23), 0.99) fails :no_clear_mean(1)
}

test "a comparison refuses the first group whose mean has no interval, and no other" (
  first: Small,
  others: [Small; 2],
) {
  groups = [first, others[0], others[1]].map(small => {
    Small { ..first, first: small.first, rest: small.rest }.sample()
  })

  match groups.find_where(group => group.mean_interval() is none) {
    some(index) => {
      expect compare_means(groups) fails :no_clear_mean(at) and at == index
    }
    none => { _ = compare_means(groups) }
  }

  confidence = each(0.5, 0.95, 0.99)
  match groups[..2].find_where(group => group.mean_interval(confidence) is none) {
    some(index) => {
      expect mean_difference(groups[0], groups[1], confidence) fails :no_clear_mean(at)
        and at == index
    }
    none => { _ = mean_difference(groups[0], groups[1], confidence) }
  }
}

// Spreads

test "spreads are compared wherever the groups are" {
  tight = Sample.weighted(Cycle(24), [(23, 10), (0, 20), (1, 10)])
  moved = Sample.weighted(Cycle(24), [(8, 10), (9, 20), (10, 10)])
  balanced = Sample.weighted(Cycle(24), [(0, 20), (12, 20)])
  constant = Sample.weighted(Cycle(24), [(5, 40)])
  expect compare_spreads([tight, moved]).p_value.is_near(1.0, 1e-9)
  expect compare_spreads([tight, balanced]).p_value < 1e-6
  expect compare_spreads([tight, constant]).p_value < 0.01
}

test "a group with no spread doesn't differ from another just by being smaller" {
  small = Sample.weighted(Cycle(24), [(5, 20)])
  huge = Sample.weighted(Cycle(24), [(9, 1_000_000_000), (10, each(0, 1, 50))])
  expect compare_spreads([small, huge]).p_value.is_near(1.0, 1e-9)
}

test "groups whose values all agree don't differ in spread" {
  found = compare_spreads([day_of([(7, 5)]), day_of([(19, 40)]), day_of([(3, 2)])])
  expect found == TestResult { statistic: 0.0, p_value: 1.0 }
}

fn hundred_bedtimes(times: Int = 1) -> Sample {
  counts = [(21, 2), (22, 10), (23, 16), (0, 41), (1, 19), (2, 11), (3, 1)]
  day_of(counts.map(((hour, count)) => (hour, count * times)))
}

test "ten bedtimes at two hours aren't certainly tighter than a hundred others" {
  // Ten of the hundred are as tight as five and five about 12 times in 1,000.
  ten = day_of(each([(0, 5), (1, 5)], [(0, 6), (1, 4)]))
  expect compare_spreads([ten, hundred_bedtimes()]).p_value >= 0.001
}

test "four hundred bedtimes at two hours are tighter than four hundred others" {
  expect compare_spreads([day_of([(0, 200), (1, 200)]), hundred_bedtimes(times: 4)]).p_value < 1e-6
}

test "large groups that are equally far from their medians on average can differ in spread" {
  near = day_of([(23, 250), (0, 500), (1, 250)])
  far = day_of([(19, 50), (0, 900), (5, 50)])
  expect compare_spreads([near, far]).p_value < 1e-6
}

// Distributions

test "without ties, distributions are compared by the textbook statistic" {
  first = Sample(Cycle(360), [35, 45, 50, 55, 60, 70, 85, 95, 105, 120])
  second = Sample(Cycle(360), [75, 80, 90, 100, 110, 130, 135, 140, 150, 160, 165])
  found = compare_distributions([first, second])
  expect agrees(found.statistic, 3.67827003589) and agrees(found.p_value, 0.158954859761)
}

test "on up to three positions, that statistic is Pearson's chi-square times (n - 1) / n" {
  expect compare_distributions([hours([5, 5]), hours([5])]).p_value == 1.0
  expect agrees(compare_distributions([hours([1, 1, 1, 2]), hours([1, 2, 2, 2])]).statistic, 1.75)

  shared_weight = each(10, 4_000_000_000_000_000_000)
  first = Sample.weighted(Cycle(24), [(0, 8), (1, shared_weight), (2, 2)])
  second = Sample.weighted(Cycle(24), [(0, 2), (1, shared_weight), (2, 8)])
  expected = 7.2 * (1.0 - 1.0 / F64(2 * shared_weight + 20))
  expect agrees(compare_distributions([first, second]).statistic, expected)
}

test "one late alarm isn't a difference in distributions" {
  few = day_of([(7, 9), (8, 1)])

  // It falls in the small group by chance 10 times in 1,010, or 10 times in 110.
  expect 0.004 <= compare_distributions([few, day_of([(7, 1000)])]).p_value <= 0.05
  expect compare_distributions([few, day_of([(7, 100)])]).p_value >= 0.04
}

test "fifty late alarms are a difference in distributions" {
  expect compare_distributions([day_of([(7, 450), (8, 50)]), day_of([(7, 5000)])]).p_value < 1e-6
}

test "groups whose two rush hours never meet differ in distribution" {
  rush = day_of([(7, 1000), (19, 1000)])
  other = each([(1, 1000), (13, 1000)], List.filled_by(24, hour => (Int(hour), 100)))
  expect compare_distributions([rush, day_of(other)]).p_value < 1e-6
}

test "rush hours that take turns get a small p-value, though the statistic can't see them" {
  groups = [day_of([(7, 12), (19, 12)]), day_of([(1, 12), (13, 12)])]
  compare_distributions(groups).expect_about(0.0, 7.099e-11)
}

fn share_at(small: Small, position: Int) -> F64 {
  observations = small.observations()
  here = observations.filter(((at, _)) => small.halves_forward(at, position) == 0)
  F64(here.sum(((_, weight)) => weight)) / F64(observations.sum(((_, weight)) => weight))
}

// A group whose pattern comes round several times in a cycle, each time with a huge weight.
fn repeated(small: Small, times: Int) -> Sample {
  observations = small.observations().flat_map(((position, weight)) => {
    List.filled_by(times, lap => (position + lap * small.length, weight << 40))
  })

  Sample.weighted(Cycle(small.length * times), observations)
}

test "huge groups differ in distribution exactly when their shares do, whatever their shapes" (
  one: Small,
  other: Small,
) {
  first = Small { ..one, opposites: :different }
  second = Small { ..other, length: first.length, opposites: :different }
  times = each(1..=4)
  p_value = compare_distributions([repeated(first, times), repeated(second, times)]).p_value
  if first.directions().all(at => share_at(first, at) == share_at(second, at)) {
    expect p_value > 0.99
  } else {
    expect p_value < 1e-6
  }
}

// Order and rotation

test "rotating or swapping groups changes no comparison of distributions" (
  first: Small,
  other: Small,
  turn: SmallPosition,
) {
  second = Small { ..other, length: first.length, opposites: first.opposites }
  before = compare_distributions([first.sample(), second.sample()])
  after = compare_distributions([second.sample(turned_by: turn), first.sample(turned_by: turn)])
  expect before.statistic.is_near(after.statistic, 1e-9) and 0.0 <= before.p_value <= 1.0
}

test "the order and the rotation of several groups change neither p-value" (
  first: Small,
  others: [Small; 2],
  turn: SmallPosition,
) {
  // A second observation in each group lets their spreads be compared.
  smalls = [first, others[0], others[1]].map(small => {
    Small { ..first, first: small.first, rest: small.rest + [(0, 1)] }
  })

  before = smalls.map(small => small.sample())
  after = [2, 0, 1].map(index => smalls[index].sample(turned_by: turn))
  expect agrees(compare_distributions(after).p_value, compare_distributions(before).p_value)
  expect agrees(compare_spreads(after).p_value, compare_spreads(before).p_value)

  // For spreads, the groups needn't even turn together.
  apart = [0, 1, 2].map(index => smalls[index].sample(turned_by: index * turn))
  expect agrees(compare_spreads(apart).p_value, compare_spreads(before).p_value)
}

test "order and rotation change no comparison of means, and moving one group no margin" (
  first: Small,
  others: [Small; 2],
  turn: SmallPosition,
) {
  // A heavy first position gives each group a clear mean, unless the rest outweigh it.
  smalls = [first, others[0], others[1]].map(small => {
    Small { ..first, first: small.first, rest: small.rest + List.filled(4, (small.first, 3)) }
  })

  before = smalls.map(small => small.sample())
  if before.any(group => group.mean_interval() is none) { return }
  after = [2, 0, 1].map(index => smalls[index].sample(turned_by: turn))
  expect compare_means(after).p_value.is_near(compare_means(before).p_value, 1e-7)

  margin = mean_difference(before[0], before[1]).margin
  expect agrees(mean_difference(after[2], after[1]).margin, margin)
  expect agrees(mean_difference(before[0], after[2]).margin, margin)
}

test "order and rotation change no p-value for faint means that cancel each other out" {
  shape = [(17, 19), (19, 11), (6, 16), (16, 20), (13, 1)]
  orders: List<List<Int>> = [[13, 19, 25, 31], [24, 30, 18, 12], [0, 12, 6, 18], [5, 23, 17, 11]]
  var p_values = List<F64>()
  for turns in orders {
    groups = turns.map(turn => day_of(shape.map(((hour, count)) => (hour + turn, count))))
    p_values.push(compare_means(groups).p_value)
  }

  expect p_values.all(p_value => agrees(p_value, p_values[0]))
}
