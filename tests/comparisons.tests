import circular { Cycle, Sample, compare_means, compare_spreads, mean_difference }
import random
import ./helpers { draw_times, hours }

test "tight groups get Welch's t test, even across 0" {
  cycle = Cycle(Int.max_value())
  found = compare_means([Sample(cycle, [-3, -2, -1, 0, 1]), Sample(cycle, [-1, 0, 1, 2, 3])])
  expect found.statistic.is_near(4.0, 1e-9)  // That's t = 2, with 8 degrees of freedom.
  expect found.p_value.is_near(0.080516, 1e-6)
}

test "a difference in means goes the short way round" {
  (early, late) = (hours([22, 23, 23, 0]), hours([0, 1, 1, 2]))
  expect mean_difference(early, late).shift.is_near(2.0, 1e-9)
  expect mean_difference(late, early).shift.is_near(-2.0, 1e-9)
  own_margin = early.mean_interval()?.margin else panic("expected an interval")
  expect mean_difference(early, late).margin.is_near(own_margin * 2.0.sqrt(), 1e-9)
}

test "spreads are compared wherever the groups are" {
  tight = Sample.weighted(Cycle(24), [(23, 10), (0, 20), (1, 10)])
  moved = Sample.weighted(Cycle(24), [(8, 10), (9, 20), (10, 10)])
  balanced = Sample.weighted(Cycle(24), [(0, 20), (12, 20)])
  constant = Sample.weighted(Cycle(24), [(5, 40)])
  expect compare_spreads([tight, moved]).p_value.is_near(1.0, 1e-9)
  expect compare_spreads([tight, balanced]).p_value < 1e-6
  expect compare_spreads([tight, constant]).p_value < 0.01
}

test "groups that can't be compared are refused" {
  night = hours([23, 0, 0, 1])
  axes = Sample(Cycle(24, :same), [23, 0, 0, 1])
  expect compare_means([]) fails :too_few_groups
  expect compare_spreads([night]) fails :too_few_groups
  expect compare_means([night, axes]) fails :different_cycles
  expect mean_difference(night, axes) fails :different_cycles
  expect mean_difference(night, night, 95.0) fails :confidence_out_of_range
  expect compare_means([night, hours([0, 12])]) fails :no_clear_mean(1)
  expect mean_difference(hours([0, 7, 15]), night) fails :no_clear_mean(0)
  expect compare_spreads([night, hours([3])]) fails :single_observation(1)
}

const group_sizes: List<List<Size>> = [[10, 10], [10, 60], [30, 30, 30], [100, 100]]

test "groups with one mean rarely seem to differ in it, whatever their spreads" {
  sizes = each(group_sizes)
  var rng = random.new(4), alarms = 0
  for _ in 0..1000 {
    groups =
      List.filled_by(sizes.size, at => draw_times(edit rng, sizes[at], 0.0, 2.0 / F64(at + 1)))
    if compare_means(groups).p_value < 0.05 { alarms += 1 }
  }

  expect 25 <= alarms <= 80
}

test "groups with one spread rarely seem to differ in it, whatever their means" {
  sizes = each(group_sizes)
  deviation = each(0.5, 4.0)
  var rng = random.new(5), alarms = 0
  for _ in 0..1000 {
    groups =
      List.filled_by(sizes.size, at => draw_times(edit rng, sizes[at], F64(7 * at), deviation))
    if compare_spreads(groups).p_value < 0.05 { alarms += 1 }
  }

  expect 25 <= alarms <= 80
}
