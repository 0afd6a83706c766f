// Comparisons between independent groups on the same cycle.
part of circular

// Tests whether two or more groups share a mean direction. They may differ in size and spread. The
// statistic is Welch's F. The p-value is small only if shuffling the observations among the groups
// would rarely part their means as far.
//
// A group is refused if its mean has no 95% interval. It has no direction to compare, and the test
// would take its noise for a difference. If groups like yours are often refused, those that get
// through seem to differ far more often than the p-value says.
pub fn compare_means(groups: [Sample]) -> TestResult fails Problem {
  claim if succeeds {
    every group in groups { not group.could_be_noise(0.95) }
  }

  check_groups(groups)
  var means = List<MeanEstimate>()
  for index, group in groups { means.push(clear_mean_of(group, index, 0.95).estimate) }

  (statistic, p_value) = mean_comparison.compare(groups.map(group => group.tally), means)
  TestResult { statistic, p_value }
}

// The true shift is within `margin` of `shift`, at the confidence that was asked for.
pub data MeanDifference { shift: F64, margin: F64 }

// How far the second group's mean is ahead of the first's, the short way round. A group is refused
// if its own mean has no interval at this confidence.
pub fn mean_difference(from: Sample, to: Sample, confidence: F64 = 0.95) -> MeanDifference
    fails Problem {
  claim if succeeds {
    not from.could_be_noise(confidence) and not to.could_be_noise(confidence)
  }

  check_confidence(confidence)
  if from.cycle != to.cycle { fail :different_cycles }
  (first, second) = (clear_mean_of(from, 0, confidence), clear_mean_of(to, 1, confidence))
  (shift, margin) = mean_comparison.difference(first, second, confidence)
  period = from.cycle.period()
  MeanDifference { shift: period * shift, margin: period * margin }
}

// Tests whether two or more groups are equally spread out, wherever their means are. The statistic
// is Welch's F. The p-value is small only if the distances from each group's median differ too.
pub fn compare_spreads(groups: [Sample]) -> TestResult fails Problem {
  check_groups(groups)
  var scatters = List<ScatterEstimate>()
  for index, group in groups {
    scatter = ScatterEstimate.of(group.tally, Moments.of(group.tally))
    scatters.push(scatter else fail :single_observation(index))
  }

  (statistic, p_value) = spread_comparison.compare(groups.map(group => group.tally), scatters)
  TestResult { statistic, p_value }
}

// Tests whether two or more groups come from one distribution, by their order round the cycle. They
// needn't have means. The statistic is the W of Mardia, Watson and Wheeler, and its p-value allows
// for a rare position landing in a small group by chance. W can't see groups that take turns round
// the cycle, so they get a small p-value even though it's near 0.
pub fn compare_distributions(groups: [Sample]) -> TestResult fails Problem {
  check_groups(groups)
  pooled = Tally.of(groups[0].tally.size, groups.flat_map(group => group.tally.marks))
    else fail :total_weight_too_large

  tallies = groups.map(group => group.tally)
  (statistic, p_value) = ranks.compare(tallies, pooled)

  // On up to three positions, W sees every difference.
  if pooled.marks.size <= 3 { return TestResult { statistic, p_value } }
  TestResult { statistic, p_value: min(p_value, windings.p_value(tallies, pooled)) }
}

fn check_groups(groups: [Sample]) {
  if groups.size < 2 { fail Problem.too_few_groups }
  if groups.any(group => group.cycle != groups[0].cycle) { fail Problem.different_cycles }
}

fn clear_mean_of(group: Sample, index: Int, confidence: F64) -> ClearMean {
  group.clear_mean(confidence) else fail Problem.no_clear_mean(index)
}
