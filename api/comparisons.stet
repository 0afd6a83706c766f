// Comparisons between independent groups on the same cycle.
part of circular

// Tests whether two or more groups share a mean direction. They may differ in size and spread. The
// statistic is Welch's F. The p-value is small only if shuffling the observations among the groups
// would rarely part their means as far.
//
// A group is refused if its mean has no 95% interval. It has no direction to compare, and the test
// would take its noise for a difference. If groups like yours are often refused, those that get
// through seem to differ far more often than the p-value says.
pub fn compare_means(groups: [Sample]) -> TestResult fails Problem {
  claim if succeeds {
    every group in groups { not group.could_be_noise(0.95) }
  }

  check_groups(groups)
  var means = List<MeanEstimate>()
  for index, group in groups { means.push(mean_to_compare(group, index, 0.95).0) }

  deviations = deviations_of(means)
  (statistic, welch_p_value) = welch.compare(deviations)
  p_value = if groups.size == 2 {
    welch_p_value
  } else {
    max(welch_p_value, welch.normalized_p_value(deviations))
  }

  // Welch's test allows for unequal spreads, but it trusts each group's own error. A group that
  // happened to miss a tail has both a mean that's off and an error that's far too small.
  largest = groups.find_max_by(group => group.tally.total) else panic("there are groups")
  pooled = vectors.p_value(groups.map(group => group.tally), means[largest].direction)
  TestResult { statistic, p_value: max(p_value, pooled) }
}

// The means have no common direction if their weighted sum is less than this share of their weight.
const least_common_pull = 1e-9

// How far each mean is from the common direction, as a chord.
fn deviations_of(means: [MeanEstimate]) -> List<welch.Group> {
  // Angles are measured from the surest mean, whose weight would magnify any rounding in its own.
  surest = means.min_by(mean => mean.sideways_error) else panic("there are groups")
  angles = means.map(mean => tau * surest.turns_to(mean))
  weights = means.map(mean => 1.0 / mean.sideways_error.powi(2))
  x = math.sum_of_pairs(weights, angles, (weight, angle) => weight * angle.cos())
  y = math.sum_of_pairs(weights, angles, (weight, angle) => weight * angle.sin())
  do_cancel = x.hypot(y) < least_common_pull * math.sum(weights)
  List.filled_by(means.size, index => {
    mean = means[index]

    // Rounding mustn't choose a direction. Over all of them, the chord's square averages 2.
    chord = if do_cancel { 2.0.sqrt() } else { 2.0 * ((angles[index] - y.atan2(x)) / 2.0).sin() }

    // A group can't be surer that its mean points elsewhere than that it has a mean at all.
    deviation = min(chord.abs(), mean.sureness() * mean.sideways_error)
    welch.Group { deviation, weight: weights[index], freedom: mean.freedom }
  })
}

// The true shift is within `margin` of `shift`, at the confidence that was asked for.
pub data MeanDifference { shift: F64, margin: F64 }

// How far the second group's mean is ahead of the first's, the short way round. A group is refused
// if its own mean has no interval at this confidence.
pub fn mean_difference(from: Sample, to: Sample, confidence: F64 = 0.95) -> MeanDifference
    fails Problem {
  claim if succeeds {
    not from.could_be_noise(confidence) and not to.could_be_noise(confidence)
  }

  check_confidence(confidence)
  if from.cycle != to.cycle { fail :different_cycles }
  (first, first_margin) = mean_to_compare(from, 0, confidence)
  (second, second_margin) = mean_to_compare(to, 1, confidence)

  // The groups' own margins allow for unequal spreads, and the pooled one for a tail that only one
  // of them caught.
  margin = if [first, second].all(mean => mean.is_sure(confidence)) {
    max(first_margin.hypot(second_margin), estimates.pooled_margin(first, second, confidence))
  } else {
    0.5
  }

  period = from.cycle.period()
  MeanDifference { shift: period * first.turns_to(second), margin: period * margin }
}

// Tests whether two or more groups are equally spread out, wherever their means are. The statistic
// is Welch's F. The p-value is small only if the distances from each group's median differ too.
pub fn compare_spreads(groups: [Sample]) -> TestResult fails Problem {
  check_groups(groups)
  var scatters = List<ScatterEstimate>()
  for index, group in groups {
    scatter = ScatterEstimate.of(group.tally, Moments.of(group.tally))
    scatters.push(scatter else fail :single_observation(index))
  }

  (statistic, p_value) = spread_comparison.compare(groups.map(group => group.tally), scatters)
  TestResult { statistic, p_value }
}

// Tests whether two or more groups come from one distribution, by their order round the cycle. They
// needn't have means. The statistic is the W of Mardia, Watson and Wheeler, and its p-value allows
// for a rare position landing in a small group by chance. W can't see groups that take turns round
// the cycle, so they get a small p-value even though it's near 0.
pub fn compare_distributions(groups: [Sample]) -> TestResult fails Problem {
  check_groups(groups)
  pooled = Tally.of(groups[0].tally.size, groups.flat_map(group => group.tally.marks))
    else fail :total_weight_too_large

  tallies = groups.map(group => group.tally)
  (statistic, p_value) = ranks.compare(tallies, pooled)

  // On up to three positions, W sees every difference.
  if pooled.marks.size <= 3 { return TestResult { statistic, p_value } }
  TestResult { statistic, p_value: min(p_value, waves.p_value(tallies, pooled)) }
}

fn check_groups(groups: [Sample]) {
  if groups.size < 2 { fail Problem.too_few_groups }
  if groups.any(group => group.cycle != groups[0].cycle) { fail Problem.different_cycles }
}

// A mean's direction is rounded in proportion to its group's lengthwise spread. If the group has
// opposite peaks, that can be more than its sideways error, and would then pass for a difference.
const least_error_per_spread = 1e-10

// A group's mean and its margin in turns.
fn mean_to_compare(group: Sample, index: Int, confidence: F64) -> (MeanEstimate, F64) {
  (mean, margin) = group.clear_mean(confidence) else fail Problem.no_clear_mean(index)
  lengthwise_spread = mean.lengthwise_error * mean.freedom.sqrt()
  sideways_error = max(mean.sideways_error, least_error_per_spread * lengthwise_spread)
  (MeanEstimate { ..mean, sideways_error }, margin)
}
