// Whether groups differ in mean, and how far two of them do.
import math { tau }
import ../exact/tally { Tally }
import ./estimates { ClearMean, MeanEstimate }
import ./shuffled_means
import ./tails
import ./welch

// Takes an estimate for each tally. Returns Welch's F and the p-value.
pub fn compare(tallies: [Tally], means: [MeanEstimate]) -> (F64, F64) {
  deviations = deviations_of(means)
  (statistic, welch_p_value) = welch.compare(deviations)
  p_value = if means.size == 2 {
    welch_p_value
  } else {
    max(welch_p_value, welch.normalized_p_value(deviations))
  }

  // Welch's test allows for unequal spreads, but it trusts each group's own error. A group that
  // happened to miss a tail has both a mean that's off and an error that's far too small.
  largest = tallies.find_max_by(tally => tally.total) else panic("there are groups")
  (statistic, max(p_value, shuffled_means.p_value(tallies, means[largest].direction)))
}

// The means have no common direction if their weighted sum is less than this share of their weight.
const least_common_pull = 1e-9

// How far each mean is from the common direction, in a straight line across the unit circle.
fn deviations_of(means: [MeanEstimate]) -> List<welch.Group> {
  // Angles are measured from the surest mean, whose weight would magnify any rounding in its own.
  surest = means.min_by(mean => mean.error_to_compare()) else panic("there are groups")
  angles = means.map(mean => tau * surest.turns_to(mean))
  weights = means.map(mean => 1.0 / mean.error_to_compare().powi(2))
  x = math.sum_of_pairs(weights, angles, (weight, angle) => weight * angle.cos())
  y = math.sum_of_pairs(weights, angles, (weight, angle) => weight * angle.sin())
  do_cancel = x.hypot(y) < least_common_pull * math.sum(weights)
  List.filled_by(means.size, index => {
    mean = means[index]

    // Rounding mustn't choose a direction. Over all of them, this distance's square averages 2.
    apart = if do_cancel { 2.0.sqrt() } else { 2.0 * ((angles[index] - y.atan2(x)) / 2.0).sin() }

    // A group can't be surer that its mean points elsewhere than that it has a mean at all.
    deviation = min(apart.abs(), mean.sureness() * mean.error_to_compare())
    welch.Group { deviation, weight: weights[index], freedom: mean.freedom }
  })
}

// The shift from one mean to the other and its margin, both in turns.
pub fn difference(from: ClearMean, to: ClearMean, confidence: F64) -> (F64, F64) {
  (first, second) = (from.estimate, to.estimate)

  // The groups' own margins allow for unequal spreads, and the pooled one for a tail that only one
  // of them caught.
  margin = if first.is_sure(confidence) and second.is_sure(confidence) {
    max(from.margin.hypot(to.margin), pooled_margin(first, second, confidence))
  } else {
    0.5
  }

  (first.turns_to(second), margin)
}

// The margin if both groups have the shape that they show together, when each is measured from its
// own mean. It's half a turn if a group of that shape could point any way.
fn pooled_margin(first: MeanEstimate, second: MeanEstimate, confidence: F64) -> F64 {
  freedom = first.freedom + second.freedom
  length = (first.count() * first.length + second.count() * second.length) / (freedom + 2.0)
  deviation = ((first.sideways_squares() + second.sideways_squares()) / freedom).sqrt() / length
  reach = tails.student_bound(confidence, freedom) * deviation
  (first_sine, second_sine) = (reach / first.count().sqrt(), reach / second.count().sqrt())
  if max(first_sine, second_sine) >= 1.0 { return 0.5 }
  first_sine.asin().hypot(second_sine.asin()) / tau
}
