// Brown and Forsythe's test of whether some groups lie further from their medians than others do.
//
// It pools the groups to judge what chance could do. Distances from a mean wouldn't serve, since
// one stray value moves the mean, and then the whole of its group seems to have strayed.
import ../exact/center
import ../exact/ring { RingSize }
import ../exact/tally { Tally }
import ./grouped { Group, group_of, pooled_mean_from }
import ./plane { Vector }
import ./shuffle
import ./tails

// The smaller of the p-values for the distances and for their squares. The first is quicker to see
// a tight group, and the second a few values that are far out. Each group needs two observations.
pub fn p_value(tallies: [Tally]) -> F64 {
  smallest = tallies.map(tally => tally.total).min() else panic("there are groups")
  groups = tallies.map(tally => steps_from_median(tally))
  slips = Slips.of(groups, smallest)
  scatters = groups.map(group => scatters_of(group, tallies[0].size))

  // All of a group's squares jump when its median lands on another position, and over many groups
  // that adds up. So the scatters, which don't depend on a median, have to differ too.
  squares =
    max(compare_steps(groups, slips, steps => steps * steps), compare_scatters(scatters, smallest))
  min(compare_steps(groups, slips, steps => steps.abs()), squares)
}

// They go the short way round, and are in rising order.
fn steps_from_median(tally: Tally) -> Group<F64> {
  median = center.of(tally)
  var steps = group_of(tally, point => F64(ring.signed_steps(tally.size, median, point)))
  steps.members.sort_by(member => member.value)
  steps
}

// The squared distance from each mark's unit vector to the group's mean vector, corrected for bias.
fn scatters_of(group: Group<F64>, ring_size: RingSize) -> Group<F64> {
  size = F64(group.size)
  vectors = group.map(steps => plane.displacement(steps / F64(ring_size)))
  mean = Vector { x: vectors.sum(each => each.x) / size, y: vectors.sum(each => each.y) / size }
  vectors.map(vector => vector.minus(mean).squared_length() * size / (size - 1.0))
}

// For each group, the steps between which the median of a group as small as the smallest would
// usually lie, if it were drawn from that one.
type Slips { lows: List<F64>, highs: List<F64> }

fn Slips.of(groups: [Group<F64>], smallest: Int) -> Slips {
  var slips = Slips { lows: [], highs: [] }
  for group in groups {
    size = F64(group.size)
    standard_error = size * (1.0 / F64(smallest) - 1.0 / size).sqrt() / 2.0
    slips.lows.push(value_at_rank(group, size / 2.0 - standard_error))
    slips.highs.push(value_at_rank(group, size / 2.0 + standard_error))
  }

  slips
}

// The members must be in rising order.
fn value_at_rank(group: Group<F64>, rank: F64) -> F64 {
  var passed = 0
  for member in group.members {
    passed += member.weight
    if F64(passed) >= rank { return member.value }
  }

  panic("the rank is within the group's weight")
}

fn compare_steps(groups: [Group<F64>], slips: Slips, score_of: fn(F64) -> F64) -> F64 {
  // A small group's median can land on another position than a large group's did, and the scores
  // may vary much more from there.
  from_low = Summary.of(groups, slips.lows, score_of)
  from_high = Summary.of(groups, slips.highs, score_of)
  least_variance = max(from_low.variance, from_high.variance)
  compare(groups, score_of, scores => max(scores.variance, least_variance))
}

// A group's scatter also varies because its mean is estimated, by at most the second term.
fn compare_scatters(groups: [Group<F64>], smallest: Int) -> F64 {
  compare(
    groups,
    scatter => scatter,
    scores => scores.variance + 2.0 * scores.rough_mean.powi(2) / F64(smallest - 1),
  )
}

fn compare(groups: [Group<F64>], score_of: fn(F64) -> F64, variance_of: fn(Summary) -> F64) -> F64 {
  scores = Summary.of(groups, List.filled(groups.size, 0.0), score_of)
  if scores.variance == 0.0 { return 1.0 }

  statistic = shuffle.statistic_of(groups, variance_of(scores), group => {
    var lean = 0.0
    for member in group.members {
      lean += F64(member.weight) * scores.deviation_of(score_of(member.value))
    }

    lean * lean
  })

  discounted = tails.discounted(statistic, groups.size)
  shuffle.tail_of(discounted, groups, scores.variance, value => {
    scores.deviation_of(score_of(value)).powi(2)
  })
}

// The pooled scores' mean is kept in two parts, since huge weights would magnify its rounding.
type Summary { rough_mean: F64, rest_of_mean: F64, variance: F64 }

// Each group's values are measured from its origin before they're scored.
fn Summary.of(groups: [Group<F64>], origins: [F64], score_of: fn(F64) -> F64) -> Summary {
  rough_mean = pooled_mean_from(groups, origins, score_of)
  rest_of_mean = pooled_mean_from(groups, origins, value => score_of(value) - rough_mean)
  variance = pooled_mean_from(groups, origins, value => {
    (score_of(value) - rough_mean - rest_of_mean).powi(2)
  })

  Summary { rough_mean, rest_of_mean, variance }
}

fn Summary.deviation_of(self, score: F64) -> F64 { score - @rough_mean - @rest_of_mean }
