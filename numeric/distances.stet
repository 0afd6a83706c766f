// Brown and Forsythe's test of whether some groups lie further from their medians than others do.
//
// It pools the groups to judge what chance could do. Distances from a mean wouldn't serve, since
// one stray value moves the mean, and then the whole of its group seems to have strayed.
import math
import ../exact/center
import ../exact/ring
import ../exact/tally { Tally }
import ./plane { Vector }
import ./shuffle { Leverage }
import ./tails

// The steps from a group's median to one of its marks, the short way round. The scatter is the
// squared distance from the mark's unit vector to the group's mean vector, corrected for bias.
type Offset { steps: F64, weight: Int, scatter: F64 = 0.0 }

// The offsets are in rising order. `low` and `high` are the offsets between which the median of a
// group as small as the smallest would usually lie, if it were drawn from this one.
type Group { offsets: List<Offset>, size: Int, low: F64, high: F64 }

// The smaller of the p-values for the distances and for their squares. The first is quicker to see
// a tight group, and the second a few values that are far out. Each group needs two observations.
pub fn p_value(tallies: [Tally]) -> F64 {
  smallest = tallies.map(tally => tally.total).min() else panic("there are groups")
  groups = tallies.map(tally => Group.of(tally, smallest))

  // All of a group's squares jump when its median lands on another position, and over many groups
  // that adds up. So the scatters, which don't depend on a median, have to differ too.
  squares = max(compare_steps(groups, steps => steps * steps), compare_scatters(groups, smallest))
  min(compare_steps(groups, steps => steps.abs()), squares)
}

fn Group.of(tally: Tally, smallest: Int) -> Group {
  median = center.of(tally)
  var offsets = tally.marks.map(mark => Offset {
    steps: F64(ring.signed_steps(tally.size, median, mark.point)),
    weight: mark.weight,
  })

  offsets.sort_by(offset => offset.steps)
  size = F64(tally.total)
  vectors = offsets.map(offset => plane.displacement(offset.steps / F64(tally.size)))
  mean = Vector {
    x: math.sum_of_pairs(offsets, vectors, (offset, vector) => F64(offset.weight) * vector.x)
      / size,
    y: math.sum_of_pairs(offsets, vectors, (offset, vector) => F64(offset.weight) * vector.y)
      / size,
  }

  for index, edit offset in offsets {
    offset.scatter = vectors[index].minus(mean).squared_length() * size / (size - 1.0)
  }

  standard_error = size * (1.0 / F64(smallest) - 1.0 / size).sqrt() / 2.0
  low = steps_at_rank(offsets, size / 2.0 - standard_error)
  high = steps_at_rank(offsets, size / 2.0 + standard_error)
  Group { offsets, size: tally.total, low, high }
}

fn steps_at_rank(offsets: [Offset], rank: F64) -> F64 {
  var passed = 0
  for offset in offsets {
    passed += offset.weight
    if F64(passed) >= rank { return offset.steps }
  }

  panic("the rank is within the group's weight")
}

fn compare_steps(groups: [Group], score_of: fn(F64) -> F64) -> F64 {
  // A small group's median can land on another position than a large group's did, and the scores
  // may vary much more from there.
  from_low = Summary.of(groups, (group, offset) => score_of(offset.steps - group.low))
  from_high = Summary.of(groups, (group, offset) => score_of(offset.steps - group.high))
  compare(
    groups,
    offset => score_of(offset.steps),
    scores => {
      max(scores.variance, max(from_low.variance, from_high.variance))
    },
  )
}

// A group's scatter also varies because its mean is estimated, by at most the second term.
fn compare_scatters(groups: [Group], smallest: Int) -> F64 {
  compare(
    groups,
    offset => offset.scatter,
    scores => {
      scores.variance + 2.0 * scores.rough_mean.powi(2) / F64(smallest - 1)
    },
  )
}

fn compare(groups: [Group], score_of: fn(Offset) -> F64, variance_of: fn(Summary) -> F64) -> F64 {
  scores = Summary.of(groups, (_, offset) => score_of(offset))
  if scores.variance == 0.0 { return 1.0 }

  var between = 0.0, leverages = List<Leverage>()
  for group in groups {
    var lean = 0.0
    for offset in group.offsets {
      deviation = score_of(offset) - scores.rough_mean - scores.rest_of_mean
      lean += F64(offset.weight) * deviation
      leverages.push(Leverage { value: deviation.powi(2) / scores.variance, weight: offset.weight })
    }

    between += lean * lean / F64(group.size)
  }

  total = math.sum_of(groups, group => F64(group.size))
  statistic = tails.discounted(between / variance_of(scores) * (total - 1.0) / total, groups.size)
  shuffle.tail(statistic, 1.0, leverages, groups.map(group => group.size))
}

// The pooled scores' mean is kept in two parts, since huge weights would magnify its rounding.
type Summary { rough_mean: F64, rest_of_mean: F64, variance: F64 }

fn Summary.of(groups: [Group], score_of: fn(Group, Offset) -> F64) -> Summary {
  rough_mean = average(groups, score_of)
  rest_of_mean = average(groups, (group, offset) => score_of(group, offset) - rough_mean)
  variance = average(
    groups,
    (group, offset) => (score_of(group, offset) - rough_mean - rest_of_mean).powi(2),
  )
  Summary { rough_mean, rest_of_mean, variance }
}

fn average(groups: [Group], f: fn(Group, Offset) -> F64) -> F64 {
  sum = math.sum_of(groups, group => {
    math.sum_of(group.offsets, offset => F64(offset.weight) * f(group, offset))
  })

  sum / math.sum_of(groups, group => F64(group.size))
}
