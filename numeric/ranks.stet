// The uniform scores test of Mardia, Watson and Wheeler.
//
// It spaces the pooled observations evenly round a circle in their order, and asks whether any
// group's scores lean one way. Tied observations share the mean of their scores, and the statistic
// uses the covariance that the scores then have. So ties need no random breaking, and rotating the
// data changes nothing.
import math { pi }
import ../exact/tally { Tally }
import ./exact_sums { mean_over }
import ./plane { Vector }
import ./shuffle { Leverage }

// Returns the statistic W and its p-value. The pooled tally holds all the groups' weight.
pub fn compare(groups: [Tally], pooled: Tally) -> (F64, F64) {
  if pooled.marks.size == 1 { return (0.0, 1.0) }
  coordinates = coordinates_of(pooled)
  statistic = math.sum_of(coordinates, scores => lean(groups, pooled, scores))
  leverages = List.filled_by(pooled.marks.size, index => Leverage {
    value: math.sum_of(coordinates, scores => scores[index].powi(2)),
    weight: pooled.marks[index].weight,
  })

  sizes: List<Int> = groups.map(group => Int(group.total))
  is_coarse = pooled.marks.size == 2
  (statistic, shuffle.tail(statistic, F64(coordinates.size), leverages, sizes, is_coarse))
}

// The marks' scores, as standardized coordinates that are uncorrelated. Two marks need only one.
fn coordinates_of(pooled: Tally) -> List<List<F64>> {
  scores = scores_of(pooled)
  across = standardized(pooled, scores.map(score => score.x))
  if pooled.marks.size == 2 { return [across] }

  // The second coordinate counts only for what the first doesn't explain.
  up = standardized(pooled, scores.map(score => score.y))
  correlation = mean_over(pooled, index => across[index] * up[index])
  rest = standardized(pooled, List.filled_by(up.size, at => up[at] - correlation * across[at]))
  [across, rest]
}

// One score for each mark. Angles are measured from opposite the heaviest mark, so that two marks
// differ only in x, and light marks stay distinct next to one that has nearly all the weight.
fn scores_of(pooled: Tally) -> List<Vector> {
  running = pooled.running_weights()
  heaviest = pooled.marks.find_max_by(mark => mark.weight) else panic("a tally has a mark")
  half_gap = pi / F64(pooled.total)
  List.filled_by(pooled.marks.size, index => {
    ahead = i128(running[index]) + running[index + 1] - running[heaviest] - running[heaviest + 1]
    angle = half_gap * F64(if ahead < 0 { ahead + pooled.total } else { ahead - pooled.total })
    weight = F64(pooled.marks[index].weight)
    length = (weight * half_gap).sin() / (weight * half_gap.sin())
    Vector { x: length * angle.cos(), y: length * angle.sin() }
  })
}

// Shifts and scales one value for each mark, to a mean of 0 and a variance of 1.
fn standardized(pooled: Tally, values: [F64]) -> List<F64> {
  mean = mean_over(pooled, index => values[index])
  deviation = mean_over(pooled, index => (values[index] - mean).powi(2)).sqrt()
  values.map(value => (value - mean) / deviation)
}

// How far the groups' totals of a standardized score are from 0. This is the statistic of
// `shuffle.statistic_from`, but the caller sees it as W. So 1 is taken off the total before that's
// rounded to a float, which the other tests' totals can be too large for.
fn lean(groups: [Tally], pooled: Tally, scores: [F64]) -> F64 {
  between = math.sum_of(groups, group => {
    total = math.sum_of(group.marks, mark => {
      F64(mark.weight) * scores[pooled.marks.partition_point(other => other.point < mark.point)]
    })

    total * total / F64(group.total)
  })

  between * F64(pooled.total - 1) / F64(pooled.total)
}
