// A test of whether groups' mean vectors lie further apart than they would if the observations were
// dealt out among the groups at random.
//
// It pools the groups to judge what chance could do, so a tail that only some of them caught counts
// for all of them.
import ../exact/tally { Tally }
import ./grouped { Group, group_of, pooled_mean }
import ./moments { Direction }
import ./plane { Vector }
import ./shuffle

// Testing whole vectors is a second chance of a false alarm, so its p-value is multiplied by this.
const second_chance_penalty = 5.0

// Sideways scores may be only rounding if they have less than this share of the vectors' variance,
// as when the pooled directions cancel out.
const least_sideways_share = 1e-12

// The origin should be the largest group's mean, so that a tight cluster keeps its digits.
pub fn p_value(tallies: [Tally], origin: Direction) -> F64 {
  groups =
    tallies.map(tally => group_of(tally, point => plane.displacement(origin.turns_to(point))))
  mean = Vector {
    x: pooled_mean(groups, vector => vector.x),
    y: pooled_mean(groups, vector => vector.y),
  }

  scatter = pooled_mean(groups, vector => vector.minus(mean).squared_length())
  if scatter == 0.0 { return 1.0 }

  // What turns a mean is the part of each vector that lies across the pooled mean vector.
  is_coarse = are_mostly_on_two_points(tallies)
  sideways = compare(groups, is_coarse, least_sideways_share * scatter, vector => {
    offset = vector.minus(mean)
    Vector { x: 0.0, y: offset.y * (1.0 + mean.x) - offset.x * mean.y }
  })

  // Groups that face opposite ways don't differ in that part, so the whole vectors are tried too.
  whole = compare(groups, is_coarse, scatter, vector => vector.minus(mean))
  min(sideways, second_chance_penalty * whole)
}

// Whether two points have nine tenths of the pooled weight. A few strays don't smooth their steps.
fn are_mostly_on_two_points(tallies: [Tally]) -> Bool {
  var weights = Map<Int, i128>()
  for tally in tallies {
    for mark in tally.marks { weights.get_or_insert(mark.point, 0) += mark.weight }
  }

  rising = weights.values().sorted()
  10 * rising.last_items(2).sum() >= 9 * rising.sum()
}

// The scores' pooled mean must be 0.
fn compare(
  groups: [Group<Vector>],
  is_coarse: Bool,
  least_variance: F64,
  score_of: fn(Vector) -> Vector,
) -> F64 {
  variance = max(pooled_mean(groups, vector => score_of(vector).squared_length()), least_variance)
  statistic = shuffle.statistic_of(groups, variance, group => {
    x = group.sum(vector => score_of(vector).x)
    y = group.sum(vector => score_of(vector).y)
    Vector { x, y }.squared_length()
  })

  shuffle.tail_of(
    statistic,
    groups,
    variance,
    vector => score_of(vector).squared_length(),
    is_coarse,
  )
}
