// The chance that groups' scores would lean as far as they do, if the observations were dealt out
// among the groups at random.
//
// The statistic adds up each group's squared total of standardized scores, over its size. It
// follows a chi-square distribution only while no one observation matters much. A rare score that
// lands in a small group makes it jump, so here the chi-square is stretched to the variance and the
// skew that those jumps give it. Nothing is drawn at random, so the answer depends only on the
// groups.
import math
import ./grouped { Group, pooled_size }
import ./tails

// The squared length of a standardized score, and how many observations have it. Its mean is the
// number of coordinates in a score.
pub data Leverage { value: F64, weight: Int }

// What the jumps add to the statistic's second and third cumulants.
type Excess { second: F64, third: F64 }

// `between` adds up each group's squared total of scores, over its size. The scores' pooled mean
// must be 0, and `total` is how many there are.
pub fn statistic_from(between: F64, variance: F64, total: F64) -> F64 {
  between / variance * (total - 1.0) / total
}

// The same, given how to find one group's squared total.
pub fn statistic_of<T: Plain>(
  groups: [Group<T>],
  variance: F64,
  squared_total_of: fn(Group<T>) -> F64,
) -> F64 {
  var between = 0.0
  for group in groups { between += squared_total_of(group) / F64(group.size) }
  statistic_from(between, variance, pooled_size(groups))
}

// The chance for the groups' statistic, given each member's squared score. The scores count as one
// coordinate, which overstates the tail if they vary in two.
pub fn tail_of<T: Plain>(
  found: F64,
  groups: [Group<T>],
  variance: F64,
  square_of: fn(T) -> F64,
  is_coarse: Bool = false,
) -> F64 {
  var leverages = List<Leverage>()
  leverages.reserve(groups.sum(group => group.members.size))
  for group in groups {
    for member in group.members {
      leverages.push(Leverage { value: square_of(member.value) / variance, weight: member.weight })
    }
  }

  tail(found, 1.0, leverages, groups.map(group => group.size), is_coarse)
}

// Scores are coarse if they have only two values, or nearly so.
pub fn tail(
  found: F64,
  coordinates: F64,
  leverages: [Leverage],
  sizes: [Int],
  is_coarse: Bool = false,
) -> F64 {
  statistic = if is_coarse { less_part_of_a_step(found, sizes) } else { found }
  freedom = coordinates * F64(sizes.size - 1)
  excess = excess_of(max(statistic, freedom), coordinates, leverages, sizes)
  variance = 2.0 * freedom + excess.second
  scale = (8.0 * freedom + excess.third) / (4.0 * variance)
  fitted_freedom = variance / (2.0 * scale * scale)

  // A smooth curve understates a tail that moves in jumps, so this steps back half of a typical
  // jump, as Yates's correction does. It goes no further than halving the groups' totals, which is
  // what taking away half an observation does when just one made the statistic.
  corrected = max(statistic - 2.0 * (scale - 1.0), statistic / 4.0)
  fitted = fitted_freedom + (corrected - freedom) / scale

  // The fit can overlook the ordinary scores when a few are very rare.
  max(tails.chi_square(max(fitted, 0.0), fitted_freedom), tails.chi_square(statistic, freedom))
}

// With two scores the statistic's root moves in steps even if neither is rare. This takes off a
// quarter of the smallest group's step. Yates's half would miss far more than it needs to.
fn less_part_of_a_step(statistic: F64, sizes: [Int]) -> F64 {
  smallest = sizes.min() else panic("there are groups")
  step = 2.0 * (1.0 / F64(smallest) - 1.0 / math.sum_of(sizes, size => F64(size))).sqrt()
  max(statistic.sqrt() - step / 4.0, 0.0).powi(2)
}

// These are the leading terms of the exact cumulants, without those that lighten the tail. The
// scores' squared skewness is taken to be the leverage's variance, as it is if there are two
// scores.
//
// A jump counts as no more than about `reach`, which is all that it takes to pass the statistic.
// Otherwise one that's huge and very rare would hide those that are likely.
fn excess_of(reach: F64, coordinates: F64, leverages: [Leverage], sizes: [Int]) -> Excess {
  count = F64(sizes.size)
  total = math.sum_of(sizes, size => F64(size))

  // Two rare scores can meet in any group.
  (variance, skew) = moments_about(coordinates, leverages, F64.infinity())
  meetings = 4.0 * (count - 1.0) * (count - 2.0) * max(variance - skew / total, 0.0) / total
  var excess = Excess { second: 0.0, third: meetings }

  // One is enough in a group that's smaller than average. Groups of about one size share a limit,
  // so that there are only a few passes over the leverages.
  top = leverages.max_by(leverage => leverage.value) else panic("there are observations")
  small = sizes.filter(size => F64(size) * count < total)
  for _, alike in small.group_by(size => size.bit_width()) {
    limit = reach * F64(alike.max() else panic("a key has an item"))
    (square, cube) = if limit < top.value {
      moments_about(coordinates, leverages, limit)
    } else {
      (variance, skew)
    }

    for size in alike {
      pull = 1.0 / F64(size) - count / total
      second = F64(size) * pull.powi(2) * square
      excess.second += second

      // For a Poisson count whose mean is m, this makes the exact 22 / m + 1 / m².
      excess.third += 22.0 * second + F64(size) * pull.powi(3) * cube
    }
  }

  excess
}

// The leverage's second and third moments about its mean, with each value held to a limit. The
// third counts as 0 if it's negative, since it would lighten the tail.
fn moments_about(mean: F64, leverages: [Leverage], limit: F64) -> (F64, F64) {
  var total = 0.0, squares = 0.0, cubes = 0.0
  for leverage in leverages {
    (weight, deviation) = (F64(leverage.weight), min(leverage.value, limit) - mean)
    total += weight
    squares += weight * deviation * deviation
    cubes += weight * deviation * deviation * deviation
  }

  (squares / total, max(cubes / total, 0.0))
}
