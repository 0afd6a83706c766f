// Welch's analysis of variance, which doesn't assume that the groups are equally spread out.
import math
import ./tails

// One group's estimate. Its weight is one over its squared standard error, and its deviation is its
// distance from the weighted mean of all the estimates.
pub data Group { deviation: F64, weight: F64, freedom: F64 }

// Returns the F statistic and its p-value.
pub fn compare(groups: [Group]) -> (F64, F64) {
  require groups.size >= 2

  count = F64(groups.size)
  total = math.sum_of(groups, group => group.weight)
  between = math.sum_of(groups, group => group.weight * group.deviation.powi(2)) / (count - 1.0)

  // This allows for the weights being estimates themselves.
  doubt = math.sum_of(groups, group => (1.0 - group.weight / total).powi(2) / group.freedom)
    / (count * count - 1.0)
  statistic = between / (1.0 + 2.0 * (count - 2.0) * doubt)
  p_value = tails.fisher(tails.discounted(statistic, groups.size), count - 1.0, 1.0 / (3.0 * doubt))
  (statistic, p_value)
}

// Alexander and Govern's test of the same groups. Welch's F is too sure when many groups have
// little freedom, so this first turns each group's t into a normal deviate, by Wallace's formula.
pub fn normalized_p_value(groups: [Group]) -> F64 {
  statistic = math.sum_of(groups, group => {
    (group.freedom - 0.5) * (group.weight * group.deviation.powi(2) / group.freedom).log1p()
  })

  tails.chi_square(tails.discounted(statistic, groups.size), F64(groups.size - 1))
}
