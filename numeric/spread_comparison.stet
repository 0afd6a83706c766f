// Whether groups differ in spread. Two tests have to agree that they do.
import math
import ../exact/tally { Tally }
import ./distances
import ./estimates { LogScatter, ScatterEstimate }
import ./welch

// Takes an estimate for each tally. Returns Welch's F and the p-value.
pub fn compare(tallies: [Tally], scatters: [ScatterEstimate]) -> (F64, F64) {
  varied = scatters.filter_map(scatter => {
    if scatter is :varied(observed) { observed.to_compare() } else { none }
  })

  if varied.is_empty() { return (0.0, 1.0) }
  typical = weighted_mean(varied)
  compared = scatters.map(scatter => scatter.to_compare(typical))
  pooled = weighted_mean(compared)
  (statistic, p_value) = welch.compare(compared.map(scatter => welch.Group {
    deviation: scatter.value - pooled,
    weight: 1.0 / scatter.error.powi(2),
    freedom: scatter.freedom,
  }))

  // Welch's test allows for groups of different shapes, but it trusts each group's own error.
  // That's far too small in a group that happened to miss the tails, which only the pooled groups
  // can show.
  (statistic, max(p_value, distances.p_value(tallies)))
}

fn weighted_mean(scatters: [LogScatter]) -> F64 {
  math.sum_of(scatters, scatter => scatter.value / scatter.error.powi(2))
    / math.sum_of(scatters, scatter => 1.0 / scatter.error.powi(2))
}
