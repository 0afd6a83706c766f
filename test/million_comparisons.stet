// Compares a million distinct values, and fails if that's wrong or takes far too long.
import circular {
  Cycle, Sample, compare_distributions, compare_means, compare_spreads, mean_difference,
}
import ./timing { passes }

fn evenly_spaced(count: Size, spacing: Int, weight: Int) -> Sample {
  Sample.weighted(Cycle(1 << 40), List.filled_by(count, at => (at * spacing + 1, weight)))
}

fn main() -> u8 {
  // Every position ties for the median of a group that goes right round the cycle.
  all_round = evenly_spaced(1 << 19, 1 << 21, 1 << 40)
  half_round = evenly_spaced(1 << 19, (1 << 20) + 1, 1)
  groups = [all_round, half_round, evenly_spaced(10, 3, 1)]

  // `all_round` has no mean, so this takes its place when means are compared.
  quarter_round = evenly_spaced(1 << 19, 1 << 19, 1 << 40)

  has_passed = passes("all four comparisons", () => {
    p_values = [
      compare_spreads(groups).p_value,
      compare_distributions(groups).p_value,
      compare_means([quarter_round, half_round, groups[2]]).p_value,
    ]

    difference = mean_difference(quarter_round, half_round)
    Console.print("p-values of {p_values}, and {difference}")
    p_values.all(p_value => p_value < 1e-6) and difference.margin < difference.shift / 100.0
  })

  if has_passed { 0 } else { 1 }
}
