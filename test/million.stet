// Compares a million distinct values, and fails if that's wrong or takes far too long.
import circular { Cycle, Sample, compare_distributions, compare_spreads }

fn evenly_spaced(count: Size, spacing: Int, weight: Int) -> Sample {
  Sample.weighted(Cycle(1 << 40), List.filled_by(count, at => (at * spacing + 1, weight)))
}

fn main() -> u8 {
  // Every position ties for the median of a group that goes right round the cycle.
  all_round = evenly_spaced(1 << 19, 1 << 21, 1 << 40)
  half_round = evenly_spaced(1 << 19, (1 << 20) + 1, 1)
  groups = [all_round, half_round, evenly_spaced(10, 3, 1)]

  start = Clock.monotonic()
  p_values = [compare_spreads(groups).p_value, compare_distributions(groups).p_value]
  taken = Clock.monotonic() - start
  Console.print("p-values of {p_values} took {taken}")
  if p_values.all(p_value => p_value < 1e-6) and taken < 30s { 0 } else { 1 }
}
