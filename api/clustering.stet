// Tests of whether a sample could have come from a cycle whose positions are all equally likely.
part of circular

// Tests for clustering around one direction, wherever that is. The statistic is Rayleigh's Z.
pub fn Sample.rayleigh_test(self) -> TestResult { @rayleigh_test_of(Moments.of(@tally)) }

fn Sample.rayleigh_test_of(self, found: Moments) -> TestResult {
  count = F64(@tally.total)
  length = found.log_length.exp()
  statistic = count * length * length
  p_value = if @tally.size == 2 {
    min(1.0, 2.0 * tails.coin_lead(count * length, count))
  } else {
    tails.rayleigh(length, count)
  }

  TestResult { statistic, p_value: max(p_value, @chance_of_hits(count - 1.0)) }
}

// Tests for clustering around a position that was chosen before seeing the data. The statistic is
// the V test's u, which is negative if the sample points away from it.
pub fn Sample.v_test(self, toward: Int) -> TestResult {
  count = F64(@tally.total)
  found = Moments.of(@tally)
  pull = match found.mean {
    some(mean) => found.log_length.exp() * (tau * mean.turns_to(@cycle.point_of(toward))).cos()
    none => 0.0
  }

  statistic = pull * (2.0 * count).sqrt()
  p_value = if @tally.size == 2 {
    tails.coin_lead(count * pull, count)
  } else {
    tails.normal(statistic - cosine_spacing(@tally.size) / (2.0 * count).sqrt())
  }

  TestResult { statistic, p_value: max(p_value, @chance_of_hits(count)) }
}

// On a few rings a sum of cosines moves in equal steps, and so needs a continuity correction.
table cosine_spacing(size: RingSize) -> F64 {
  3    => 1.5
  4    => 1.0
  6    => 0.5
  else => 0.0
}

// Tests for clustering of any shape, including clusters that cancel each other out. The statistic
// is Watson's U², in its form for whole positions.
pub fn Sample.watson_test(self) -> TestResult {
  statistic = watson.statistic(@tally)
  p_value = watson.tail(statistic, @tally.size)
  TestResult { statistic, p_value: max(p_value, @chance_of_hits(F64(@tally.total - 1))) }
}

// The chance that this many random values all land on a given position. No sample is rarer than
// that, though an approximation may say so for a few values on a short cycle.
fn Sample.chance_of_hits(self, count: F64) -> F64 { F64(@tally.size).pow(-count) }
