// The chance that a statistic reaches a given value, for each distribution that the tests use.

pub fn normal(z: F64) -> F64 { (z / 2.0.sqrt()).erfc() / 2.0 }

// The chance that heads lead tails by at least this much, with a continuity correction.
pub fn coin_lead(lead: F64, tosses: F64) -> F64 { normal((lead - 1.0) / tosses.sqrt()) }

// The chance that the mean of `count` random unit vectors is at least this long. It's Zar's
// approximation, rearranged so that it doesn't subtract two huge numbers.
pub fn rayleigh(length: F64, count: F64) -> F64 {
  root = (1.0 + 4.0 * count + 4.0 * count * count * (1.0 - length * length)).sqrt()
  (-4.0 * (count * length).powi(2) / (1.0 + 2.0 * count + root)).exp()
}
