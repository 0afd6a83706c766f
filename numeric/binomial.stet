// The chance of an unusually high count, for any number of tries and any share that Ints can give.
//
// The incomplete beta function in tails.stet would lose all its digits on such numbers. So this
// works from how far the count is above its mean, which is found exactly.
import math { tau }
import ./tails

// With this many hits and this many misses, Peizer and Pratt's formula is good to about six digits.
// With fewer of either, the exact sum has under ten thousand terms that matter.
const fewest_for_formula = 1_000_000

// The chance of at least this many hits, if each try lands in `part` of `whole`. The hits can't be
// below their mean.
pub fn at_least(hits: Int, tries: Int, part: Int, whole: Int) -> F64 {
  require 1 <= hits <= tries and 1 <= part <= whole
  require i128(hits) * whole >= i128(tries) * part

  if part == whole { return 1.0 }
  odds = Odds { hit: F64(part) / F64(whole), miss: F64(whole - part) / F64(whole) }
  excess = F64(i128(hits) * whole - i128(tries) * part) / F64(whole)
  if min(hits, tries - hits) >= fewest_for_formula {
    return tails.normal(odds.deviate(F64(hits), F64(tries - hits), excess))
  }

  var term = 1.0, sum = 1.0
  for so_far in hits..tries {
    term *= F64(tries - so_far) * odds.hit / (F64(so_far + 1) * odds.miss)
    sum += term
    if term < sum * F64.epsilon() { break }
  }

  sum * odds.chance_of_exactly(F64(hits), F64(tries - hits), excess)
}

// One try's chances. Both are kept, since either may be too close to 1 to give the other.
data Odds { hit: F64, miss: F64 }

// Peizer and Pratt's normal deviate (1968), with its continuity correction.
fn Odds.deviate(self, hits: F64, misses: F64, excess: F64) -> F64 {
  spread = @deviance_per_square(hits - 0.5, misses + 0.5, excess - 0.5)
  (excess - (1.0 + @hit) / 3.0) * (2.0 * spread / (1.0 + 1.0 / (6.0 * (hits + misses)))).sqrt()
}

// This is Loader's form (2000), which subtracts no huge logarithms.
fn Odds.chance_of_exactly(self, hits: F64, misses: F64, excess: F64) -> F64 {
  deviance = excess * excess * @deviance_per_square(hits, misses, excess)
  if misses == 0.0 { return (-deviance).exp() }
  tries = hits + misses
  errors = stirling_error(tries) - stirling_error(hits) - stirling_error(misses)
  (errors - deviance).exp() * (tries / (tau * hits * misses)).sqrt()
}

// The sum of count * ln(count / mean) for the hits and the misses, over the square of the excess.
fn Odds.deviance_per_square(self, hits: F64, misses: F64, excess: F64) -> F64 {
  tries = hits + misses
  part_of_deviance(hits, tries * @hit, excess) + part_of_deviance(misses, tries * @miss, -excess)
}

// (count * ln(count / mean) - excess) / excess², by a series where that would cancel.
fn part_of_deviance(count: F64, mean: F64, excess: F64) -> F64 {
  if count == 0.0 { return 1.0 / mean }
  x = excess / mean
  if x.abs() < 1e-3 {
    return (1.0 / 2.0 - x / 6.0 + x * x / 12.0 - x * x * x / 20.0) / mean
  }

  (count * (count / mean).ln() - excess) / (excess * excess)
}

// How far ln(n!) is above Stirling's formula.
fn stirling_error(n: F64) -> F64 {
  if n > 100.0 { return (1.0 / 12.0 - 1.0 / (360.0 * n * n)) / n }
  (n + 1.0).ln_gamma() - n * n.ln() + n - (tau * n).ln() / 2.0
}
