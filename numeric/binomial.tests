// The references were computed with mpmath, at 60 digits.

import random

const most = Int.max_value()

fn is_exact(found: F64, expected: F64) -> Bool { found.is_near(expected, 1e-10 * expected) }
fn is_close(found: F64, expected: F64) -> Bool { found.is_near(expected, 1e-6 * expected) }

expect at_least(3, 3, 7, 7) == 1.0
expect is_exact(at_least(1, 100, 1, 2001), 0.0487586890192)
expect is_exact(at_least(10, 100, 1, 2001), 1.61463810258e-20)
expect is_exact(at_least(50, 790, 1, 36), 1.17507494553e-7)
expect is_exact(at_least(5, 10, 1, 2), 0.623046875)
expect is_exact(at_least(10, 10, 1, 2), 0.0009765625)
expect is_exact(at_least(999, 1998, 1, 2), 0.508923967557)
expect is_exact(at_least(1000, 2000, 1, 2), 0.508919505573)
expect is_exact(at_least(999, 1_000_000, 9, 10_000), 0.000612539162393)
expect is_exact(at_least(1000, 1_000_000, 9, 10_000), 0.000546973600765)
expect is_exact(at_least(1000, 1_000_000, 1, 1000), 0.504211555167)
expect is_exact(at_least(1000, 1_000_000, 6, 10_000), 2.1450454028e-50)
expect is_exact(at_least(999_000, 1_000_000, 9988, 10_000), 1.52163701095e-9)

// These are on either side of the change from the sum to the formula.
expect is_exact(at_least(999_999, 1_999_998, 1, 2), 0.500282094898)
expect is_close(at_least(1_000_000, 2_000_000, 1, 2), 0.500282094757)
expect is_exact(at_least(999_999, 1_000_000_000, 997, 1_000_000), 0.00133591584228)
expect is_close(at_least(1_000_000, 1_000_000_000, 997, 1_000_000), 0.0013315281666)
expect is_close(at_least(1_000_000, 1_000_000_000, 1, 1000), 0.500133180348)
expect is_close(at_least(1_000_000, 1_000_000_000, 970, 1_000_000), 3.13485412953e-202)
expect is_close(at_least(999_000_000, 1_000_000_000, 998_994, 1_000_000), 1.04672916052e-9)

// Floats can't hold these numbers, or tell the last three shares from 1.
expect is_exact(at_least(1, 1, 1, most), 1.08420217249e-19)
expect is_exact(at_least(1, most, 1, most), 0.632120558829)
expect is_exact(at_least(30, most, 3, most), 4.27704772143e-20)
expect is_close(at_least((1 << 62) + 5_000_000_000, most, 1, 2), 0.00049611169772)
expect is_exact(at_least(most, most, most - 1, most), 0.367879441171)
expect is_exact(at_least(most - 2, most, most - 9, most), 0.00623219510638)
expect is_close(at_least(most - 1_000_000, most, most - 1_005_000, most), 3.00298747511e-7)

test "the chances are those of Pascal's triangle" {
  (part, whole) = each((1, 2), (1, 24), (5, 7), (999, 1000))
  hit = F64(part) / F64(whole)
  var chances: List<F64> = [1.0]
  for tries in 1..=120 {
    chances = List.filled_by(tries + 1, hits => {
      (chances.get(hits - 1) else 0.0) * hit + (chances.get(hits) else 0.0) * (1.0 - hit)
    })

    for hits in (tries * part).ceil_div(whole)..=tries {
      expect is_exact(at_least(hits, tries, part, whole), chances[hits..].sum())
    }
  }
}

// A binomial's median is its mean, if that's whole.
test "a count at its mean has at least an even chance, and one above it has less" (seed: Int) {
  var rng = random.new(seed)
  whole = 2 + (rng.below(most - 1) >> rng.below(63))
  small = 1 + (rng.below(whole - 1) >> rng.below(63))
  part = if rng.chance(0.5) { small } else { whole - small }
  times = 1 + (rng.below(most / whole) >> rng.below(63))
  expect 0.5 - 1e-9 <= at_least(part * times, whole * times, part, whole) <= 1.0
  expect 0.0 < at_least(part * times + 1, whole * times, part, whole) <= 0.5 + 1e-9
}
