import circular { Cycle, Sample }
import math { tau }
import ./helpers { Small, agrees, hours }

test "eleven at night and one in the morning average to exactly midnight" {
  per_hour = each(1, 60, 3600, 3_600_000_000_000)
  expect Sample(Cycle(24 * per_hour), [23 * per_hour, per_hour]).mean() == 0.0
}

test "the mean is undefined when the directions cancel out" {
  sample = hours([2, 10, 18, 5, 17])
  expect sample.mean() is none and sample.rounded_mean() is none
  spread = sample.spread()
  expect spread.resultant_length == 0.0 and spread.variance == 1.0
  expect spread.standard_deviation == F64.infinity()
}

test "a mean and spread agree with 40-digit arithmetic" {
  sample = Sample(Cycle(360), [45, 55, 81, 96, 110, 117, 132, 154])
  expect agrees(sample.mean(), 98.9877519504)
  expect agrees(sample.spread().resultant_length, 0.82521774482)
  expect agrees(sample.spread().standard_deviation, 35.5148798044)
}

test "axes reinforce their opposites, and cancel at right angles" {
  axes = Cycle(360, :same)
  expect Sample(axes, [170, 190, 0]).mean() == 0.0
  expect Sample(axes, [30, 210]).mean() == 30.0
  expect Sample(axes, [30, 120]).mean() is none
  expect Sample(Cycle(7, :same), [4]).mean() == 0.5
  expect Sample(Cycle(7, :same), [4]).rounded_mean() == 4
}

expect hours([23, 0, 0]).rounded_mean() == 0

test "one value is its own mean, with no spread" (position: Int, length: Int) {
  cycle = Cycle(length) catch _ { return }
  sample = Sample(cycle, [position])
  expect sample.rounded_mean() == position.floor_mod(length)
  expect sample.spread().standard_deviation == 0.0
}

test "a tight cluster keeps its digits on the largest cycle" {
  center = each(0, 7_000_000_000_000_000_001)
  sample = Sample(Cycle(Int.max_value()), [center - 3, center + 3])
  expect sample.rounded_mean() == center
  expect agrees(sample.spread().standard_deviation, 3.0)
}

test "two values have the middle as their mean, to within a billionth of the cycle" {
  length = each(360, 86_400_000, 86_400_000_000_000, Int.max_value())
  center = length / each(3, 7)
  reach = length / 4 - 1 - length / each(8, 1000, 4_000_000, 10_000_000, length)
  found = Sample(Cycle(length), [center - reach, center + reach]).rounded_mean()
  expect found is some(position) and (position - center).abs() <= length / 1_000_000_000
}

test "the mean and spread describe the sum of the unit vectors" (small: Small) {
  period = F64(small.length) / if small.opposites == :same { 2.0 } else { 1.0 }
  var x = 0.0, y = 0.0
  for (position, weight) in small.observations() {
    x += F64(weight) * (tau * F64(position) / period).cos()
    y += F64(weight) * (tau * F64(position) / period).sin()
  }

  sample = small.sample()
  expect (sample.mean() is none) == (x.hypot(y) < 1e-9)
  mean = sample.mean() else return
  length = sample.spread().resultant_length * F64(sample.total_weight())
  expect 0.0 <= mean < period
  expect x.is_near(length * (tau * mean / period).cos(), 1e-9)
  expect y.is_near(length * (tau * mean / period).sin(), 1e-9)
}

test "one value decides the mean among huge weights that cancel" {
  extra = each(0..24)
  heavy = 3_000_000_000_000_000_000
  sample = Sample.weighted(Cycle(24), [(1, heavy), (9, heavy), (17, heavy), (extra, 1)])
  expect agrees(sample.mean(), F64(extra))
  expect agrees(sample.spread().resultant_length, 1.0 / 9e18)
}

test "values that are one step from opposite have a mean" {
  half = 1 << 61
  expect agrees(Sample(Cycle(2 * half), [0, half - 1]).mean(), 0.5 * F64(half))
  expect agrees(Sample(Cycle(2 * half), [0, half + 1]).mean(), 1.5 * F64(half))
}

// A pair of diagonals pulls with √2 times its weight, and p² - 2q² is always 1 or -1. So the sum is
// 1 / (p + q√2) long, and changes sides each time.
test "near misses on a short cycle have a mean" {
  var p = 1, q = 1, side = 4
  while p < 1 << 60 {
    sample = Sample.weighted(Cycle(8), [(0, p), (3, q), (5, q)])
    expected = 1.0 / (F64(p) + F64(q) * 2.0.sqrt()) / F64(p + 2 * q)
    expect sample.rounded_mean() == side and agrees(sample.spread().resultant_length, expected)
    (p, q, side) = (p + 2 * q, p + q, 4 - side)
  }
}

// These are the terms of (1 - z)^41, where z is one step. Their sum is about 1e-732 long, and
// points 41 quarter turns backward.
test "a mean is found even if its vector is too short for a float" {
  half = 1 << 61
  var observations = List<(Int, Int)>(), binomial = 1
  for power in 0..=41 {
    observations.push((power + power % 2 * half, binomial))
    binomial = binomial * (41 - power) / (power + 1)
  }

  sample = Sample.weighted(Cycle(2 * half), observations)
  expect agrees(sample.mean(), 1.5 * F64(half))
  expect sample.spread().standard_deviation.is_finite()
}
