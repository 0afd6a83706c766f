// How surprising a sum of scores is, when a few observations with large scores could have made it.
//
// A sum is close to normal only if no one observation matters much. Against an uneven baseline, one
// that lands where there's little exposure makes it jump. So the sum is stepped back for being
// coarse, and then judged by Chernoff's exponent, which follows the scores' real tail.
import math

pub data Score { value: F64, chance: F64 }

// A smaller sum is no surprise anyway, and its powers could be too small for a float.
const least_sum = 1e-12

// The normal deviate that's about as rare as this sum of `count` scores, and never more than the
// plain one. The scores have a mean of 0 and a variance of 1. If the sum stands for one in several
// dimensions, its steps blur each other.
pub fn deviate(scores: [Score], count: F64, sum: F64, dimensions: F64 = 1.0) -> F64 {
  if sum < least_sum { return sum / count.sqrt() }

  // A jump counts as no more than it takes to reach the sum. Otherwise one that's huge and very
  // rare would make every sum look ordinary.
  held = scores.map(score => Score { ..score, value: min(score.value, sum) })

  // Half a step is Yates's correction. The smallest samples need up to twice that to keep the
  // bounds on false alarms, which was found by searching for the worst baselines.
  reach = sum - step_of(held, sum) / 2.0 * (1.0 + 1.0 / count) / dimensions
  if reach <= 0.0 { return 0.0 }
  min(reach / count.sqrt(), (2.0 * count * exponent(held, reach / count)).sqrt())
}

// How far one observation can move a sum of vectors, and its share of that sum's variance.
pub data Jump { size: F64, share: F64 }

// The same for the length of a sum of vectors, whose variance is at most 1 any way. Each jump is
// taken to be as lopsided as a score of its size can be, and all to point the same way.
pub fn radial_deviate(jumps: [Jump], count: F64, length: F64, dimensions: F64) -> F64 {
  var scores = List<Score>(), even_share = 0.0
  for jump in jumps {
    if min(jump.size, length) <= 1.0 {
      even_share += jump.share
      continue
    }

    // A jump that's held to the length keeps its chance, and the rest of its variance goes to a
    // coin.
    size = min(jump.size, length)
    chance = jump.share / (1.0 + jump.size * jump.size)
    scores.push(Score { value: size, chance })
    scores.push(Score { value: -1.0 / size, chance: chance * size * size })
    even_share += jump.share - chance * (1.0 + size * size)
  }

  for value in [1.0, -1.0] { scores.push(Score { value, chance: even_share / 2.0 }) }
  deviate(scores, count, length, dimensions)
}

// The size of a typical score, where each counts by its part in the variance.
fn step_of(scores: [Score], most: F64) -> F64 {
  math.sum_of(scores, score => score.chance * min(score.value.abs(), most).powi(3))
    / math.sum_of(scores, score => score.chance * min(score.value.abs(), most).powi(2))
}

// A float can hold e to this power, with room for sums.
const largest_power = 600.0

// The most that tilt * mean - ln E exp(tilt * score) can be. The chance that n scores average at
// least that mean is at most exp(-n * this).
fn exponent(scores: [Score], mean: F64) -> F64 {
  top = scores.max_by(score => score.value) else panic("there are scores")

  // The search starts from Bennett's tilt, which is the best one if every score is the top one.
  var low = (mean * top.value).log1p() / top.value, high = largest_power / top.value
  for _ in 0..24 {
    middle = (low * high).sqrt()
    pull = math.sum_of(scores, score => {
      power = middle * score.value
      bend = curvature(power)
      score.chance * (score.value * (bend + power) - mean * bend)
    })

    if pull < mean { low = middle } else { high = middle }
  }

  growth = math.sum_of(scores, score => score.chance * curvature(low * score.value))
  max(low * mean - growth.log1p(), 0.0)
}

// e^x - 1 - x, which keeps its digits near 0.
fn curvature(x: F64) -> F64 {
  if x.abs() < 1e-4 { x * x / 2.0 * (1.0 + x / 3.0 + x * x / 12.0) } else { x.expm1() - x }
}
