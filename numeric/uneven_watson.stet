// Watson's U² on points that aren't equally likely (Choulakian, Lockhart and Stephens, 1994).
//
// The ring is stretched so that each of the baseline's marks takes up its share. Only the marks'
// order matters then, and not how far apart they were.
import math
import ../exact/tally { Tally }
import ./jumps { Jump }
import ./tails

// Returns the statistic and its p-value. The baseline must have a mark wherever the sample does.
pub fn compare(sample: Tally, baseline: Tally) -> (F64, F64) {
  (count, total) = (F64(sample.total), F64(baseline.total))
  shares = baseline.marks.map(mark => F64(mark.weight) / total)

  // From the middle of each mark's share to the middle of the next.
  gaps = List.filled_by(shares.size, at => (shares[at] + shares[(at + 1) % shares.size]) / 2.0)
  var passed = List<F64>(), running: i128 = 0
  for excess in sample.excesses_over(baseline) {
    running += excess
    passed.push(F64(running) / (count * total))
  }

  mean = math.dot(gaps, passed)
  statistic = count * math.sum_of_pairs(gaps, passed, (gap, each) => gap * (each - mean).powi(2))
  (statistic, tail(statistic, count, baseline, Curve.of(shares, gaps)))
}

// In a large sample the statistic is a weighted sum of chi-squares. This is the one shifted and
// scaled chi-square that has the same mean, variance and skew.
type Curve { mean: F64, scale: F64, freedom: F64 }

// The weights of that sum are the modes of a ring of beads on springs. Going once round it gives
// their characteristic polynomial, of which this keeps the lowest powers. No term is negative.
fn Curve.of(shares: [F64], gaps: [F64]) -> Curve {
  (one, zero) = ([1.0, 0.0, 0.0, 0.0, 0.0], [0.0; 5])
  (heights, _) = go_round(shares, gaps, one, zero)
  (_, slopes) = go_round(shares, gaps, zero, one)

  // These add up the weights, their products in pairs and their products in threes.
  (mean, pairs, threes) = (heights[2] + slopes[2], heights[3] + slopes[3], heights[4] + slopes[4])
  squares = mean * mean - 2.0 * pairs
  cubes = mean.powi(3) - 3.0 * mean * pairs + 3.0 * threes
  scale = cubes / squares
  Curve { mean, scale, freedom: squares / (scale * scale) }
}

// Its constant term comes first.
type Polynomial = [F64; 5]

fn go_round(
  shares: [F64],
  gaps: [F64],
  take height: Polynomial,
  take slope: Polynomial,
) -> (Polynomial, Polynomial) {
  for index, share in shares {
    for power in 0..height.size { height[power] += share * slope[power] }
    for power in 1..height.size { slope[power] += gaps[index] * height[power - 1] }
  }

  (height, slope)
}

fn tail(statistic: F64, count: F64, baseline: Tally, curve: Curve) -> F64 {
  dimensions = curve.mean / curve.scale
  sizes = baseline.marks.map(mark => {
    share = F64(mark.weight) / F64(baseline.total)
    others = F64(baseline.total - mark.weight) / F64(baseline.total)

    // This is the statistic of one observation here. It's spread over all the dimensions, so only
    // what's left when the rest have their usual part can make a jump.
    alone = others * (1.0 + share) / 4.0 - 2.0 * curve.mean
    left = alone / curve.scale - (dimensions - 1.0)
    Jump { size: max(left, 0.0).sqrt(), share: share * alone / curve.mean }
  })

  length = (count * statistic / curve.scale).sqrt()
  deviate = jumps.radial_deviate(sizes, count, length, dimensions)
  tails.chi_square(max(deviate * deviate - dimensions + curve.freedom, 0.0), curve.freedom)
}
