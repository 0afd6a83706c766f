// Watson's U² on a ring of equally likely points (Choulakian, Lockhart and Stephens, 1994). The
// usual form assumes that no two values tie, and would find clusters in any large set of weekdays.
import math { pi }
import ../exact/ring { RingSize }
import ../exact/tally { Tally }

// The points from one mark up to the next. At each, the excess is the share of the weight that has
// been passed, less the share of the ring. It falls steadily along a stretch.
type Stretch { share: F64, mean_excess: F64, excess_variance: F64 }

// The total weight times the variance of the excess over all the ring's points.
pub fn statistic(tally: Tally) -> F64 {
  running = tally.running_weights()
  size = F64(tally.size)
  stretches = List.filled_by(tally.marks.size, index => {
    point = tally.marks[index].point
    next = tally.marks[(index + 1) % tally.marks.size].point
    width = F64(if next > point { next - point } else { tally.size - (point - next) })
    scaled_excess = i128(running[index + 1]) * tally.size - i128(point + 1) * tally.total
    Stretch {
      share: width / size,
      mean_excess: (F64(scaled_excess) / F64(tally.total) - (width - 1.0) / 2.0) / size,
      excess_variance: (width * width - 1.0) / (12.0 * size * size),
    }
  })

  mean = math.sum_of(stretches, stretch => stretch.share * stretch.mean_excess)
  F64(tally.total) * math.sum_of(stretches, stretch => {
    stretch.share * (stretch.excess_variance + (stretch.mean_excess - mean).powi(2))
  })
}

// The chance of a statistic at least this large, in a large sample. Its moment generating function
// at 2 (k sin a)² is k sin(a) / sin(k a), on a ring of size k, and each pole of that gives a term.
pub fn tail(u_squared: F64, size: RingSize) -> F64 {
  // Terms past the hundredth matter only for a statistic so small that its tail is 1.
  poles = (size - 1) / 2
  if u_squared == 0.0 or (poles > 100 and u_squared < 0.003) { return 1.0 }

  k = F64(size)
  var sum = if size % 2 == 0 { even_remainder(u_squared, size) } else { 0.0 }
  for pole in 1..=min(poles, 100) {
    angle = pi * F64(pole) / k
    term = 2.0 * angle.cos() * (-2.0 * u_squared * (k * angle.sin()).powi(2)).exp()
    sum += if pole % 2 == 1 { term } else { -term }
  }

  min(sum, 1.0)  // Rounding can take it just past 1.
}

// On an even ring that function also has a branch cut. The integral along it is smooth and dies
// away quickly, so the midpoint rule is accurate.
fn even_remainder(u_squared: F64, size: RingSize) -> F64 {
  k = F64(size)
  step = 0.1 / k
  var integral = 0.0
  for index in 0..800 {
    s = (F64(index) + 0.5) * step
    integral += step * s.sinh() / (k * s).sinh() * (-2.0 * u_squared * (k * s.cosh()).powi(2)).exp()
  }

  integral * k / pi * if size % 4 == 2 { 2.0 } else { -2.0 }
}
