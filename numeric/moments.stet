// The mean of a tally's unit vectors, and how they scatter around it.
import math { tau }
import ../exact/balance
import ../exact/polygons { is_balanced }
import ../exact/ring { Point, RingSize }
import ../exact/tally { Tally }
import ./exact_sums { mean_over }
import ./plane { sine, versine }
import ./precise

// Floats place a mean vector of this length to within a billionth of a turn. They can't be trusted
// with a shorter one.
const shortest_for_floats = 1e-6

// A place on the ring: its nearest point, and up to half a step either way. A single float would
// blur neighboring points on a large ring.
pub data Direction { size: RingSize, point: Point, offset: F64 = 0.0 }

// The fraction of a full turn from here to another direction, the short way round.
pub fn Direction.turns_to(self, point: Point, offset: F64 = 0.0) -> F64 {
  turns = (F64(ring.signed_steps(@size, @point, point)) + (offset - @offset)) / F64(@size)
  if turns.abs() > 0.5 { turns - turns.sign() } else { turns }
}

// By less than a full turn, either way.
pub fn Direction.turned(self, radians: F64) -> Direction {
  steps = @offset + radians / tau * F64(@size)
  whole = steps.round().to_int() else panic("less than a turn fits in an Int")
  point = ring.advance(@size, @point, whole.floor_mod(@size))
  Direction { size: @size, point, offset: steps - steps.round() }
}

pub data Moments {
  mean: Direction?,  // This is none if the vectors cancel out.

  // The logarithm of the mean vector's length keeps its digits when that's near either 0 or 1.
  log_length: F64,
}

pub fn Moments.of(tally: Tally) -> Moments {
  claim (result.mean is none) == is_balanced(tally.weights())
  claim if result.mean is some(found) { found.point < tally.size }

  if balance.cancels_out(tally) { return Moments { mean: none, log_length: -F64.infinity() } }

  (mean, log_length) = mean_vector(tally)

  // This is the mean of 1 - cos, written so that it stays accurate in a tight cluster.
  variance = mean_around(tally, mean, versine)
  Moments { mean, log_length: if variance < 0.5 { (-variance).log1p() } else { log_length } }
}

// The direction of a mean vector that isn't 0, and the logarithm of its length.
fn mean_vector(tally: Tally) -> (Direction, F64) {
  proved require not is_balanced(tally.weights())

  (rough, rough_length) = mean_vector_from(tally, tally.marks[0].point)
  if rough_length < shortest_for_floats {
    (radians, log_length) = precise.mean_vector(tally)
    return (Direction { size: tally.size, point: 0 }.turned(radians), log_length)
  }

  // Measured from their center, symmetric values cancel exactly. So 23 and 1 give 0, not 23.999….
  (mean, length) = mean_vector_from(tally, rough.point)
  (mean, length.ln())
}

fn mean_vector_from(tally: Tally, point: Point) -> (Direction, F64) {
  origin = Direction { size: tally.size, point }
  x = mean_around(tally, origin, turns => (tau * turns).cos())
  y = mean_around(tally, origin, sine)
  (origin.turned(y.atan2(x)), x.hypot(y))
}

// The mean of a function of each observation's angle from the origin, in turns.
fn mean_around(tally: Tally, origin: Direction, f: fn(F64) -> F64) -> F64 {
  mean_over(tally, at => f(origin.turns_to(tally.marks[at].point)))
}
