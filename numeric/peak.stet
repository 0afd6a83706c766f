// Which directions a wave's true peak could have.
//
// If the true wave leans along some heading, the scores' parts across that heading average 0. So a
// heading is ruled out if the sample's are too many standard errors from 0, as in Fieller's method.
import math { pi }
import ../exact/tally { Tally }
import ./exact_sums { weighted_sum }
import ./fit { Fit, Lean }
import ./frame { Frame }
import ./plane { Vector }
import ./tails

// The weighted sums of x², xy and y² over some vectors.
type Squares { xx: F64, xy: F64, yy: F64 }

fn Squares.of(weights: [F64], vectors: [Vector]) -> Squares {
  Squares {
    xx: weighted_sum(weights, vectors, vector => vector.x * vector.x),
    xy: weighted_sum(weights, vectors, vector => vector.x * vector.y),
    yy: weighted_sum(weights, vectors, vector => vector.y * vector.y),
  }
}

// The same sum for the square of each vector's part along a unit vector.
fn Squares.along(self, unit: Vector) -> F64 {
  @xx * unit.x * unit.x + 2.0 * @xy * unit.x * unit.y + @yy * unit.y * unit.y
}

// The frame is turned here, so that the sample leans along x.
type Evidence {
  length: F64,
  observed: Squares,

  // What a wave adds to the baseline's squares, for each unit that it leans along x and along y.
  added_by_x: Squares,
  added_by_y: Squares,

  // The square of the most that a mean score may be off by chance, if its variance is 1.
  allowance: F64,
}

// How far the peak could be behind and ahead of its estimate, in radians. Headings more than a
// quarter turn from the sample's fit it no better than a flat wave, which the caller has ruled out.
pub fn margins(
  sample: Tally,
  baseline: Tally,
  found: Fit,
  lean: Lean,
  confidence: F64,
) -> (F64, F64) {
  places = found.frame.places
  scores = places.map(place => place.score.turned(Vector { ..lean.heading, y: -lean.heading.y }))
  observed = baseline.marks.map(mark => F64(sample.weight_at(mark.point)) / found.count)
  evidence = Evidence {
    length: lean.length,
    observed: Squares.of(observed, scores),
    added_by_x: Squares.of(
      List.filled_by(scores.size, at => places[at].share * scores[at].x),
      scores,
    ),
    added_by_y: Squares.of(
      List.filled_by(scores.size, at => places[at].share * scores[at].y),
      scores,
    ),
    allowance: tails.student_bound(confidence, found.count - 1.0).powi(2) / found.count,
  }

  (
    margin_to(evidence.furthest_heading(-1.0), lean, found.frame),
    margin_to(evidence.furthest_heading(1.0), lean, found.frame),
  )
}

// How far the peak moves if its heading is turned, with room for rounding in the peak and the turn.
fn margin_to(turn: Vector, lean: Lean, within: Frame) -> F64 {
  from = within.scale.slope_of(lean.heading)
  to = within.scale.slope_of(lean.heading.turned(turn)).turned(Vector { ..from, y: -from.y })
  to.y.abs().atan2(to.x) * (1.0 + fit.rounding_share) + 2.0 * lean.rounding(within)
}

// The headings that are left needn't be one arc, so the search comes in from a quarter turn.
const search_steps = 64

fn Evidence.furthest_heading(self, side: F64) -> Vector {
  step = side * pi / 2.0 / F64(search_steps)
  var steps = search_steps
  while steps > 0 and @rules_out(unit_at(F64(steps) * step)) { steps -= 1 }
  var inside = F64(steps) * step, outside = F64(min(steps + 1, search_steps)) * step
  for _ in 0..100 {
    middle = (inside + outside) / 2.0
    if @rules_out(unit_at(middle)) { outside = middle } else { inside = middle }
  }

  unit_at(outside)
}

fn unit_at(radians: F64) -> Vector { Vector { x: radians.cos(), y: radians.sin() } }

fn Evidence.rules_out(self, heading: Vector) -> Bool {
  across = Vector { x: -heading.y, y: heading.x }

  // The sample's own variance allows for a rare position that it caught. The baseline's, and that
  // of the steepest wave that could be true, allow for one that it missed.
  fitted = 1.0 + @steepest(heading) * @added_by(heading, across)
  variance = max(@observed.along(across), max(fitted, 1.0))
  (@length * heading.y).powi(2) > @allowance * variance
}

// What a wave adds to the mean square along a unit vector, for each unit that it leans.
fn Evidence.added_by(self, heading: Vector, unit: Vector) -> F64 {
  heading.x * @added_by_x.along(unit) + heading.y * @added_by_y.along(unit)
}

// The upper limit for the true lean along a heading, as in Wilson's interval for a share.
fn Evidence.steepest(self, heading: Vector) -> F64 {
  lean = @length * heading.x
  shift = @allowance * max(@added_by(heading, heading), 0.0) / 2.0
  lean + shift + (shift * shift + 2.0 * shift * lean + @allowance).sqrt()
}
