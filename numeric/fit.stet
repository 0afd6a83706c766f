// The wave that best fits a sample's rates against a baseline.
//
// In the baseline's frame, least squares is easy. The fitted rate at a place is the overall rate
// times 1 + lean · score, where the lean is the mean score of the sample.
import math { pi, tau }
import ../exact/balance
import ../exact/polygons { is_balanced }
import ../exact/ring { Point }
import ../exact/tally { Tally }
import ./exact_sums { weighted_sum }
import ./frame { Frame }
import ./jumps { Jump, Score }
import ./moments { Direction }
import ./plane { Vector }
import ./precise
import ./tails

// The heading is a unit vector in the frame. The length is 0 if it's too small for a float.
pub data Lean { heading: Vector, length: F64 }

pub data Fit {
  frame: Frame,
  count: F64,   // Of the observations.
  lean: Lean?,  // This is none if the wave is flat.
}

// The baseline must have a mark wherever the sample does.
pub fn Fit.of(sample: Tally, baseline: Tally) -> Fit {
  proved require sample.size == baseline.size and baseline.marks.size >= 3
  claim (result.lean is none) == is_balanced(sample.surplus_over(baseline))

  found = Frame.of(baseline)
  count = F64(sample.total)
  if balance.have_same_mean(sample, baseline) { return Fit { frame: found, count, lean: none } }

  lean = rough_lean(sample, baseline, found) else precise_lean(sample, baseline, found)
  Fit { frame: found, count, lean }
}

// Floats place a peak to within a billionth of a turn, if the slope is at least this share of the
// terms that cancelled to leave it.
const least_share_left = 1e-6

// Returns none if floats can't be trusted with it.
fn rough_lean(sample: Tally, baseline: Tally, within: Frame) -> Lean? {
  scale = within.scale
  whole = F64(sample.total) * F64(baseline.total)
  shares = sample.excesses_over(baseline).map(excess => F64(excess) / whole)
  offsets = within.places.map(place => place.offset)
  lean = scale.score_of(Vector {
    x: weighted_sum(shares, offsets, offset => offset.x),
    y: weighted_sum(shares, offsets, offset => offset.y),
  })

  terms = math.sum_of_pairs(shares, offsets, (share, offset) => {
    across = offset.x.abs() + (scale.slant * offset.y).abs()
    share.abs() * (across / scale.x_deviation + offset.y.abs() / scale.y_deviation)
  })

  least_slope = least_share_left * terms / min(scale.x_deviation, scale.y_deviation)
  if scale.slope_of(lean).length() <= least_slope { return none }
  Lean { heading: lean.unit(), length: lean.length() }
}

fn precise_lean(sample: Tally, baseline: Tally, within: Frame) -> Lean {
  proved require not is_balanced(sample.surplus_over(baseline))

  slope = precise.wave_slope(sample, baseline, within.chord)
  lean = within.scale.lean_of(Vector { x: slope.x, y: slope.y })
  Lean { heading: lean.unit(), length: lean.length() * slope.scale }
}

// The wave's level, as a multiple of the overall rate.
pub fn Fit.level(self) -> F64 {
  lean = @lean else return 1.0
  1.0 + lean.length * lean.heading.dot(@frame.center)
}

// Its amplitude, in the same units.
pub fn Fit.amplitude(self) -> F64 {
  lean = @lean else return 0.0
  lean.length * @frame.scale.slope_of(lean.heading).length()
}

// Where a wave with this lean is highest.
pub fn Lean.peak(self, within: Frame) -> Direction {
  chord = within.chord
  (to_middle, onward) = @angles(within)
  found = Direction { size: chord.size, point: chord.start }.turned(to_middle + onward)

  // A peak at midnight should be 0, and not 23.999….
  is_on_point = tau * found.offset.abs() / F64(chord.size) < @rounding(within)
  if is_on_point { Direction { ..found, offset: 0.0 } } else { found }
}

// The share of an angle that may be only rounding.
pub const rounding_share = 1e-13

// How far rounding may have moved the peak, in radians.
pub fn Lean.rounding(self, within: Frame) -> F64 {
  (to_middle, onward) = @angles(within)
  rounding_share * (to_middle.abs() + onward.abs())
}

// From the chord's start to the middle of its arc, and from there to the peak.
fn Lean.angles(self, within: Frame) -> (F64, F64) {
  slope = within.scale.slope_of(@heading)
  (pi * F64(within.chord.steps) / F64(within.chord.size), slope.y.atan2(slope.x))
}

// The score test for a wave that peaks anywhere. Returns half its chi-square, which is Rayleigh's Z
// on an even baseline, and its p-value.
pub fn Fit.test_anywhere(self) -> (F64, F64) {
  lean = @lean else return (0.0, 1.0)
  sizes = @frame.places.map(place => {
    Jump { size: place.score.length(), share: place.share * place.score.dot(place.score) / 2.0 }
  })

  deviate = jumps.radial_deviate(sizes, @count, @count * lean.length, dimensions: 2.0)
  (@count * lean.length.powi(2) / 2.0, (-deviate * deviate / 2.0).exp())
}

// The score test for a wave that peaks at a given point. Returns its statistic and p-value.
pub fn Fit.test_toward(self, point: Point) -> (F64, F64) {
  lean = @lean else return (0.0, 0.5)
  toward = @frame.heading_to(point)
  sum = @count * lean.length * lean.heading.dot(toward)
  scores = @frame.places.map(place => Score { value: place.score.dot(toward), chance: place.share })
  (sum / @count.sqrt(), tails.normal(jumps.deviate(scores, @count, sum)))
}
