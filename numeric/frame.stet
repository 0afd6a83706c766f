// Coordinates in which a baseline's unit vectors have a mean of 0, and a variance of 1 every way.
//
// Exposure may crowd onto one or two spots, where plain sines and cosines would lose the digits
// that tell its points apart. So each point is first measured from a chord between two such spots.
import math { pi }
import ../exact/ring { Point, RingSize }
import ../exact/tally { Tally }
import ./exact_sums { weighted_sum }
import ./plane { Vector }

// It ends this many steps from its start, the short way round. Its x axis points across it, to the
// middle of its arc, and its y axis is a quarter turn ahead of that.
pub data Chord { size: RingSize, start: Point, steps: Int }

// Where a point is, from the chord's start. As products, both coordinates keep all their digits.
fn Chord.offset_of(self, point: Point) -> Vector {
  from_start = ring.signed_steps(@size, @start, point)
  length = 2.0 * half_angle(from_start, @size).y
  from_end = half_angle(i128(from_start) - @steps, @size)
  Vector { x: -length * from_end.y, y: length * from_end.x }
}

// The unit vector at half the angle of this many steps. Each coordinate is the sine of an angle
// that was reflected in whole numbers, so it's accurate even near 0.
fn half_angle(steps: i128, size: RingSize) -> Vector {
  near = if steps.abs() > size { steps - steps.sign() * 2 * size } else { steps }
  Vector {
    x: (pi / 2.0 * F64(size - 2 * near.abs()) / F64(size)).sin(),
    y: (pi * F64(near.sign() * min(near.abs(), size - near.abs())) / F64(size)).sin(),
  }
}

// A mark of the baseline. Its offset is in the chord's coordinates, and its score in the frame's.
pub data Place { share: F64, offset: Vector, score: Vector }

// The slant is how much x grows with y, and x's deviation is what's left without that.
pub data Scale { slant: F64, x_deviation: F64, y_deviation: F64 }

// Takes a difference in the chord's coordinates to the frame's.
pub fn Scale.score_of(self, offset: Vector) -> Vector {
  Vector { x: (offset.x - @slant * offset.y) / @x_deviation, y: offset.y / @y_deviation }
}

// A wave is a plane over the circle. This takes its slope in the frame to its slope over the chord.
pub fn Scale.slope_of(self, lean: Vector) -> Vector {
  x = lean.x / @x_deviation
  Vector { x, y: lean.y / @y_deviation - @slant * x }
}

// The reverse of `slope_of`.
pub fn Scale.lean_of(self, slope: Vector) -> Vector {
  Vector { x: slope.x * @x_deviation, y: (slope.y + @slant * slope.x) * @y_deviation }
}

pub data Frame {
  chord: Chord,
  scale: Scale,
  center: Vector,       // The score of the circle's center.
  places: List<Place>,  // There's one for each mark.
}

pub fn Frame.of(baseline: Tally) -> Frame {
  require baseline.marks.size >= 3

  chord = chord_of(baseline)
  shares = baseline.marks.map(mark => F64(mark.weight) / F64(baseline.total))
  offsets = baseline.marks.map(mark => chord.offset_of(mark.point))
  mean = Vector {
    x: weighted_sum(shares, offsets, offset => offset.x),
    y: weighted_sum(shares, offsets, offset => offset.y),
  }

  centered = offsets.map(offset => offset.minus(mean))
  y_variance = weighted_sum(shares, centered, each => each.y * each.y)
  slant = weighted_sum(shares, centered, each => each.x * each.y) / y_variance
  x_variance = weighted_sum(shares, centered, each => (each.x - slant * each.y).powi(2))
  scale = Scale { slant, x_deviation: x_variance.sqrt(), y_deviation: y_variance.sqrt() }
  half = half_angle(chord.steps, chord.size)
  Frame {
    chord,
    scale,
    center: scale.score_of(Vector { x: -half.x, y: half.y }.minus(mean)),
    places: List.filled_by(shares.size, index => {
      Place { share: shares[index], offset: offsets[index], score: scale.score_of(centered[index]) }
    }),
  }
}

// The unit vector in the frame along which a wave leans, if it peaks at this point.
pub fn Frame.heading_to(self, point: Point) -> Vector {
  from_start = ring.signed_steps(@chord.size, @chord.start, point)
  @scale.lean_of(half_angle(2 * i128(from_start) - @chord.steps, @chord.size)).unit()
}

// From the heaviest mark to the one that adds most to the scatter around it.
fn chord_of(baseline: Tally) -> Chord {
  size = baseline.size
  heaviest = baseline.marks.max_by(mark => mark.weight) else panic("a tally has a mark")
  furthest = baseline.marks.max_by(mark => {
    F64(mark.weight) * F64(ring.signed_steps(size, heaviest.point, mark.point)).powi(2)
  }) else panic("a tally has a mark")

  steps = ring.signed_steps(size, heaviest.point, furthest.point)
  Chord { size, start: heaviest.point, steps }
}
