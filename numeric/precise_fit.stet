// The slope of a wave that's nearly flat, or nearly undetermined, with as many bits as it takes.
part of precise

// A slope's two coordinates can count for very different amounts, and each has to keep its digits.
const wanted_slope_bits = 3 * wanted_bits

// The slope is x and y times the scale, which is 0 if it's too small for a float.
pub data Slope { x: F64, y: F64, scale: F64 }

// In the chord's coordinates, and as a multiple of the overall rate. The wave mustn't be flat, or
// no number of bits would be enough.
pub fn wave_slope(sample: Tally, baseline: Tally, chord: Chord) -> Slope {
  proved require not is_balanced(sample.surplus_over(baseline))

  excesses = sample.excesses_over(baseline)
  var bits: Size = 380
  loop {
    sums = Sums.of(baseline, excesses, bits)
    (pull, determinant) = sums.solve(sample.total, baseline.total, bits)
    slope = pull.times(undo_turn_to(chord, bits), bits)
    found_bits = max(slope.x.magnitude.bit_length(), slope.y.magnitude.bit_length())
    determinant_bits = determinant.magnitude.bit_length()
    if min(found_bits, determinant_bits) >= noisy_bits + wanted_slope_bits {
      return Slope {
        x: to_float(slope.x, found_bits),
        y: to_float(slope.y, found_bits),
        scale: (1.0 / to_float(determinant, determinant_bits)).ldexp(found_bits - determinant_bits),
      }
    }

    bits *= 2
  }
}

// The baseline's unit vectors weighted by excess, and they and their (x², xy) weighted by exposure.
// Those products keep twice the bits.
type Sums { excess: LongVector, plain: LongVector, squared: LongVector }

fn Sums.of(baseline: Tally, excesses: [i128], bits: Size) -> Sums {
  // A table of rotations for each digit of a gap saves products, if there are enough gaps.
  digit_bits = max(baseline.marks.size.bit_width() - 4, 1)
  tables = List.filled_by(baseline.size.bit_width().ceil_div(digit_bits), place => {
    radians = divide(full_turn(bits).shl(place * digit_bits), Integer.from_int(baseline.size))
    powers_of(unit_vector(radians, bits), 1 << digit_bits, bits)
  })

  var sums = Sums { excess: whole(0, bits), plain: whole(0, bits), squared: whole(0, bits) }
  var unit = whole(1, bits)
  for index, mark in baseline.marks {
    gap = mark.point - if index == 0 { 0 } else { baseline.marks[index - 1].point }
    for place, rotations in tables {
      digit = (gap >> (place * digit_bits)) % rotations.size
      if digit > 0 { unit = unit.times(rotations[digit], bits) }
    }

    exposure = Integer.from_int(mark.weight)
    sums.excess.add(unit, Integer.from_i128(excesses[index]))
    sums.plain.add(unit, exposure)
    sums.squared.add(LongVector { x: unit.x.mul(unit.x), y: unit.x.mul(unit.y) }, exposure)
  }

  sums
}

// Cramer's rule for the normal equations. The slope is the vector over the determinant.
fn Sums.solve(self, count: Int, exposure: Int, bits: Size) -> (LongVector, Integer) {
  excess = @excess.over(count).over(exposure)
  (mean, squared) = (@plain.over(exposure), @squared.over(exposure))
  xx = squared.x.sub(mean.x.mul(mean.x)).shr(bits)
  yy = Integer.from_int(1).shl(2 * bits).sub(squared.x).sub(mean.y.mul(mean.y)).shr(bits)
  xy = squared.y.sub(mean.x.mul(mean.y)).shr(bits)
  pull = LongVector {
    x: yy.mul(excess.x).sub(xy.mul(excess.y)).shr(bits),
    y: xx.mul(excess.y).sub(xy.mul(excess.x)).shr(bits),
  }

  (pull, xx.mul(yy).sub(xy.mul(xy)).shr(bits))
}

// The rotation that takes the middle of a chord's arc to point 0.
fn undo_turn_to(chord: Chord, bits: Size) -> LongVector {
  halves = 2 * i128(chord.size)
  back = Integer.from_i128((-2 * i128(chord.start) - chord.steps).floor_mod(halves))
  unit_vector(divide(full_turn(bits).mul(back), Integer.from_i128(halves)), bits)
}

fn powers_of(base: LongVector, count: Size, bits: Size) -> List<LongVector> {
  var powers: List<LongVector> = [whole(1, bits)]
  for power in 1..count { powers.push(powers[power - 1].times(base, bits)) }
  powers
}

fn whole(number: Int, bits: Size) -> LongVector {
  LongVector { x: Integer.from_int(number).shl(bits), y: Integer.from_int(0) }
}

fn LongVector.add(edit self, other: LongVector, weight: Integer) {
  @x = @x.add(other.x.mul(weight))
  @y = @y.add(other.y.mul(weight))
}

fn LongVector.over(self, divisor: Int) -> LongVector {
  LongVector { x: divide(@x, Integer.from_int(divisor)), y: divide(@y, Integer.from_int(divisor)) }
}
