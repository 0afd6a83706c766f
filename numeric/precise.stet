// The mean vector of directions that nearly cancel, computed with as many bits as it takes.
import big { Integer }
import ../exact/polygons { is_balanced }
import ../exact/tally { Tally }
import ./frame { Chord }

part precise_fit

// How many low bits of a mean may be wrong. Each mark costs at most 63 products, each factor is off
// by a few hundred units for each term of its series, and there are fewer than 2^48 marks.
const noisy_bits = 96
const wanted_bits = 60

// Returns the vector's angle from point 0 in radians, and the logarithm of its length. The
// directions mustn't cancel out, or no number of bits would be enough.
pub fn mean_vector(tally: Tally) -> (F64, F64) {
  proved require not is_balanced(tally.weights())

  var bits: Size = 240
  loop {
    sum = vector_sum(tally, bits)
    noise = Integer.from_int(tally.total).shl(noisy_bits)
    (x, y) = (divide(sum.x, noise), divide(sum.y, noise))
    found_bits = max(x.magnitude.bit_length(), y.magnitude.bit_length())
    if found_bits >= wanted_bits {
      // The vector may be too short for a float, so its scale is kept apart.
      (scaled_x, scaled_y) = (to_float(x, found_bits), to_float(y, found_bits))
      log_scale = F64(found_bits + noisy_bits - bits) * 2.0.ln()
      return (scaled_y.atan2(scaled_x), scaled_x.hypot(scaled_y).ln() + log_scale)
    }

    if bits > enough_bits(tally) { panic("only directions that cancel out need more bits") }
    bits *= 2
  }
}

// A sum that isn't 0 has fewer conjugates than the ring has points. None is longer than the total
// weight, and their product with it is a whole number. So the mean is at least 1 / total^size long.
fn enough_bits(tally: Tally) -> i128 {
  i128(tally.size) * tally.total.bit_width() + noisy_bits + wanted_bits
}

// It multiplies as a complex number does. Here and below, the Integer n stands for n / 2^bits.
type LongVector { x: Integer, y: Integer }

fn LongVector.times(self, other: LongVector, bits: Size) -> LongVector {
  LongVector {
    x: @x.mul(other.x).sub(@y.mul(other.y)).shr(bits),
    y: @x.mul(other.y).add(@y.mul(other.x)).shr(bits),
  }
}

// Uses Horner's rule, so that only the powers of two need a series.
fn vector_sum(tally: Tally, bits: Size) -> LongVector {
  turn = full_turn(bits)
  rotations = List.filled_by(tally.size.bit_width(), power => {
    unit_vector(divide(turn.shl(power), Integer.from_int(tally.size)), bits)
  })

  var sum = LongVector { x: Integer.from_int(0), y: Integer.from_int(0) }
  for index, mark in reverse tally.marks {
    sum.x = sum.x.add(Integer.from_int(mark.weight).shl(bits))
    gap = mark.point - if index == 0 { 0 } else { tally.marks[index - 1].point }
    for power in 0..gap.bit_width() {
      if ((gap >> power) & 1) == 1 { sum = sum.times(rotations[power], bits) }
    }
  }

  sum
}

// The Taylor series of e^(i * radians).
fn unit_vector(radians: Integer, bits: Size) -> LongVector {
  var sum = LongVector { x: Integer.from_int(0), y: Integer.from_int(0) }
  var term = Integer.from_int(1).shl(bits), order = 0
  while not term.is_zero() {
    edit total = if order % 2 == 0 { sum.x } else { sum.y }
    total = if order % 4 < 2 { total.add(term) } else { total.sub(term) }
    order += 1
    term = divide(term.mul(radians).shr(bits), Integer.from_int(order))
  }

  sum
}

// Two pi, by Machin's formula.
fn full_turn(bits: Size) -> Integer {
  arccotangent(5, bits).mul_int(32).sub(arccotangent(239, bits).mul_int(8))
}

fn arccotangent(number: Int, bits: Size) -> Integer {
  var sum = Integer.from_int(0), order = 1
  var power = divide(Integer.from_int(1).shl(bits), Integer.from_int(number))
  while not power.is_zero() {
    sum = sum.add(divide(power, Integer.from_int(order)))
    power = divide(power, Integer.from_int(-number * number))
    order += 2
  }

  sum
}

fn divide(number: Integer, divisor: Integer) -> Integer {
  number.div_rounded(divisor, :down) else panic("no divisor here is 0")
}

fn to_float(number: Integer, bits: Size) -> F64 {
  number.divide_to_float(Integer.from_int(1).shl(bits)) else panic("the quotient is at most 1")
}
