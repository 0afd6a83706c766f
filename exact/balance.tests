import random
import ./tally { Mark }

fn tally_of(size: Int, weighted: [(Int, Int)]) -> Tally {
  marks = weighted.map(((point, weight)) => Mark { point, weight })
  Tally.of(size, marks) else panic("the weights are too large")
}

fn cancels(size: Int, weighted: [(Int, Int)]) -> Bool { cancels_out(tally_of(size, weighted)) }

fn once(points: [Int]) -> List<(Int, Int)> { points.map(point => (point, 1)) }

expect cancels(24, once([3, 15]))
expect cancels(24, once([1, 9, 17]))
expect not cancels(24, [(3, 2), (15, 1)])
expect not cancels(1, once([0]))

test "points may cancel though they hold no regular polygon" {
  expect cancels(30, once([5, 6, 12, 18, 24, 25]))
}

test "a miss by one step or one unit of weight isn't cancellation" {
  half = 1 << 61
  expect cancels(2 * half, [(0, half), (half, half)])
  expect not cancels(2 * half, [(0, half), (half + 1, half)])
  expect not cancels(2 * half, [(0, half), (half, half + 1)])
}

test "regular polygons cancel, until a point is added" (polygons: List<(u8, u32, u8)>, extra: u32) {
  size = 614_889_782_588_491_410 * 12  // Every prime up to 47 divides this.
  corner_counts = [2, 3, 4, 5, 7, 9, 11, 13, 47]
  var weighted = once([0, size / 2])
  for (choice, start, weight) in polygons {
    corners = corner_counts[Int(choice) % corner_counts.size]
    for corner in 0..corners {
      weighted.push((size / corners * corner + start, Int(weight) + 1))
    }
  }

  expect cancels(size, weighted)
  expect not cancels(size, weighted + once([extra]))
}

// On rings this small, a sum that isn't 0 is far larger than a float's error.
test "every subset of a small ring agrees with trigonometry" {
  size = each(1..=15)
  for subset in 1..(1 << size) {
    points = List.filled_by(size, point => Int(point)).filter(point => ((subset >> point) & 1) == 1)
    var x = 0.0, y = 0.0
    for point in points {
      angle = (360.0 * F64(point) / F64(size)).to_radians()
      x += angle.cos()
      y += angle.sin()
    }

    expect cancels(size, once(points)) == (x.hypot(y) < 1e-9)
  }
}

// Returns the quotient and the remainder. A polynomial's constant term comes first, and the
// divisor's last is 1.
fn long_division(polynomial: [Int], divisor: [Int]) -> (List<Int>, List<Int>) {
  var rest = copy polynomial, quotient = List.filled(polynomial.size - divisor.size + 1, 0)
  for shift in reverse 0..quotient.size {
    quotient[shift] = rest[shift + divisor.size - 1]
    for power, factor in divisor { rest[shift + power] -= quotient[shift] * factor }
  }

  (quotient, rest)
}

// The least polynomial that's 0 at one step of the ring. It's what's left of x^size - 1, once those
// of the smaller rings are divided out.
fn cyclotomic(size: Int) -> List<Int> {
  var found: List<Int> = [-1] + List.filled(size - 1, 0) + [1]
  for smaller in 1..size {
    if size % smaller == 0 { found = long_division(found, cyclotomic(smaller)).0 }
  }

  found
}

// The proof takes a theorem about polygons on trust, and this model doesn't use it. The weights
// that cancel are exactly the multiples of the cyclotomic polynomial.
test "weights cancel exactly when the ring's cyclotomic polynomial divides them" {
  size = each(2, 7, 12, 24, 30, 60, 100, 105, 210, 360, 365, 1155, 1440)
  divisor = cyclotomic(size)
  var rng = random.new(13)
  for round in 0..30 {
    var weights = List.filled(size, 0)
    for _ in 0..1 + rng.below(4) {
      (turn, times) = (rng.below(size), rng.below(7) - 3)
      for power, factor in divisor { weights[(turn + power) % size] += times * factor }
    }

    // A unit is added or moved in two rounds out of three.
    if round % 3 > 0 { weights[rng.below(size)] += 1 }
    if round % 3 > 1 { weights[rng.below(size)] -= 1 }

    least = weights.min() else panic("a ring has a point")
    weighted = List
      .filled_by(size, point => (Int(point), weights[point] - least))
      .filter(((_, weight)) => weight > 0)
    if weighted.is_empty() { continue }
    expect cancels(size, weighted) == long_division(weights, divisor).1.all(rest => rest == 0)
  }
}

test "two tallies can have the same mean though their weights aren't in proportion" {
  first = tally_of(12, [(0, 2), (1, 3), (7, 3)])
  expect have_same_mean(first, tally_of(12, [(0, 3), (1, 3), (5, 3), (9, 3)]))
  expect have_same_mean(first, tally_of(12, [(2, 1), (10, 1), (3, 1), (9, 1)]))
  expect not have_same_mean(first, tally_of(12, [(0, 3), (1, 2), (5, 2), (9, 2)]))
}

test "one unit of weight parts the means of the heaviest tallies" {
  most = Int.max_value()
  first = tally_of(8, [(0, most / 2), (4, most / 2), (1, 1)])
  expect have_same_mean(first, tally_of(8, [(2, most / 2), (6, most / 2), (1, 1)]))
  expect not have_same_mean(first, tally_of(8, [(2, most / 2 - 1), (6, most / 2 - 1), (1, 1)]))
  expect not have_same_mean(tally_of(2, [(0, most)]), tally_of(2, [(1, most)]))
}
