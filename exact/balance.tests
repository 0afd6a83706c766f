import ./tally { Mark }

fn cancels(size: Int, weighted: [(Int, Int)]) -> Bool {
  marks = weighted.map(((point, weight)) => Mark { point, weight })
  cancels_out(Tally.of(size, marks) else panic("the weights are too large"))
}

fn once(points: [Int]) -> List<(Int, Int)> { points.map(point => (point, 1)) }

expect cancels(24, once([3, 15]))
expect cancels(24, once([1, 9, 17]))
expect not cancels(24, [(3, 2), (15, 1)])
expect not cancels(1, once([0]))

test "points may cancel though they hold no regular polygon" {
  expect cancels(30, once([5, 6, 12, 18, 24, 25]))
}

test "a miss by one step or one unit of weight isn't cancellation" {
  half = 1 << 61
  expect cancels(2 * half, [(0, half), (half, half)])
  expect not cancels(2 * half, [(0, half), (half + 1, half)])
  expect not cancels(2 * half, [(0, half), (half, half + 1)])
}

test "regular polygons cancel, until a point is added" (polygons: List<(u8, u32, u8)>, extra: u32) {
  size = 614_889_782_588_491_410 * 12  // Every prime up to 47 divides this.
  corner_counts = [2, 3, 4, 5, 7, 9, 11, 13, 47]
  var weighted = once([0, size / 2])
  for (choice, start, weight) in polygons {
    corners = corner_counts[Int(choice) % corner_counts.size]
    for corner in 0..corners {
      weighted.push((size / corners * corner + start, Int(weight) + 1))
    }
  }

  expect cancels(size, weighted)
  expect not cancels(size, weighted + once([extra]))
}

// On rings this small, a sum that isn't 0 is far larger than a float's error.
test "every subset of a small ring agrees with trigonometry" {
  size = each(1..=15)
  for subset in 1..(1 << size) {
    points = List.filled_by(size, point => Int(point)).filter(point => ((subset >> point) & 1) == 1)
    var x = 0.0, y = 0.0
    for point in points {
      angle = (360.0 * F64(point) / F64(size)).to_radians()
      x += angle.cos()
      y += angle.sin()
    }

    expect cancels(size, once(points)) == (x.hypot(y) < 1e-9)
  }
}
