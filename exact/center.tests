import ./tally { Mark }

// Digit i of the pattern, in base 3, is the weight at point i.
fn tally_of(size: Int, pattern: Int, turn: Int) -> Tally {
  var marks = List<Mark>()
  for point in 0..size {
    weight = pattern / 3.pow(point) % 3
    if weight > 0 { marks.push(Mark { point: (point + turn) % size, weight }) }
  }

  Tally.of(size, marks) else panic("the weights are small")
}

fn seen_from_center(tally: Tally) -> List<(Int, Int)> {
  center = of(tally)
  tally.marks.map(mark => ((mark.point - center).floor_mod(tally.size), Int(mark.weight))).sorted()
}

fn total_distance(tally: Tally, from: Int) -> Int {
  tally.marks.sum(mark => {
    apart = (mark.point - from).abs()
    mark.weight * min(apart, tally.size - apart)
  })
}

test "every small tally's center is a median, and looks the same after any rotation" {
  size = each(1..=8)
  for pattern in 1..3.pow(size) {
    tally = tally_of(size, pattern, 0)
    least = total_distance(tally, of(tally))
    for other in 0..size {
      expect least <= total_distance(tally, other)
      expect seen_from_center(tally_of(size, pattern, other)) == seen_from_center(tally)
    }
  }
}
