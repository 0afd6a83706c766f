import random
import ../exact/tally { Mark }

fn tally_of(size: Int, points: [Int], weights: [Int]) -> Tally {
  marks =
    List.filled_by(points.size, index => Mark { point: points[index], weight: weights[index] })
  Tally.of(size, marks) else panic("the weights are small enough")
}

test "floats agree with long arithmetic wherever they're trusted" {
  var rng = random.new(20), trusted = 0
  for _ in 0..300 {
    // The points crowd round two spots, and every number is of any magnitude.
    size = 100 + (rng.below(1 << 62) >> rng.below(62))
    spots = [rng.below(size), rng.below(size)]
    points = List.filled_by(3 + rng.below(40), index => {
      (spots[rng.below(2)] + index + (rng.below(size) >> (8 + rng.below(55)))) % size
    })

    sample = tally_of(size, points, points.map(_ => 1 + (rng.below(1 << 56) >> rng.below(57))))
    baseline = tally_of(size, points, points.map(_ => 1 + (rng.below(1 << 56) >> rng.below(57))))
    if baseline.marks.size < 3 or balance.have_same_mean(sample, baseline) { continue }
    within = Frame.of(baseline)
    rough = rough_lean(sample, baseline, within) else continue
    exact = precise_lean(sample, baseline, within)
    trusted += 1
    peak = exact.peak(within)
    expect rough.peak(within).turns_to(peak.point, peak.offset).abs() < 1e-9
    expect rough.heading.minus(exact.heading).length() < 1e-9
    expect rough.length.is_near(exact.length, 1e-9 * exact.length)
  }

  expect trusted >= 250
}
