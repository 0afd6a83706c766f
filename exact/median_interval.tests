import random
import ./tally { Mark }

fn steps_between(size: Int, from: Int, to: Int) -> Int {
  min((to - from).floor_mod(size), (from - to).floor_mod(size))
}

// A slow model of the sign test. The side is 1 for the half ring ahead, and -1 for the one behind.
fn is_heavy(tally: Tally, point: Int, side: Int, most: Int) -> Bool {
  most < tally.marks.sum(mark => {
    steps = (side * (mark.point - point)).floor_mod(tally.size)
    if 1 <= steps <= tally.size / 2 { Int(mark.weight) } else { 0 }
  })
}

// The points that pass the sign test and are close rivals of the nearest median, each tried alone.
fn passing_points(tally: Tally, most: Int, most_lead: F64) -> List<Int> {
  points = List.filled_by(tally.size, point => Int(point))
  totals = points.map(point => {
    tally.marks.sum(mark => mark.weight * steps_between(tally.size, point, mark.point))
  })

  least = totals.min() else panic("a ring has a point")
  medians = points.filter(point => totals[point] == least)
  points.filter(point => {
    steps = medians.map(best => steps_between(tally.size, point, best)).min()
      else panic("there's a median")

    F64(totals[point] - least) <= most_lead * F64(steps)
      and [1, -1].all(side => not is_heavy(tally, point, side, most))
  })
}

test "every point that passes both tests is held, and every run has such a point" (seed: Int) {
  var rng = random.new(seed)
  for _ in 0..50 {
    size = 2 + rng.below(40)
    marks = List.filled_by(1 + rng.below(6), _ => {
      Mark { point: rng.below(size), weight: 1 + rng.below(5) }
    })

    tally = Tally.of(size, marks) else panic("the weights are small")
    most = tally.total - rng.below(tally.total / 2 + 1)
    most_lead = F64(2 * most - tally.total) + F64(rng.below(8)) / 4.0
    passing = passing_points(tally, most, most_lead)
    spans = possible_medians(tally, most, most_lead) else continue
    expect passing.all(point => spans.any(span => is_within(size, span, point)))
    expect spans.all(span => passing.any(point => is_within(size, span, point)))
  }
}

fn is_within(size: Int, span: Span, point: Int) -> Bool {
  (point - span.start).floor_mod(size) <= (span.end - span.start).floor_mod(size)
}
