// Finds the points whose total distance to a tally's weight is least.
//
// Between two marks the total distance never curves upward. So a mark is always among the best
// points, and each run of best points begins and ends on a mark, unless it's the whole ring.
import ./ring { Point, Span, advance }
import ./tally { Tally }

// Returns the runs of best points in order of their starts, or none if every point ties.
pub fn best_spans(tally: Tally) -> List<Span>? {
  sums = RunningSums.of(tally)
  points = tally.marks.map(mark => mark.point)
  least =
    points.map(point => total_distance(tally, sums, point)).min() else panic("a tally has a mark")

  best = points.filter(point => total_distance(tally, sums, point) == least)
  size = tally.size
  starts = best.filter(point => total_distance(tally, sums, advance(size, point, size - 1)) > least)
  ends = best.filter(point => total_distance(tally, sums, advance(size, point, 1)) > least)
  if ends.is_empty() { return none }
  starts.map(start => Span { start, end: first_from(ends, start) })
}

// The first of some sorted points that's met by going forward from `start`.
internal fn first_from(points: [Point], start: Point) -> Point {
  points.get(points.partition_point(point => point < start)) else points[0]
}

// Item i of each list adds up the first i marks. A moment is a weight times its point.
type RunningSums { weights: List<Int>, moments: List<i128> }

fn RunningSums.of(tally: Tally) -> RunningSums {
  var moments: List<i128> = [0]
  for index, mark in tally.marks {
    moments.push(moments[index] + i128(mark.weight) * mark.point)
  }

  RunningSums { weights: tally.running_weights(), moments }
}

// The sum of weight * (point - origin) over the marks in from..to.
fn RunningSums.moment_about(self, origin: i128, from: Int, to: Int) -> i128 {
  @moments[to] - @moments[from] - origin * (@weights[to] - @weights[from])
}

// The marks fall into four groups, by which way is shorter and whether that way passes through 0.
fn total_distance(tally: Tally, sums: RunningSums, point: Point) -> i128 {
  half = tally.size / 2
  behind = tally.marks.partition_point(mark => point - mark.point > half)
  ahead = tally.marks.partition_point(mark => mark.point < point)
  far_ahead = tally.marks.partition_point(mark => mark.point - point <= half)

  sums.moment_about(i128(point) - tally.size, 0, behind)
    - sums.moment_about(point, behind, ahead)
    + sums.moment_about(point, ahead, far_ahead)
    - sums.moment_about(i128(point) + tally.size, far_ahead, tally.marks.size)
}
