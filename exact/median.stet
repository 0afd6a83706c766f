// Finds the points whose total distance to a tally's weight is least.
//
// Between two marks the total distance never curves upward. So a mark is always among the best
// points, and each run of best points begins and ends on a mark, unless it's the whole ring.
import ./ring { Point, Span, advance, first_from, gap, is_first_from }
import ./tally { Mark, Tally, distance_from, is_running, weight_of }

part lemmas/median

// Returns the runs of best points in order of their starts, or none if every point ties.
pub fn best_spans(tally: Tally) -> List<Span>? {
  claim are_best_spans(tally, result)
  claim if result is some(spans) { are_whole_runs(tally, spans) }

  sums = RunningSums.of(tally)
  distances = tally.marks.map(mark => total_distance(tally, sums, mark.point))
  least = distances.min() else panic("a tally has a mark")
  proof a_mark_is_best(tally, least)

  size = tally.size
  var starts = List<Point>(), ends = List<Point>()
  for index, mark in tally.marks {
    invariant every point in starts { is_start(tally, point) }
    invariant every point in ends { is_end(tally, point) }
    invariant every done in tally.marks[..index] {
      if is_start(tally, done.point) { starts.has(done.point) }
    }

    invariant every done in tally.marks[..index] {
      if is_end(tally, done.point) { ends.has(done.point) }
    }

    invariant ends.is_sorted()
      and every point in ends { index > 0 and point <= tally.marks[index - 1].point }

    invariant are_rising(starts)
      and every point in starts { index > 0 and point <= tally.marks[index - 1].point }

    if distances[index] > least { continue }
    (behind, ahead) = (advance(size, mark.point, size - 1), advance(size, mark.point, 1))
    if total_distance(tally, sums, behind) > least { starts.push(mark.point) }
    if total_distance(tally, sums, ahead) > least { ends.push(mark.point) }
  }

  prove every point in 0..size {
    if is_start(tally, point) { starts.has(point) }
  } by {
    runs_end_on_marks(tally, point)
  }

  prove every point in 0..size {
    if is_end(tally, point) { ends.has(point) }
  } by {
    runs_end_on_marks(tally, point)
  }

  join_runs(tally, starts, ends)
}

// Gives the total distance from any point to all of a tally's weight.
internal type Distances { tally: read Tally, sums: RunningSums }
  claim @sums.adds_up(@tally.marks)

internal fn Distances.of(tally: Tally) -> Distances {
  Distances { tally, sums: RunningSums.of(tally) }
}

internal fn Distances.from(self, point: Point) -> i128 {
  require point < @tally.size

  total_distance(@tally, @sums, point)
}

fn join_runs(_tally: Tally, starts: [Point], ends: [Point]) -> List<Span>? {
  proved require are_run_edges(_tally, starts, ends) and are_rising(starts) and ends.is_sorted()
  claim are_best_spans(_tally, result)
  claim if result is some(spans) { are_whole_runs(_tally, spans) }

  if ends.is_empty() {
    prove every point in 0.._tally.size { is_best(_tally, point) } by {
      best_until_an_end(_tally, cheapest_below(_tally, _tally.size), point)
    }

    return none
  }

  spans = starts.map(start => Span { start, end: first_from(ends, start) })
  proof runs_cover_the_best(_tally, starts, ends, spans)
  spans
}

// Item i of each list adds up the first i marks. A moment is a weight times its point.
type RunningSums { weights: List<Int>, moments: List<i128> }

fn RunningSums.of(tally: Tally) -> RunningSums {
  claim result.adds_up(tally.marks)

  var moments: List<i128> = [0]
  for index, mark in tally.marks {
    invariant every i in 0..=index { moments[i] == moment_of(tally.marks[..i]) }

    proof moment_is_bounded(tally, 0, index + 1)
    moments.push(moments[index] + i128(mark.weight) * mark.point)
  }

  RunningSums { weights: tally.running_weights(), moments }
}

// The sum of weight * (point - origin) over the marks in from..to.
inline fn RunningSums.moment_about(self, origin: i128, from: Int, to: Int) -> i128 {
  @moments[to] - @moments[from] - origin * (@weights[to] - @weights[from])
}

// The marks fall into four groups, by which way is shorter and whether that way passes through 0.
fn total_distance(tally: Tally, sums: RunningSums, point: Point) -> i128 {
  proved require sums.adds_up(tally.marks) and point < tally.size
  claim result == cost(tally, point)

  half = tally.size / 2
  behind = tally.marks.partition_point(mark => point - mark.point > half)
  ahead = tally.marks.partition_point(mark => mark.point < point)
  far_ahead = tally.marks.partition_point(mark => mark.point - point <= half)
  proof distance_by_groups(tally.size, tally.marks, point, behind, ahead, far_ahead)
  proof {
    group_moment_fits(tally, point - tally.size, 0, behind)
    group_moment_fits(tally, point, behind, ahead)
    group_moment_fits(tally, point, ahead, far_ahead)
    group_moment_fits(tally, point + tally.size, far_ahead, tally.marks.size)
  }

  sums.moment_about(i128(point) - tally.size, 0, behind)
    - sums.moment_about(point, behind, ahead)
    + sums.moment_about(point, ahead, far_ahead)
    - sums.moment_about(i128(point) + tally.size, far_ahead, tally.marks.size)
}

pub spec fn cost(tally: Tally, point: Int) -> Int { distance_from(tally.size, tally.marks, point) }

pub spec fn is_best(tally: Tally, point: Int) -> Bool {
  0 <= point < tally.size
    and every other in 0..tally.size { cost(tally, point) <= cost(tally, other) }
}

// The spans cover the best points and no others. None stands for the whole ring.
pub spec fn are_best_spans(tally: Tally, found: List<Span>?) -> Bool {
  spans = found else return every point in 0..tally.size { is_best(tally, point) }
  (every span in spans { span.is_on(tally.size) }) and every point in 0..tally.size {
    is_best(tally, point) == any span in spans { span.covers(tally.size, point) }
  }
}

// There's a span, they're in order, and none could be made longer.
pub spec fn are_whole_runs(tally: Tally, spans: [Span]) -> Bool {
  spans.size > 0
    and ring.have_rising_starts(spans)
    and every span in spans { is_start(tally, span.start) and is_end(tally, span.end) }
}
