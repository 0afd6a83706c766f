part of median

spec fn moment_of(marks: [Mark]) -> Int { marks.sum(mark => mark.weight * mark.point) }

spec fn RunningSums.adds_up(self, marks: [Mark]) -> Bool {
  is_running(marks, @weights)
    and @moments.size == marks.size + 1
    and every i in 0..=marks.size { @moments[i] == moment_of(marks[..i]) }
}

// The sum of weight * (point - origin) over the marks in from..to.
spec fn group_moment(marks: [Mark], origin: Int, from: Int, to: Int) -> Int {
  require 0 <= from <= to <= marks.size

  moment_of(marks[..to])
    - moment_of(marks[..from])
    - origin * (weight_of(marks[..to]) - weight_of(marks[..from]))
}

proof fn moment_is_bounded(tally: Tally, from: Int, to: Int) {
  require 0 <= from <= to <= tally.marks.size

  spec weight = weight_of(tally.marks[..to]) - weight_of(tally.marks[..from])
  spec moment = moment_of(tally.marks[..to]) - moment_of(tally.marks[..from])
  claim 0 <= weight <= tally.total and 0 <= moment <= weight * Int.max_value()

  decreases to

  if from < to { moment_is_bounded(tally, from, to - 1) }
}

// No origin is two laps from a mark, and twice the square of the largest Int fits in an i128.
proof fn group_moment_fits(tally: Tally, origin: Int, from: Int, to: Int) {
  require 0 <= from <= to <= tally.marks.size and -tally.size <= origin <= 2 * tally.size

  spec weight = weight_of(tally.marks[..to]) - weight_of(tally.marks[..from])
  spec most = 2 * Int.max_value() * weight
  claim 0 <= weight <= tally.total
  claim -most <= origin * weight <= most
  claim -most <= group_moment(tally.marks, origin, from, to) <= most

  moment_is_bounded(tally, from, to)
}

proof fn distance_of_group(
  size: Int,
  marks: [Mark],
  point: Int,
  origin: Int,
  is_ahead: Bool,
  from: Int,
  to: Int,
) {
  require 0 <= from <= to <= marks.size
  require every i in from..to {
    min(gap(size, point, marks[i].point), gap(size, marks[i].point, point))
      == if is_ahead { marks[i].point - origin } else { origin - marks[i].point }
  }

  spec moment = group_moment(marks, origin, from, to)
  claim distance_from(size, marks[..to], point) - distance_from(size, marks[..from], point)
    == if is_ahead { moment } else { -moment }

  decreases to

  if from < to {
    distance_of_group(size, marks, point, origin, is_ahead, from, to - 1)
  }
}

proof fn distance_by_groups(
  size: Int,
  marks: [Mark],
  point: Int,
  behind: Int,
  ahead: Int,
  far_ahead: Int,
) {
  require 0 <= point < size and 0 <= behind <= ahead <= far_ahead <= marks.size
  require every i in 0..behind { point - marks[i].point > size / 2 }
  require every i in behind..ahead { 0 < point - marks[i].point <= size / 2 }
  require every i in ahead..far_ahead { 0 <= marks[i].point - point <= size / 2 }
  require every i in far_ahead..marks.size { marks[i].point - point > size / 2 }
  claim distance_from(size, marks, point)
    == group_moment(marks, point - size, 0, behind)
      - group_moment(marks, point, behind, ahead)
      + group_moment(marks, point, ahead, far_ahead)
      - group_moment(marks, point + size, far_ahead, marks.size)

  distance_of_group(size, marks, point, point - size, true, 0, behind)
  distance_of_group(size, marks, point, point, false, behind, ahead)
  distance_of_group(size, marks, point, point, true, ahead, far_ahead)
  distance_of_group(size, marks, point, point + size, false, far_ahead, marks.size)
}

spec fn next(size: Int, point: Int) -> Int {
  if point + 1 < size { point + 1 } else { 0 }
}

spec fn previous(size: Int, point: Int) -> Int {
  if point > 0 { point - 1 } else { size - 1 }
}

spec fn is_start(tally: Tally, point: Int) -> Bool {
  is_best(tally, point) and not is_best(tally, previous(tally.size, point))
}

spec fn is_end(tally: Tally, point: Int) -> Bool {
  is_best(tally, point) and not is_best(tally, next(tally.size, point))
}

spec fn are_rising(points: [Point]) -> Bool {
  every j in 0..points.size {
    every i in 0..j { points[i] < points[j] }
  }
}

proof fn never_curves_upward(size: Int, marks: [Mark], point: Int) {
  require 0 <= point < size and every mark in marks { mark.point < size and mark.point != point }
  claim distance_from(size, marks, previous(size, point))
      + distance_from(size, marks, next(size, point))
    <= 2 * distance_from(size, marks, point)

  if marks.size > 0 { never_curves_upward(size, marks[..marks.size - 1], point) }
}

proof fn runs_end_on_marks(tally: Tally, point: Int) {
  claim if is_start(tally, point) or is_end(tally, point) {
    any mark in tally.marks { mark.point == point }
  }

  if is_best(tally, point) and tally.marks.all(mark => mark.point != point) {
    never_curves_upward(tally.size, tally.marks, point)
  }
}

spec fn cheapest_below(tally: Tally, limit: Int) -> Int {
  claim 0 <= result < max(limit, 1)
  claim every point in 0..limit { cost(tally, result) <= cost(tally, point) }

  if limit <= 1 { return 0 }
  earlier = cheapest_below(tally, limit - 1)
  if cost(tally, earlier) <= cost(tally, limit - 1) { earlier } else { limit - 1 }
}

proof fn walk_to_a_mark(tally: Tally, point: Int) {
  require is_best(tally, point)
  claim any mark in tally.marks { is_best(tally, mark.point) }
  decreases gap(tally.size, point, tally.marks[0].point)

  runs_end_on_marks(tally, point)
  if tally.marks.all(mark => mark.point != point) { walk_to_a_mark(tally, next(tally.size, point)) }
}

proof fn a_mark_is_best(tally: Tally, least: Int) {
  require every mark in tally.marks { cost(tally, mark.point) >= least }
  require any mark in tally.marks { cost(tally, mark.point) == least }
  claim every point in 0..tally.size { cost(tally, point) >= least }
  claim every point in 0..tally.size { is_best(tally, point) == (cost(tally, point) == least) }

  walk_to_a_mark(tally, cheapest_below(tally, tally.size))
}

proof fn best_until_an_end(tally: Tally, from: Int, to: Int) {
  spec size = tally.size

  require is_best(tally, from) and 0 <= to < size
  require every point in 0..size {
    if is_end(tally, point) { gap(size, from, point) >= gap(size, from, to) }
  }

  claim is_best(tally, to)

  decreases gap(size, from, to)

  if to != from { best_until_an_end(tally, from, previous(size, to)) }
}

// Where the run that holds a best point begins, given some point that isn't among the best.
spec fn start_of_run(tally: Tally, point: Int, worse: Int) -> Int {
  spec size = tally.size

  require is_best(tally, point) and 0 <= worse < size and not is_best(tally, worse)

  claim is_start(tally, result)
  claim every other in 0..size {
    if gap(size, result, other) <= gap(size, result, point) { is_best(tally, other) }
  }

  decreases gap(size, worse, point)

  if is_start(tally, point) {
    point
  } else {
    start_of_run(tally, previous(tally.size, point), worse)
  }
}

spec fn are_run_edges(tally: Tally, starts: [Point], ends: [Point]) -> Bool {
  (every point in starts { is_start(tally, point) })
    and (every point in ends { is_end(tally, point) })
    and (every point in 0..tally.size { not is_start(tally, point) or starts.has(point) })
    and (every point in 0..tally.size { not is_end(tally, point) or ends.has(point) })
}

proof fn runs_cover_the_best(tally: Tally, starts: [Point], ends: [Point], spans: [Span]) {
  spec size = tally.size

  require are_run_edges(tally, starts, ends)
  require ends.size > 0 and spans.size == starts.size
  require every i in 0..spans.size {
    spans[i].start == starts[i] and is_first_from(ends, starts[i], spans[i].end)
  }

  claim every span in spans { span.is_on(size) }
  claim every point in 0..size {
    is_best(tally, point) == any span in spans { span.covers(size, point) }
  }

  prove every span in spans {
    every point in 0..size {
      if span.covers(size, point) { is_best(tally, point) }
    }
  } by {
    best_until_an_end(tally, span.start, point)
  }

  prove every point in 0..size {
    if is_best(tally, point) {
      any span in spans { span.covers(size, point) }
    }
  } by {
    start = start_of_run(tally, point, next(size, ends[0]))
    if starts.find(start) is some(i) { prove not is_best(tally, next(size, spans[i].end)) }
  }
}

// If they shared one, one of them would cover the point before the other's start.
pub proof fn runs_share_no_point(tally: Tally, first: Span, second: Span, point: Int) {
  spec size = tally.size

  require 0 <= point < size and first.is_on(size) and second.is_on(size)
  require first.start != second.start
    and is_start(tally, first.start)
    and is_start(tally, second.start)
  require every other in 0..size {
    if first.covers(size, other) or second.covers(size, other) { is_best(tally, other) }
  }

  claim not (first.covers(size, point) and second.covers(size, point))
}
