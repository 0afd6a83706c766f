part of covering

proof fn within_by_below(size: Int, marks: [Mark], span: Span) {
  require span.is_on(size) and every mark in marks { mark.point < size }

  spec wrapped = if span.start <= span.end { 0 } else { weight_of(marks) }
  claim weight_within(size, marks, span)
    == weight_below(marks, span.end + 1) - weight_below(marks, span.start) + wrapped

  if marks.size > 0 { within_by_below(size, marks[..marks.size - 1], span) }
}

proof fn below_by_index(marks: [Mark], index: Int, point: Int) {
  require is_rising(marks) and 0 <= index < marks.size
  claim if point <= marks[index].point { weight_below(marks, point) <= weight_of(marks[..index]) }
  claim if point >= marks[index].point { weight_below(marks, point) >= weight_of(marks[..index]) }
  claim if point > marks[index].point {
    weight_below(marks, point) >= weight_of(marks[..index + 1])
  }
}

proof fn reaching_target_is_tight(tally: Tally, needed: Int, first: Int, last: Int) {
  spec marks = tally.marks

  require 0 <= first < marks.size and 0 <= last < marks.size and 1 <= needed <= tally.total

  spec reach = weight_of(marks[..first]) + needed
  spec target = if reach <= tally.total { reach } else { reach - tally.total }

  require weight_of(marks[..last]) < target <= weight_of(marks[..last + 1])

  spec span = Span { start: marks[first].point, end: marks[last].point }
  claim is_tight(tally, needed, span)

  prove every other: Span {
    if other.start == span.start and other.is_on(tally.size) {
      is_enough(tally, needed, other) == (other.length(tally.size) >= span.length(tally.size))
    }
  } by {
    within_by_below(tally.size, marks, other)
    below_by_index(marks, first, span.start)
    below_by_index(marks, last, other.end + 1)
  }
}

// A span that doesn't start on a mark can drop its first point and lose no weight.
proof fn no_span_beats(tally: Tally, needed: Int, candidates: [Span], shortest: Int, span: Span) {
  spec size = tally.size

  require needed >= 1 and is_enough(tally, needed, span) and candidates.size == tally.marks.size
  require every i in 0..candidates.size {
    candidates[i].start == tally.marks[i].point
      and is_tight(tally, needed, candidates[i])
      and candidates[i].length(size) >= shortest
  }

  claim span.length(size) > shortest or (span.length(size) == shortest and candidates.has(span))

  decreases span.length(size)

  if tally.marks.find_where(mark => mark.point == span.start) is some(index) {
    // The candidate with this start is the shortest that has it.
    prove candidates[index].length(size) <= span.length(size)
  } else if span.start == span.end {
    // One unmarked point can't hold enough.
    prove weight_within(size, tally.marks, span) == 0
  } else {
    rest = Span { start: if span.start + 1 < size { span.start + 1 } else { 0 }, end: span.end }
    no_span_beats(tally, needed, candidates, shortest, rest)
  }
}
