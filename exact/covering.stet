// Finds the shortest spans that hold a given weight.
import ./ring { Span, steps_forward }
import ./tally { Mark, Tally, is_rising, is_running, weight_below, weight_of, weight_within }

part lemmas/covering

// Returns every span that holds at least `needed` and is as short as one can be, in order of their
// starts. Such a span begins on a mark, so there's one candidate for each mark.
pub fn shortest_spans(tally: Tally, needed: Int) -> List<Span> {
  require 1 <= needed <= tally.total
  claim result.size > 0 and ring.have_rising_starts(result)
  claim every span in result { is_shortest(tally, needed, span) }
  claim every span: Span {
    if is_shortest(tally, needed, span) { result.has(span) }
  }

  running = tally.running_weights()
  candidates =
    List.filled_by(tally.marks.size, first => shortest_from(tally, running, first, needed))
  lengths = candidates.map(span => steps_forward(tally.size, span.start, span.end))
  shortest = lengths.min() else panic("a tally has a mark")
  prove every first in 0..tally.marks.size {
    is_tight(tally, needed, candidates[first])
      and candidates[first].start == tally.marks[first].point
  }

  prove every first in 0..tally.marks.size {
    lengths[first] == candidates[first].length(tally.size) and lengths[first] >= shortest
  }

  prove every span in candidates { is_enough(tally, needed, span) }
  prove any span in candidates { span.length(tally.size) == shortest }
  prove every span: Span {
    if is_enough(tally, needed, span) {
      span.length(tally.size) > shortest
        or (span.length(tally.size) == shortest and candidates.has(span))
    }
  } by {
    no_span_beats(tally, needed, candidates, shortest, span)
  }

  candidates.filter(span => steps_forward(tally.size, span.start, span.end) == shortest)
}

// The shortest span that begins at the mark with index `first`, and holds at least `needed`.
fn shortest_from(tally: Tally, running: [Int], first: Int, needed: Int) -> Span {
  proved require is_running(tally.marks, running)
  proved require 0 <= first < tally.marks.size and 1 <= needed <= tally.total
  claim result.start == tally.marks[first].point and is_tight(tally, needed, result)

  before_wrapping = tally.total - running[first]
  target = if needed <= before_wrapping {
    running[first] + needed
  } else {
    needed - before_wrapping
  }

  last = running.partition_point(weight => weight < target) - 1
  proof reaching_target_is_tight(tally, needed, first, last)
  Span { start: tally.marks[first].point, end: tally.marks[last].point }
}

pub spec fn is_enough(tally: Tally, needed: Int, span: Span) -> Bool {
  span.is_on(tally.size) and weight_within(tally.size, tally.marks, span) >= needed
}

pub spec fn is_shortest(tally: Tally, needed: Int, span: Span) -> Bool {
  is_enough(tally, needed, span) and every other: Span {
    if is_enough(tally, needed, other) { other.length(tally.size) >= span.length(tally.size) }
  }
}

// The span holds enough, and no shorter one with its start does.
spec fn is_tight(tally: Tally, needed: Int, span: Span) -> Bool {
  is_enough(tally, needed, span) and every other: Span {
    if other.start == span.start and is_enough(tally, needed, other) {
      other.length(tally.size) >= span.length(tally.size)
    }
  }
}
