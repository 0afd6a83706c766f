// Finds the shortest spans that hold a given weight.
import ./ring { Span, steps_forward }
import ./tally { Tally }

// Returns every span that holds at least `needed` and is as short as one can be, in order of their
// starts. Such a span begins on a mark, so there's one candidate for each mark.
pub fn shortest_spans(tally: Tally, needed: Int) -> List<Span> {
  require 1 <= needed <= tally.total

  running = tally.running_weights()
  candidates =
    List.filled_by(tally.marks.size, first => shortest_from(tally, running, first, needed))
  lengths = candidates.map(span => steps_forward(tally.size, span.start, span.end))
  shortest = lengths.min() else panic("a tally has a mark")
  candidates.filter(span => steps_forward(tally.size, span.start, span.end) == shortest)
}

// The shortest span that begins at the mark with index `first`, and holds at least `needed`.
fn shortest_from(tally: Tally, running: [Int], first: Int, needed: Int) -> Span {
  before_wrapping = tally.total - running[first]
  target = if needed <= before_wrapping {
    running[first] + needed
  } else {
    needed - before_wrapping
  }

  last = running.partition_point(weight => weight < target) - 1
  Span { start: tally.marks[first].point, end: tally.marks[last].point }
}
