// Carries what's proved of spans on the ring over to the caller's arcs.
part of circular

proof fn holding_is_enough(sample: Sample, share: Share, needed: Int, start: Int, end: Int) {
  require (needed - 1) * share.whole < sample.tally.total * share.part <= needed * share.whole

  spec span = sample.cycle.span_at(start, end)
  claim sample.holds_share(share, start, end) == covering.is_enough(sample.tally, needed, span)
  claim sample.cycle.steps(start, end) == span.length(sample.tally.size)

  steps_are_gaps(sample.cycle, start, end)
}

proof fn shortest_is_shortest(sample: Sample, share: Share, needed: Int, start: Int, end: Int) {
  require (needed - 1) * share.whole < sample.tally.total * share.part <= needed * share.whole

  spec cycle = sample.cycle
  claim sample.is_shortest_arc(share, start, end)
    == covering.is_shortest(sample.tally, needed, cycle.span_at(start, end))

  if sample.is_shortest_arc(share, start, end) {
    prove every other: Span {
      if covering.is_enough(sample.tally, needed, other) {
        other.length(sample.tally.size) >= cycle.steps(start, end)
      }
    } by {
      holding_is_enough(
        sample,
        share,
        needed,
        cycle.position_of(other.start),
        cycle.position_of(other.end),
      )
    }
  } else if covering.is_shortest(sample.tally, needed, cycle.span_at(start, end)) {
    prove every from: Int {
      every to: Int {
        if sample.holds_share(share, from, to) { cycle.steps(from, to) >= cycle.steps(start, end) }
      }
    }
  }
}

proof fn shortest_spans_are_shortest_arcs(
  sample: Sample,
  share: Share,
  needed: Int,
  spans: [Span],
  arcs: [Arc],
) {
  spec cycle = sample.cycle

  require (needed - 1) * share.whole < sample.tally.total * share.part <= needed * share.whole
  require every span in spans { covering.is_shortest(sample.tally, needed, span) }
  require every span: Span {
    if covering.is_shortest(sample.tally, needed, span) { spans.has(span) }
  }

  require arcs.size == spans.size
  require every i in 0..arcs.size {
    arcs[i].cycle == cycle and cycle.span_at(arcs[i].start, arcs[i].end) == spans[i]
  }

  claim every arc in arcs { sample.is_shortest_arc(share, arc.start, arc.end) } by {
    shortest_is_shortest(sample, share, needed, arc.start, arc.end)
  }

  claim every start: Int {
    every end: Int {
      if sample.is_shortest_arc(share, start, end) {
        any arc in arcs { arc.runs_between(start, end) }
      }
    }
  } by {
    if spans.find(cycle.span_at(start, end)) is some(i) {
      steps_are_gaps(cycle, arcs[i].start, start)
      steps_are_gaps(cycle, arcs[i].end, end)
    }
  }
}

proof fn arcs_keep_order(cycle: Cycle, spans: [Span], arcs: [Arc]) {
  require ring.have_rising_starts(spans) and arcs.size == spans.size
  require every i in 0..arcs.size {
    spans[i].is_on(cycle.ring_size()) and arcs[i] == cycle.arc_of(spans[i])
  }

  claim cycle.are_in_order(arcs)

  prove every i in 0..arcs.size { cycle.steps(0, arcs[i].start) == spans[i].start } by {
    steps_are_gaps(cycle, 0, arcs[i].start)
  }
}
