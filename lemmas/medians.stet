// Carries what's proved of the best points on the ring over to the caller's medians.
part of circular

proof fn marks_keep_distance(cycle: Cycle, observations: [(Int, Int)], from: Int) {
  claim if observations.all(each => 0 <= each.1 <= Int.max_value()) {
    distance_from(cycle.ring_size(), cycle.marks_at(observations), cycle.point_at(from))
      == cycle.total_distance(observations, from)
  }

  if observations.last() is some(last) {
    marks_keep_distance(cycle, observations[..observations.size - 1], from)
    steps_are_gaps(cycle, from, last.0)
    steps_are_gaps(cycle, last.0, from)
  }
}

proof fn best_points_are_medians(sample: Sample, position: Int) {
  spec cycle = sample.cycle
  spec tally = sample.tally
  spec point = cycle.point_at(position)
  claim sample.is_median(position) == median.is_best(tally, point)

  if sample.is_median(position) {
    prove every other in 0..tally.size {
      median.cost(tally, point) <= median.cost(tally, other)
    } by {
      prove sample.total_distance(position) <= sample.total_distance(cycle.position_of(other))
    }
  }
}

proof fn arcs_contain_what_spans_cover(cycle: Cycle, spans: [Span], arcs: [Arc], position: Int) {
  require arcs.size == spans.size
  require every i in 0..arcs.size {
    arcs[i].cycle == cycle and cycle.span_at(arcs[i].start, arcs[i].end) == spans[i]
  }

  claim (any arc in arcs { arc.covers(position) })
    == any span in spans { span.covers(cycle.ring_size(), cycle.point_at(position)) }

  prove every i in 0..arcs.size {
    arcs[i].covers(position) == spans[i].covers(cycle.ring_size(), cycle.point_at(position))
  } by {
    steps_are_gaps(cycle, arcs[i].start, position)
  }
}

proof fn runs_are_apart(sample: Sample, spans: [Span], arcs: [Arc]) {
  spec cycle = sample.cycle

  require median.are_best_spans(sample.tally, spans) and median.are_whole_runs(sample.tally, spans)
  require arcs.size == spans.size
  require every i in 0..arcs.size {
    arcs[i].cycle == cycle and cycle.span_at(arcs[i].start, arcs[i].end) == spans[i]
  }

  claim are_apart(arcs) and every arc in arcs { sample.has_no_median_beside(arc) }
  claim any position: Int { not sample.is_median(position) } by {
    past_an_end = ring.advance(sample.tally.size, spans[0].end, 1)
    best_points_are_medians(sample, cycle.position_of(past_an_end))
  }

  prove every j in 0..arcs.size {
    every i in 0..j {
      every position: Int { not (arcs[i].covers(position) and arcs[j].covers(position)) }
    }
  } by {
    median.runs_share_no_point(sample.tally, spans[i], spans[j], cycle.point_at(position))
    steps_are_gaps(cycle, arcs[i].start, position)
    steps_are_gaps(cycle, arcs[i].start, arcs[i].end)
    steps_are_gaps(cycle, arcs[j].start, position)
    steps_are_gaps(cycle, arcs[j].start, arcs[j].end)
  }

  prove every arc in arcs {
    every position: Int {
      if cycle.steps(position, arc.start) == 1 or cycle.steps(arc.end, position) == 1 {
        not sample.is_median(position)
      }
    }
  } by {
    best_points_are_medians(sample, position)
    steps_are_gaps(cycle, position, arc.start)
    steps_are_gaps(cycle, arc.end, position)
  }
}
