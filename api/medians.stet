// Medians.
part of circular

// Neighboring positions that tie are joined into an arc, since there may be too many to list. A
// single median is one arc that starts and ends on it.
pub type Medians = arcs(List<Arc>) | everywhere

Medians is Shown {
  fn text(self) -> Text {
    match self {
      :arcs(arcs) => arcs.map(arc => "{arc}").join(", ")
      :everywhere => "everywhere"
    }
  }
}

pub fn Medians.contains(self, position: Int) -> Bool {
  claim never panics
  claim terminates
  claim result
    == if self is :arcs(arcs) {
      any arc in arcs { arc.covers(position) }
    } else {
      true
    }

  match self {
    :arcs(arcs) => arcs.any(arc => arc.contains(position))
    :everywhere => true
  }
}

// Returns every position whose total distance to the observations, the short way round, is least.
// The arcs are in the order that they start, going round from 0, and no two overlap or touch.
pub fn Sample.medians(self) -> Medians {
  claim never panics
  claim terminates
  claim every position: Int { result.contains(position) == @is_median(position) } by {
    best_points_are_medians(self, position)
  }

  claim (result is :everywhere) == every position: Int { @is_median(position) }
  claim if result is :arcs(arcs) {
    arcs.size > 0
      and @cycle.are_in_order(arcs)
      and are_apart(arcs)
      and every arc in arcs { arc.cycle == @cycle and @has_no_median_beside(arc) }
  }

  spans = median.best_spans(@tally) else return :everywhere
  arcs = spans.map(span => @cycle.arc_of(span))
  proof arcs_keep_order(@cycle, spans, arcs)
  proof runs_are_apart(self, spans, arcs)
  prove every position: Int {
    (any arc in arcs { arc.covers(position) }) == median.is_best(@tally, @cycle.point_at(position))
  } by {
    arcs_contain_what_spans_cover(@cycle, spans, arcs, position)
  }

  :arcs(arcs)
}

pub spec fn Sample.is_median(self, position: Int) -> Bool {
  every other: Int { @total_distance(position) <= @total_distance(other) }
}

pub spec fn Sample.has_no_median_beside(self, arc: Arc) -> Bool {
  every position: Int {
    if @cycle.steps(position, arc.start) == 1 or @cycle.steps(arc.end, position) == 1 {
      not @is_median(position)
    }
  }
}

pub spec fn are_apart(arcs: [Arc]) -> Bool {
  every j in 0..arcs.size {
    every i in 0..j {
      every position: Int { not (arcs[i].covers(position) and arcs[j].covers(position)) }
    }
  }
}
