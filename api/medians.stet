// Medians.
part of circular

// Neighboring positions that tie are joined into an arc, since there may be too many to list. A
// single median is one arc that starts and ends on it.
pub type Medians = arcs(List<Arc>) | everywhere

Medians is Shown {
  fn text(self) -> Text {
    match self {
      :arcs(arcs) => arcs.map(arc => "{arc}").join(", ")
      :everywhere => "everywhere"
    }
  }
}

pub fn Medians.contains(self, position: Int) -> Bool {
  match self {
    :arcs(arcs) => arcs.any(arc => arc.contains(position))
    :everywhere => true
  }
}

// Returns every position whose total distance to the observations, the short way round, is least.
pub fn Sample.medians(self) -> Medians {
  spans = median.best_spans(@tally) else return :everywhere
  :arcs(spans.map(span => @cycle.arc_of(span)))
}
