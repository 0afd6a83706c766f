// Rules that compare two samples. This file is only here for its proofs.
part of circular

// Adding whole cycles to any values gives the very same sample, and so the same answers. So does
// adding half cycles, if opposites are the same.
pub proof fn whole_cycles_change_nothing(cycle: Cycle, before: [(Int, Int)], after: [(Int, Int)]) {
  require differ_by_whole_cycles(cycle, before, after)
  claim if Sample.weighted(cycle, before) returns sample {
    identical(Sample.weighted(cycle, after), sample)
  }

  prove every i in 0..before.size { cycle.point_at(before[i].0) == cycle.point_at(after[i].0) } by {
    same_direction_same_point(cycle, before[i].0, after[i].0)
  }
}

// The same goes for a baseline.
pub proof fn whole_cycles_change_no_baseline(
  cycle: Cycle,
  before: [(Int, Int)],
  after: [(Int, Int)],
) {
  require differ_by_whole_cycles(cycle, before, after)
  claim if Baseline(cycle, before) returns baseline { identical(Baseline(cycle, after), baseline) }

  prove every i in 0..before.size { cycle.point_at(before[i].0) == cycle.point_at(after[i].0) } by {
    same_direction_same_point(cycle, before[i].0, after[i].0)
  }
}

// Each value has moved by whole cycles, and has kept its weight.
pub spec fn differ_by_whole_cycles(
  cycle: Cycle,
  before: [(Int, Int)],
  after: [(Int, Int)],
) -> Bool {
  before.size == after.size and every i in 0..before.size {
    cycle.is_whole_cycles(after[i].0 - before[i].0) and after[i].1 == before[i].1
  }
}

// Half cycles count too, if opposites are the same.
pub spec fn Cycle.is_whole_cycles(self, distance: Int) -> Bool {
  distance % @length == 0 or (@opposites == :same and 2 * distance % @length == 0)
}

// Rotating every value rotates the set of shortest arcs: none is lost, and none is gained.
pub proof fn rotation_rotates_arcs(
  cycle: Cycle,
  before: [(Int, Int)],
  after: [(Int, Int)],
  turn: Int,
  share: Share,
) {
  require is_rotation(cycle, before, after, turn)
  require Sample.weighted(cycle, before) returns _ and Sample.weighted(cycle, after) returns _

  spec first = Sample.weighted(cycle, before)
  spec second = Sample.weighted(cycle, after)
  claim every arc in first.shortest_arcs(share) {
    any turned in second.shortest_arcs(share) {
      turned.runs_between(arc.start + turn, arc.end + turn)
    }
  } by {
    rotated_arc_is_found(
      first,
      second,
      before,
      after,
      turn,
      share,
      second.shortest_arcs(share),
      arc,
    )
  }

  claim every turned in second.shortest_arcs(share) {
    any arc in first.shortest_arcs(share) {
      arc.runs_between(turned.start - turn, turned.end - turn)
    }
  } by {
    rotation_reverses(cycle, before, after, turn)
    rotated_arc_is_found(
      second,
      first,
      after,
      before,
      -turn,
      share,
      first.shortest_arcs(share),
      turned,
    )
  }
}

// Each value has moved by `turn`, give or take whole cycles, and has kept its weight.
pub spec fn is_rotation(
  cycle: Cycle,
  before: [(Int, Int)],
  after: [(Int, Int)],
  turn: Int,
) -> Bool {
  before.size == after.size and every i in 0..before.size {
    cycle.steps(before[i].0 + turn, after[i].0) == 0 and after[i].1 == before[i].1
  }
}
