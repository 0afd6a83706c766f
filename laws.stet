// Rules that compare two samples. This file is only here for its proofs.
part of circular

// Adding whole cycles to any values gives the very same sample, and so the same answers. So does
// adding half cycles, if opposites are the same.
pub proof fn whole_cycles_change_nothing(cycle: Cycle, before: [(Int, Int)], after: [(Int, Int)]) {
  require before.size == after.size
  require every i in 0..before.size { after[i].1 == before[i].1 }
  require every i in 0..before.size {
    (after[i].0 - before[i].0) % cycle.length == 0
      or (cycle.opposites == :same and 2 * (after[i].0 - before[i].0) % cycle.length == 0)
  }

  claim if Sample.weighted(cycle, before) returns sample {
    identical(Sample.weighted(cycle, after), sample)
  }

  prove every i in 0..before.size { cycle.point_at(before[i].0) == cycle.point_at(after[i].0) } by {
    same_direction_same_point(cycle, before[i].0, after[i].0)
  }

  same_points_same_marks(cycle, before, after)
}
