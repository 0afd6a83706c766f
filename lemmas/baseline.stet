// Carries what's proved of a baseline's ring over to the caller's positions.
part of circular

proof fn exposure_at_a_position(baseline: Baseline, position: Int) {
  claim baseline.exposure_at(position)
    == weight_on(baseline.tally.marks, baseline.cycle.point_at(position))
}

proof fn exposure_is_even(baseline: Baseline, position: Int) {
  require baseline.is_even()
  claim baseline.exposure_at(position) == baseline.tally.marks[0].weight

  full_ring_has_each_point(baseline.tally, baseline.cycle.point_at(position))
}

proof fn marks_are_exposed(sample: Sample, baseline: Baseline) {
  require sample.fits(baseline)
  claim every mark in sample.tally.marks { weight_on(baseline.tally.marks, mark.point) >= 1 } by {
    position = sample.cycle.position_of(mark.point)
    weight_at_a_position(sample, position)
    exposure_at_a_position(baseline, position)
  }
}

proof fn same_polygons_serve_surplus(sample: Sample, baseline: Baseline, parts: [Polygon]) {
  spec surplus = sample.tally.surplus_over(baseline.tally)

  require sample.cycle == baseline.cycle

  claim sample.surplus_is_made_of(baseline, parts) == polygons.add_up_to(parts, surplus)

  size = sample.tally.size
  if sample.surplus_is_made_of(baseline, parts) {
    prove every point in 0..size { polygons.total_at(parts, size, point) == surplus[point] } by {
      weight_at_a_position(sample, sample.cycle.position_of(point))
      exposure_at_a_position(baseline, sample.cycle.position_of(point))
    }
  } else if polygons.add_up_to(parts, surplus) {
    prove every position: Int {
      polygons.total_at(parts, size, sample.cycle.steps(0, position))
        == sample.weight_between(position, position) * baseline.total_exposure()
          - baseline.exposure_at(position) * sample.total_weight()
    } by {
      weight_at_a_position(sample, position)
      exposure_at_a_position(baseline, position)
    }
  }
}

proof fn flatness_is_balance(sample: Sample, baseline: Baseline) {
  spec surplus = sample.tally.surplus_over(baseline.tally)

  require sample.cycle == baseline.cycle

  claim sample.is_flat_against(baseline) == polygons.is_balanced(surplus)

  prove every sum: PolygonSum {
    sample.surplus_is_made_of(baseline, sum.polygons) == polygons.add_up_to(sum.polygons, surplus)
  } by {
    same_polygons_serve_surplus(sample, baseline, sum.polygons)
  }
}

proof fn marks_are_directions(cycle: Cycle, exposures: [(Int, Int)], tally: Tally) {
  require tally.size == cycle.ring_size()
  require every position: Int {
    weight_on(tally.marks, cycle.point_at(position))
      == cycle.weight_between(exposures, position, position)
  }

  claim cycle.has_three_directions(exposures) == (tally.marks.size >= 3)

  prove every a: Int {
    every b: Int {
      (cycle.steps(a, b) == 0) == (cycle.point_at(a) == cycle.point_at(b))
    }
  } by {
    steps_are_gaps(cycle, a, b)
  }

  if tally.marks.size >= 3 {
    a = cycle.position_of(tally.marks[0].point)
    b = cycle.position_of(tally.marks[1].point)
    c = cycle.position_of(tally.marks[2].point)
    prove cycle.weight_between(exposures, a, a) > 0
    prove cycle.weight_between(exposures, b, b) > 0
    prove cycle.weight_between(exposures, c, c) > 0
  } else {
    prove every position: Int {
      if cycle.weight_between(exposures, position, position) > 0 {
        cycle.point_at(position) == tally.marks[0].point
          or cycle.point_at(position) == tally.marks[tally.marks.size - 1].point
      }
    }
  }
}

proof fn first_unexposed_mark(sample: Sample, baseline: Baseline, index: Int) {
  spec marks = sample.tally.marks

  require sample.cycle == baseline.cycle and 0 <= index < marks.size
  require every done in marks[..index] { weight_on(baseline.tally.marks, done.point) > 0 }

  claim every position: Int {
    if sample.is_unexposed(baseline, position) {
      marks[index].point <= sample.cycle.steps(0, position)
    }
  } by {
    weight_at_a_position(sample, position)
    prove any mark in marks { mark.point == sample.cycle.point_at(position) }
  }

  claim sample.cycle.steps(0, sample.cycle.position_of(marks[index].point))
      == marks[index].point by {
    weight_at_a_position(sample, sample.cycle.position_of(marks[index].point))
  }
}
