// Carries what's proved of the rates at a sample's marks over to all the caller's positions.
part of circular

spec fn Sample.has_a_rate_for_each_mark(self, observed: [Rate]) -> Bool {
  observed.size == @tally.marks.size and every i in 0..observed.size {
    observed[i].point == @tally.marks[i].point and observed[i].count == @tally.marks[i].weight
  }
}

spec fn Sample.is_named_by(self, observed: [Rate], position: Int) -> Bool {
  any rate in observed {
    rate.point == @cycle.point_at(position) and rate.is_highest_of(observed)
  }
}

proof fn positions_stand_for_points(cycle: Cycle, tied: [Rate], positions: [Int]) {
  require rates.have_rising_points(tied) and positions.size == tied.size
  require every i in 0..tied.size {
    cycle.point_at(positions[i]) == tied[i].point and cycle.is_lowest(positions[i])
  }

  claim cycle.go_round_in_order(positions)
  claim every position: Int {
    cycle.is_among(position, positions)
      == any rate in tied { rate.point == cycle.point_at(position) }
  } by {
    prove every i in 0..tied.size {
      (cycle.steps(positions[i], position) == 0) == (tied[i].point == cycle.point_at(position))
    } by {
      steps_are_gaps(cycle, positions[i], position)
    }
  }
}

// A position has the count of the rate that's at its point, or 0 if there's none.
proof fn count_at_a_position(sample: Sample, observed: [Rate], position: Int) {
  spec point = sample.cycle.point_at(position)
  spec count = sample.weight_between(position, position)

  require sample.has_a_rate_for_each_mark(observed)

  claim every rate in observed {
    if rate.point == point { count == rate.count }
  }

  claim count == 0 or any rate in observed { rate.point == point }
}

proof fn highest_count_is_busiest(sample: Sample, observed: [Rate], position: Int) {
  require sample.has_a_rate_for_each_mark(observed)
  require every rate in observed { rate.exposure == 1 }
  claim sample.is_named_by(observed, position) == sample.is_busiest(position)

  spec count = sample.weight_between(position, position)
  count_at_a_position(sample, observed, position)
  if sample.is_busiest(position) {
    prove every rate in observed { count >= rate.count } by {
      count_at_a_position(sample, observed, sample.cycle.position_of(rate.point))
    }

    prove count >= observed[0].count
  } else if sample.is_named_by(observed, position) {
    prove every other: Int { count >= sample.weight_between(other, other) } by {
      count_at_a_position(sample, observed, other)
    }
  }
}

proof fn highest_observed_is_highest(
  sample: Sample,
  baseline: Baseline,
  observed: [Rate],
  position: Int,
) {
  require sample.cycle == baseline.cycle and sample.has_a_rate_for_each_mark(observed)
  require every rate in observed { rate.exposure == weight_on(baseline.tally.marks, rate.point) }
  claim sample.is_named_by(observed, position) == sample.has_highest_rate(baseline, position)

  spec count = sample.weight_between(position, position)
  spec exposure = baseline.exposure_at(position)
  count_at_a_position(sample, observed, position)
  exposure_at_a_position(baseline, position)
  if sample.has_highest_rate(baseline, position) {
    prove every rate in observed { count * rate.exposure >= rate.count * exposure } by {
      count_at_a_position(sample, observed, sample.cycle.position_of(rate.point))
    }

    prove count * observed[0].exposure >= observed[0].count * exposure
    prove count > 0
  } else if sample.is_named_by(observed, position) {
    prove every other: Int {
      count * baseline.exposure_at(other) >= sample.weight_between(other, other) * exposure
    } by {
      count_at_a_position(sample, observed, other)
      exposure_at_a_position(baseline, other)
    }
  }
}

proof fn even_rates_are_counts(sample: Sample, baseline: Baseline, position: Int) {
  require baseline.is_even()
  claim sample.has_highest_rate(baseline, position) == sample.is_busiest(position)

  prove every other: Int {
    (sample.weight_between(position, position) * baseline.exposure_at(other)
        >= sample.weight_between(other, other) * baseline.exposure_at(position))
      == (sample.weight_between(position, position) >= sample.weight_between(other, other))
  } by {
    exposure_is_even(baseline, position)
  }
}
