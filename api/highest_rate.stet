// The positions where a sample's rate is highest.
part of circular

// The positions all tie. They're in order going round from 0, and named as an arc's end would be.
// The ratio is their rate over the overall rate. The p-value allows for their having been picked
// after seeing the data.
pub data HighestRate { positions: List<Int>, ratio: F64, p_value: F64 }

// Takes every direction to have the same exposure, and so finds the busiest positions.
pub fn Sample.highest_rate(self) -> HighestRate {
  claim never panics
  claim terminates
  claim result.positions.size > 0 and @cycle.go_round_in_order(result.positions)
  claim every position: Int {
    @cycle.is_among(position, result.positions) == @is_busiest(position)
  }

  observed = @tally.marks.map(mark => Rate { point: mark.point, count: mark.weight, exposure: 1 })
  prove every position: Int { @is_named_by(observed, position) == @is_busiest(position) } by {
    highest_count_is_busiest(self, observed, position)
  }

  proof marks_are_apart(@tally, 0, @tally.marks.size - 1)
  @highest_rate_of(observed, @tally.size, @tally.size)
}

// A position's rate is its count over its exposure. One observation where there's very little
// exposure can have the highest.
pub fn Sample.highest_rate_against(self, baseline: Baseline) -> HighestRate fails Problem {
  claim never panics
  claim terminates
  claim succeeds == @fits(baseline)
  claim if fails :no_exposure_at(position) { @is_first_unexposed(baseline, position) }
  claim if succeeds {
    result.positions.size > 0 and @cycle.go_round_in_order(result.positions)
  }

  claim if succeeds {
    every position: Int {
      @cycle.is_among(position, result.positions) == @has_highest_rate(baseline, position)
    }
  }

  @check_against(baseline)
  if baseline.is_even() {
    prove every position: Int {
      @has_highest_rate(baseline, position) == @is_busiest(position)
    } by {
      even_rates_are_counts(self, baseline, position)
    }

    return @highest_rate()
  }

  proof marks_are_exposed(self, baseline)
  observed = @tally.marks.map(mark => {
    Rate { point: mark.point, count: mark.weight, exposure: baseline.tally.weight_at(mark.point) }
  })

  prove every position: Int {
    @is_named_by(observed, position) == @has_highest_rate(baseline, position)
  } by {
    highest_observed_is_highest(self, baseline, observed, position)
  }

  proof rates.observed_exposure_fits(baseline.tally.marks, observed, baseline.tally.size)
  @highest_rate_of(observed, baseline.tally.total, baseline.tally.marks.size)
}

// Only a position that was observed can have the highest rate, so the others are just counted.
fn Sample.highest_rate_of(
  self,
  observed: [Rate],
  total_exposure: Int,
  exposed_directions: Int,
) -> HighestRate {
  proved require @has_a_rate_for_each_mark(observed)
  proved require rates.exposure_of(observed) <= total_exposure
  claim result.positions.size > 0 and @cycle.go_round_in_order(result.positions)
  claim every position: Int {
    @cycle.is_among(position, result.positions) == @is_named_by(observed, position)
  }

  tied = rates.highest(observed)
  positions = tied.map(rate => @cycle.position_of(rate.point))
  proof positions_stand_for_points(@cycle, tied, positions)
  surest = tied.max_by(rate => rate.count) else panic("some rate is highest")
  proof rates.counts_add_up(@tally.marks, observed)
  proof rates.highest_is_above_overall(observed, surest, total_exposure)
  chance = binomial.at_least(surest.count, @tally.total, surest.exposure, total_exposure)
  HighestRate {
    positions,
    ratio: surest.ratio_to(@tally.total, total_exposure),

    // Any direction with exposure could have been the one, so this is Bonferroni's bound. It holds
    // however the position is picked.
    p_value: min(chance * F64(exposed_directions), 1.0),
  }
}

pub spec fn Sample.is_busiest(self, position: Int) -> Bool {
  every other: Int {
    @weight_between(position, position) >= @weight_between(other, other)
  }
}

// The rates are compared by multiplying across, which is exact.
pub spec fn Sample.has_highest_rate(self, baseline: Baseline, position: Int) -> Bool {
  baseline.exposure_at(position) > 0 and every other: Int {
    @weight_between(position, position) * baseline.exposure_at(other)
      >= @weight_between(other, other) * baseline.exposure_at(position)
  }
}

// Whether one of the positions has this one's direction.
pub spec fn Cycle.is_among(self, position: Int, positions: [Int]) -> Bool {
  any named in positions { @steps(named, position) == 0 }
}

// Each is further round from 0 than the one before it, so no direction comes twice. Each is the
// lowest position, from 0 up, that has its direction.
pub spec fn Cycle.go_round_in_order(self, positions: [Int]) -> Bool {
  (every position in positions { @is_lowest(position) }) and every j in 0..positions.size {
    every i in 0..j { @steps(0, positions[i]) < @steps(0, positions[j]) }
  }
}
