// The positions where a sample's rate is highest.
part of circular

// The positions all tie. They're in order going round from 0, and named as an arc's end would be.
// The ratio is their rate over the overall rate. The p-value allows for their having been picked
// after seeing the data.
pub data HighestRate { positions: List<Int>, ratio: F64, p_value: F64 }

// Takes every direction to have the same exposure, and so finds the busiest positions.
pub fn Sample.highest_rate(self) -> HighestRate {
  observed = @tally.marks.map(mark => Rate { point: mark.point, count: mark.weight, exposure: 1 })
  @highest_rate_of(observed, @tally.size, @tally.size)
}

// A position's rate is its count over its exposure. One observation where there's very little
// exposure can have the highest.
pub fn Sample.highest_rate_against(self, baseline: Baseline) -> HighestRate fails Problem {
  @check_against(baseline)
  if baseline.is_even() { return @highest_rate() }

  observed = @tally.marks.map(mark => {
    Rate { point: mark.point, count: mark.weight, exposure: baseline.tally.weight_at(mark.point) }
  })

  @highest_rate_of(observed, baseline.tally.total, baseline.tally.marks.size)
}

// Only a position that was observed can have the highest rate, so the others are just counted.
fn Sample.highest_rate_of(
  self,
  observed: [Rate],
  total_exposure: Int,
  exposed_directions: Int,
) -> HighestRate {
  tied = rates.highest(observed)
  surest = tied.max_by(rate => rate.count) else panic("some rate is highest")
  chance = binomial.at_least(surest.count, @tally.total, surest.exposure, total_exposure)
  HighestRate {
    positions: tied.map(rate => @cycle.position_of(rate.point)),
    ratio: surest.ratio_to(@tally.total, total_exposure),

    // Any direction with exposure could have been the one, so this is Bonferroni's bound. It holds
    // however the position is picked.
    p_value: min(chance * F64(exposed_directions), 1.0),
  }
}
