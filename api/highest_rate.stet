// The positions where a sample's rate is highest.
part of circular

// The positions all tie. They're in order going round from 0, and named as an arc's end would be.
// The ratio is their rate over the overall rate.
pub data HighestRate { positions: List<Int>, ratio: F64 }

// Takes every direction to have the same exposure, and so finds the busiest positions.
pub fn Sample.highest_rate(self) -> HighestRate {
  tied = rates.highest(@tally.marks.map(mark => {
    Rate { point: mark.point, count: mark.weight, exposure: 1 }
  }))

  HighestRate {
    positions: tied.map(rate => @cycle.position_of(rate.point)),
    ratio: tied[0].ratio_to(@tally.total, @tally.size),
  }
}

// A position's rate is its count over its exposure. One observation where there's very little
// exposure can have the highest.
pub fn Sample.highest_rate_against(self, baseline: Baseline) -> HighestRate fails Problem {
  @check_against(baseline)
  if baseline.is_even() { return @highest_rate() }

  // Something was observed, so a position where nothing was can't have the highest rate.
  tied = rates.highest(@tally.marks.map(mark => {
    Rate { point: mark.point, count: mark.weight, exposure: baseline.tally.weight_at(mark.point) }
  }))

  HighestRate {
    positions: tied.map(rate => @cycle.position_of(rate.point)),
    ratio: tied[0].ratio_to(@tally.total, baseline.tally.total),
  }
}
