// Confidence intervals. Each takes the observations to be independent.
part of circular

// Runs from start forward to end, and so passes through 0 if end is the lower one. The margin is
// the distance from the mean to each.
pub data MeanInterval { start: F64, end: F64, margin: F64 }

// Returns none if the sample is too small or too spread out to rule out any direction. With ten or
// more observations, it's also none unless Rayleigh's p-value is below one minus the confidence.
pub fn Sample.mean_interval(self, confidence: F64 = 0.95) -> MeanInterval? fails Problem {
  claim if succeeds and result is not none { not @could_be_noise(confidence) }

  check_confidence(confidence)
  found = try @clear_mean(confidence)
  period = @cycle.period()
  margin = period * found.margin
  mean = @cycle.place_of(found.estimate.direction)
  MeanInterval {
    start: (mean - margin).floor_mod(period),
    end: (mean + margin).floor_mod(period),
    margin,
  }
}

// Noise seldom gives a smaller sample a margin, and a few close values that deserve one can be too
// few for Rayleigh's test.
const fewest_for_rayleigh = 10

// Returns none if the mean has no interval.
fn Sample.clear_mean(self, confidence: F64) -> ClearMean? {
  found = Moments.of(@tally)

  // A margin judges the mean's length along its own direction, but noise may point any way.
  is_found = @rayleigh_test_of(found).p_value < 1.0 - confidence
  if @tally.total >= fewest_for_rayleigh and not is_found { return none }

  estimate = try MeanEstimate.of(@tally, found)
  ClearMean { estimate, margin: try estimate.margin(confidence) }
}

// Whether there are ten or more observations, and Rayleigh's test finds no preferred direction in
// them at this confidence.
pub spec fn Sample.could_be_noise(self, confidence: F64) -> Bool {
  @total_weight() >= 10 and not (@rayleigh_test().p_value < 1.0 - confidence)
}

pub data SpreadInterval { tightest: Spread, widest: Spread }

// One observation gives an interval from no spread to the most possible.
pub fn Sample.spread_interval(self, confidence: F64 = 0.95) -> SpreadInterval fails Problem {
  check_confidence(confidence)
  found = Moments.of(@tally)
  estimate = ScatterEstimate.of(@tally, found) else return SpreadInterval {
    tightest: @cycle.spread_of(0.0),
    widest: @cycle.spread_of(-F64.infinity()),
  }

  // The estimate is corrected for bias, so the interval is stretched to hold the sample's own
  // spread.
  (least, most) = estimate.log_bounds(confidence)
  tightest = max(found.log_length, log_length_of(least))
  widest = min(found.log_length, log_length_of(most))
  SpreadInterval { tightest: @cycle.spread_of(tightest), widest: @cycle.spread_of(widest) }
}

fn log_length_of(log_scatter: F64) -> F64 {
  if log_scatter >= 0.0 { -F64.infinity() } else { (-log_scatter.exp()).log1p() / 2.0 }
}

// Widens each median in both directions until a sign test rejects the next position. It does the
// same for any rival that's too close to call, so data with several peaks may get an arc for each.
// A rival needn't have been observed, so there may also be an arc where the sample has no values.
// The arcs are in the order that they start, going round from 0, and no two overlap or touch.
pub fn Sample.median_interval(self, confidence: F64 = 0.95) -> Medians fails Problem {
  check_confidence(confidence)
  most = tails.most_heads(@tally.total, confidence)
  most_lead = tails.most_lead(@tally.total, confidence)
  spans = median_interval.possible_medians(@tally, most, most_lead) else return :everywhere
  :arcs(spans.map(span => @cycle.arc_of(span)))
}

fn check_confidence(confidence: F64) {
  if not (0.0 < confidence < 1.0) { fail Problem.confidence_out_of_range }
}
