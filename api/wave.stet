// The wave that best fits a sample's rates against a baseline.
part of circular

// The level and the amplitude are in observations per unit of exposure. The peak is in the form of
// a mean, and is none exactly when the wave is flat.
pub data Wave { level: F64, amplitude: F64, peak: F64? }

// Fits a level plus one cosine wave to each position's count over its exposure, by least squares
// weighted by exposure. The peak may lie where there's no exposure, and the wave may dip below 0.
pub fn Sample.wave(self, baseline: Baseline) -> Wave fails Problem {
  @check_against(baseline)
  found = Fit.of(@tally, baseline.tally)
  rate = F64(@tally.total) / F64(baseline.tally.total)
  Wave {
    level: rate * found.level(),
    amplitude: rate * found.amplitude(),
    peak: found.lean.map(lean => @cycle.place_of(lean.peak(found.frame))),
  }
}

// Runs from start forward to end, and so passes through 0 if end is the lower one. It holds the
// peak, but needn't be centered on it.
pub data PeakInterval { start: F64, end: F64 }

const fewest_for_peak_interval = 10

// Returns none with fewer than ten observations, and none unless the p-value of
// `rayleigh_test_against` is below one minus the confidence. That's what it takes to rule out any
// direction, and it then rules out at least half of them.
pub fn Sample.peak_interval(self, baseline: Baseline, confidence: F64 = 0.95) -> PeakInterval?
    fails Problem {
  check_confidence(confidence)
  @check_against(baseline)
  if @tally.total < fewest_for_peak_interval { return none }
  found = Fit.of(@tally, baseline.tally)
  lean = try found.lean
  if not (@rayleigh_test_of_fit(baseline, found).p_value < 1.0 - confidence) { return none }

  (behind, ahead) = peak.margins(@tally, baseline.tally, found, lean, confidence)
  center = lean.peak(found.frame)
  PeakInterval {
    start: @cycle.place_of(center.turned(-behind)),
    end: @cycle.place_of(center.turned(ahead)),
  }
}
