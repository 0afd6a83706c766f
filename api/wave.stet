// The wave that best fits a sample's rates against a baseline.
part of circular

// The level and the amplitude are in observations per unit of exposure. The peak is in the form of
// a mean, and is none exactly when the wave is flat.
pub data Wave { level: F64, amplitude: F64, peak: F64? }

// Fits a level plus one cosine wave to each position's count over its exposure, by least squares
// weighted by exposure. The peak may lie where there's no exposure, and the wave may dip below 0.
pub fn Sample.wave(self, baseline: Baseline) -> Wave fails Problem {
  claim succeeds == @fits(baseline)
  claim if fails :no_exposure_at(position) { @is_first_unexposed(baseline, position) }
  claim if succeeds { (result.peak is none) == @is_flat_against(baseline) } by {
    flatness_is_balance(self, baseline)
  }

  @check_against(baseline)
  found = Fit.of(@tally, baseline.tally)
  rate = F64(@tally.total) / F64(baseline.tally.total)
  Wave {
    level: rate * found.level(),
    amplitude: rate * found.amplitude(),
    peak: found.lean.map(lean => @cycle.place_of(lean.peak(found.frame))),
  }
}

// Runs from start forward to end, and so passes through 0 if end is the lower one. It holds the
// peak, but needn't be centered on it.
pub data PeakInterval { start: F64, end: F64 }

const fewest_for_peak_interval = 10

// Returns none with fewer than ten observations, and none unless the p-value of
// `rayleigh_test_against` is below one minus the confidence. That's what it takes to rule out any
// direction, and it then rules out at least half of them.
pub fn Sample.peak_interval(self, baseline: Baseline, confidence: F64 = 0.95) -> PeakInterval?
    fails Problem {
  claim succeeds == (@fits(baseline) and 0.0 < confidence < 1.0)
  claim if fails :no_exposure_at(position) { @is_first_unexposed(baseline, position) }
  claim if succeeds and result is not none {
    @total_weight() >= 10 and @rayleigh_test_against(baseline).p_value < 1.0 - confidence
  }

  claim if succeeds and result is not none { not @is_flat_against(baseline) } by {
    flatness_is_balance(self, baseline)
  }

  check_confidence(confidence)
  @check_against(baseline)
  if @tally.total < fewest_for_peak_interval { return none }
  found = Fit.of(@tally, baseline.tally)
  lean = try found.lean
  if not (@rayleigh_test_of_fit(baseline, found).p_value < 1.0 - confidence) { return none }

  (behind, ahead) = peak.margins(@tally, baseline.tally, found, lean, confidence)
  center = lean.peak(found.frame)
  PeakInterval {
    start: @cycle.place_of(center.turned(-behind)),
    end: @cycle.place_of(center.turned(ahead)),
  }
}

// Least squares gives a flat wave exactly when the counts, less what exposure explains, cancel out
// as directions. That's put in terms of polygons, as it is for a mean.
pub spec fn Sample.is_flat_against(self, baseline: Baseline) -> Bool {
  any sum: PolygonSum { @surplus_is_made_of(baseline, sum.polygons) }
}

spec fn Sample.surplus_is_made_of(self, baseline: Baseline, parts: [Polygon]) -> Bool {
  size = @cycle.ring_size()
  (every polygon in parts { polygon.is_on(size) }) and every position: Int {
    polygons.total_at(parts, size, @cycle.steps(0, position))
      == @weight_between(position, position) * baseline.total_exposure()
        - baseline.exposure_at(position) * @total_weight()
  }
}
