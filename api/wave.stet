// The wave that best fits a sample's rates against a baseline.
part of circular

// The level and the amplitude are in observations per unit of exposure. The peak is in the form of
// a mean, and is none exactly when the wave is flat.
pub data Wave { level: F64, amplitude: F64, peak: F64? }

// Fits a level plus one cosine wave to each position's count over its exposure, by least squares
// weighted by exposure. The peak may lie where there's no exposure, and the wave may dip below 0.
pub fn Sample.wave(self, baseline: Baseline) -> Wave fails Problem {
  @check_against(baseline)
  found = Fit.of(@tally, baseline.tally)
  rate = F64(@tally.total) / F64(baseline.tally.total)
  Wave {
    level: rate * found.level(),
    amplitude: rate * found.amplitude(),
    peak: found.lean.map(lean => @cycle.place_of(lean.peak(found.frame))),
  }
}
