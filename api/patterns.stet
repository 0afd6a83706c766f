// Tests of whether a sample departs from falling in proportion to a baseline's exposure.
//
// If every direction has the same exposure, each is the plain test. Otherwise its p-value allows
// for a few observations landing by chance where there's little exposure.
part of circular

// Tests for one peak in the rate, wherever that is. The statistic is Rayleigh's Z, measured from
// the baseline's own mean vector and in units of its own scatter.
pub fn Sample.rayleigh_test_against(self, baseline: Baseline) -> TestResult fails Problem {
  claim succeeds == @fits(baseline)
  claim if fails :no_exposure_at(position) { @is_first_unexposed(baseline, position) }

  @check_against(baseline)
  @rayleigh_test_of_fit(baseline, Fit.of(@tally, baseline.tally))
}

fn Sample.rayleigh_test_of_fit(self, baseline: Baseline, found: Fit) -> TestResult {
  if baseline.is_even() { return @rayleigh_test() }
  (statistic, p_value) = found.test_anywhere()
  TestResult { statistic, p_value }
}

// Tests whether the sample leans toward a position that was chosen before seeing the data, beyond
// what exposure explains. The statistic is that lean in standard errors. A small p-value doesn't
// show that the rate peaks there, or is even high there. To place a peak, use `peak_interval`.
pub fn Sample.v_test_against(self, baseline: Baseline, toward: Int) -> TestResult fails Problem {
  claim succeeds == @fits(baseline)
  claim if fails :no_exposure_at(position) { @is_first_unexposed(baseline, position) }

  @check_against(baseline)
  if baseline.is_even() { return @v_test(toward) }
  (statistic, p_value) = Fit.of(@tally, baseline.tally).test_toward(@cycle.point_of(toward))
  TestResult { statistic, p_value }
}

// Tests for a pattern of any shape in the rate, including peaks that cancel each other out. The
// statistic is Watson's U², in which each position counts by its exposure.
pub fn Sample.watson_test_against(self, baseline: Baseline) -> TestResult fails Problem {
  claim succeeds == @fits(baseline)
  claim if fails :no_exposure_at(position) { @is_first_unexposed(baseline, position) }

  @check_against(baseline)
  if baseline.is_even() { return @watson_test() }
  (statistic, p_value) = uneven_watson.compare(@tally, baseline.tally)
  TestResult { statistic, p_value }
}
