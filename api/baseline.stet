// How much chance each position had to be observed.
part of circular

// Positions on a cycle, each with an exposure such as days, vehicles or hours watched. It takes
// three directions to fix a wave.
pub type Baseline { pub readonly cycle: Cycle, tally: Tally }
  claim @tally.size == @cycle.ring_size() and @tally.marks.size >= 3

Baseline is Equal

// Takes (position, exposure) pairs. Repeated positions add up, and an unlisted one has no exposure.
pub fn Baseline.new(cycle: Cycle, exposures: [(Int, Int)]) -> Baseline fails Problem {
  marks = cycle.marks_of(exposures) catch :negative_weight(index) { fail :negative_exposure(index) }
  if marks.is_empty() { fail :too_few_directions }
  tally = Tally.of(cycle.ring_size(), marks) else fail :total_exposure_too_large
  if tally.marks.size < 3 { fail :too_few_directions }
  Baseline { cycle, tally }
}

fn Sample.check_against(self, baseline: Baseline) fails Problem {
  if @cycle != baseline.cycle { fail :different_baseline_cycle }
  for mark in @tally.marks {
    if baseline.tally.weight_at(mark.point) == 0 {
      fail :no_exposure_at(@cycle.position_of(mark.point))
    }
  }
}
