// How much chance each position had to be observed.
part of circular

// Positions on a cycle, each with an exposure such as days, vehicles or hours watched. It takes
// three directions to fix a wave.
pub type Baseline { pub readonly cycle: Cycle, tally: Tally }
  claim @tally.size == @cycle.ring_size() and @tally.marks.size >= 3

Baseline is Equal

// Takes (position, exposure) pairs. Repeated positions add up, and an unlisted one has no exposure.
pub fn Baseline.new(cycle: Cycle, exposures: [(Int, Int)]) -> Baseline fails Problem {
  claim never panics
  claim terminates
  claim succeeds
    == (exposures.all(each => each.1 >= 0)
      and total_of(exposures) <= Int.max_value()
      and cycle.has_three_directions(exposures))

  // Other claims speak of a baseline's `exposure_at` and `total_exposure`. These tie them to the
  // caller's data.
  claim if succeeds {
    result.cycle == cycle and result.total_exposure() == total_of(exposures)
  }

  claim if succeeds {
    every position: Int {
      result.exposure_at(position) == cycle.weight_between(exposures, position, position)
    }
  } by {
    marks_keep_weight(cycle, exposures, position, position)
  }

  marks = cycle.marks_of(exposures) catch :negative_weight(index) { fail :negative_exposure(index) }
  if marks.is_empty() { fail :too_few_directions }
  tally = Tally.of(cycle.ring_size(), marks) else fail :total_exposure_too_large
  prove every position: Int {
    weight_on(tally.marks, cycle.point_at(position))
      == cycle.weight_between(exposures, position, position)
  } by {
    prove weight_on(tally.marks, cycle.point_at(position))
      == weight_within(tally.size, tally.marks, cycle.span_at(position, position))
  }

  proof marks_are_directions(cycle, exposures, tally)
  if tally.marks.size < 3 { fail :too_few_directions }
  Baseline { cycle, tally }
}

// Whether every direction has the same exposure.
fn Baseline.is_even(self) -> Bool {
  marks = @tally.marks
  marks.size == @tally.size and marks.all(mark => mark.weight == marks[0].weight)
}

fn Sample.check_against(self, baseline: Baseline) fails Problem {
  claim succeeds == @fits(baseline)
  claim if fails :no_exposure_at(position) { @is_first_unexposed(baseline, position) }

  if @cycle != baseline.cycle { fail :different_baseline_cycle }
  for index, mark in @tally.marks {
    if baseline.tally.weight_at(mark.point) == 0 {
      proof first_unexposed_mark(self, baseline, index)
      fail :no_exposure_at(@cycle.position_of(mark.point))
    }
  }
}

pub spec fn Baseline.total_exposure(self) -> Int { @tally.total }

pub spec fn Baseline.exposure_at(self, position: Int) -> Int {
  weight_within(@tally.size, @tally.marks, @cycle.span_at(position, position))
}

pub spec fn Cycle.has_three_directions(self, exposures: [(Int, Int)]) -> Bool {
  any a: Int {
    any b: Int {
      any c: Int {
        @steps(a, b) != 0
          and @steps(b, c) != 0
          and @steps(a, c) != 0
          and @weight_between(exposures, a, a) > 0
          and @weight_between(exposures, b, b) > 0
          and @weight_between(exposures, c, c) > 0
      }
    }
  }
}

// Whether they're on the same cycle, and nothing was observed where there's no exposure.
pub spec fn Sample.fits(self, baseline: Baseline) -> Bool {
  @cycle == baseline.cycle and every position: Int { not @is_unexposed(baseline, position) }
}

// Going round from 0, and named as an arc's end would be.
pub spec fn Sample.is_first_unexposed(self, baseline: Baseline, position: Int) -> Bool {
  @is_unexposed(baseline, position) and @cycle.is_lowest(position) and every other: Int {
    if @is_unexposed(baseline, other) { @cycle.steps(0, position) <= @cycle.steps(0, other) }
  }
}

pub spec fn Sample.is_unexposed(self, baseline: Baseline, position: Int) -> Bool {
  @weight_between(position, position) > 0 and baseline.exposure_at(position) == 0
}
