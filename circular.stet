// Statistics for angles, times of day and other values that wrap around.
//
//     bedtimes = Sample(Cycle(24), [23, 1])
//     expect bedtimes.mean() == 0.0
//
// This file has the sample and the failures. Each part in api/ adds one kind of answer.

pub module

import math { tau }
import ./exact/covering
import ./exact/median
import ./exact/median_interval
import ./exact/polygons { Polygon, PolygonSum }
import ./exact/rates { Rate }
import ./exact/ring { Point, RingSize, Span, gap }
import ./exact/tally {
  Mark, Tally, distance_from, full_ring_has_each_point, marks_are_apart, weight_of, weight_on,
  weight_within,
}
import ./numeric/binomial
import ./numeric/estimates { ClearMean, MeanEstimate, ScatterEstimate }
import ./numeric/fit { Fit }
import ./numeric/mean_comparison
import ./numeric/moments { Direction, Moments }
import ./numeric/peak
import ./numeric/ranks
import ./numeric/spread_comparison
import ./numeric/tails
import ./numeric/uneven_watson
import ./numeric/watson
import ./numeric/windings

part api/cycle, api/arcs, api/medians, api/mean, api/clustering, api/intervals, api/comparisons
part api/baseline, api/patterns, api/wave, api/highest_rate
part laws, lemmas/positions, lemmas/arcs, lemmas/rotation, lemmas/medians, lemmas/mean
part lemmas/baseline, lemmas/highest_rate

// Why a call was refused. An index counts from 0.
pub type Problem =
  | length_not_positive
  | no_observations
  | negative_weight(Int)  // The index of the observation.
  | total_weight_too_large
  | share_out_of_range
  | confidence_out_of_range
  | too_few_groups
  | different_cycles
  | no_clear_mean(Int)       // The index of the group.
  | single_observation(Int)  // The index of the group.
  | negative_exposure(Int)   // The index of the exposure.
  | total_exposure_too_large
  | too_few_directions
  | different_baseline_cycle
  | no_exposure_at(Int)  // The first position, going round from 0, that was observed without any.

Problem is Shown {
  fn text(self) -> Text {
    match self {
      :length_not_positive => "a cycle's length must be at least 1"
      :no_observations => "a sample needs an observation whose weight is above 0"
      :negative_weight(index) => "the observation at index {index} has a negative weight"
      :total_weight_too_large => "the weights add up to more than {Int.max_value()}"
      :share_out_of_range => "a share must be more than 0, and at most the whole"
      :confidence_out_of_range => "a confidence must be between 0 and 1, such as 0.95"
      :too_few_groups => "a comparison needs at least two groups"
      :different_cycles => "the groups aren't all on the same cycle"
      :no_clear_mean(index) => "the group at index {index} has no clear mean direction"
      :single_observation(index) => "the group at index {index} has only one observation"
      :negative_exposure(index) => "the exposure at index {index} is negative"
      :total_exposure_too_large => "the exposures add up to more than {Int.max_value()}"
      :too_few_directions => "a baseline needs exposure in at least three directions"
      :different_baseline_cycle => "the sample and the baseline aren't on the same cycle"
      :no_exposure_at(position) => "position {position} was observed, but has no exposure"
    }
  }
}

// The p-value is the chance of a statistic at least this large if there's nothing to find. It's an
// approximation that improves as samples grow.
pub data TestResult { statistic: F64, p_value: F64 }

// One or more observations on a cycle.
pub type Sample { pub readonly cycle: Cycle, tally: Tally }
  claim @tally.size == @cycle.ring_size()

Sample is Equal

// A position may be any Int, since whole cycles are ignored.
pub fn Sample.new(cycle: Cycle, positions: [Int]) -> Sample fails Problem {
  claim never panics
  claim terminates

  spec once_each = positions.map(position => (position, 1))
  claim succeeds == (positions.size > 0)
  claim if succeeds { identical(result, Sample.weighted(cycle, once_each)) }

  Sample.weighted(cycle, positions.map(position => (position, 1)))
}

// Takes (position, weight) pairs. A weight says how many times its position was observed, and may
// be 0.
pub fn Sample.weighted(cycle: Cycle, observations: [(Int, Int)]) -> Sample fails Problem {
  claim never panics
  claim terminates
  claim succeeds
    == (observations.all(each => each.1 >= 0) and 1 <= total_of(observations) <= Int.max_value())
  claim if succeeds {
    result.cycle == cycle and result.total_weight() == total_of(observations)
  }

  // Other claims speak of a sample's `weight_between` and `total_distance`. These tie them to the
  // caller's data.
  claim if succeeds {
    every start: Int {
      every end: Int {
        result.weight_between(start, end) == cycle.weight_between(observations, start, end)
      }
    }
  } by {
    marks_keep_weight(cycle, observations, start, end)
  }

  claim if succeeds {
    every from: Int {
      result.total_distance(from) == cycle.total_distance(observations, from)
    }
  } by {
    marks_keep_distance(cycle, observations, from)
  }

  marks = cycle.marks_of(observations)
  if marks.is_empty() { fail :no_observations }
  Sample { cycle, tally: Tally.of(cycle.ring_size(), marks) else fail :total_weight_too_large }
}

fn Cycle.marks_of(self, observations: [(Int, Int)]) -> List<Mark> fails Problem {
  claim succeeds == observations.all(each => each.1 >= 0)
  claim if succeeds { result == @marks_at(observations) }

  var marks = List<Mark>()
  for index, (position, weight) in observations {
    if weight < 0 { fail :negative_weight(index) }
    if weight > 0 { marks.push(Mark { point: @point_of(position), weight }) }
  }

  marks
}

// The number of observations, counting each as often as its weight says.
pub fn Sample.total_weight(self) -> Int { @tally.total }

// The weight on the arc from start forward to end, including both.
pub spec fn Cycle.weight_between(self, observations: [(Int, Int)], start: Int, end: Int) -> Int {
  observations.sum(each => if @steps(start, each.0) <= @steps(start, end) { each.1 } else { 0 })
}

pub spec fn Sample.weight_between(self, start: Int, end: Int) -> Int {
  weight_within(@tally.size, @tally.marks, @cycle.span_at(start, end))
}

// The weighted sum of the distances from a position to the observations, the short way round.
pub spec fn Cycle.total_distance(self, observations: [(Int, Int)], from: Int) -> Int {
  observations.sum(each => each.1 * min(@steps(from, each.0), @steps(each.0, from)))
}

pub spec fn Sample.total_distance(self, from: Int) -> Int {
  distance_from(@tally.size, @tally.marks, @cycle.point_at(from))
}

pub spec fn total_of(observations: [(Int, Int)]) -> Int { observations.sum(each => each.1) }
