// Which problem is reported when a call has two, and how a problem prints. Each call's own refusals
// are tested with that call.
import circular {
  Baseline, Cycle, Problem, Sample, compare_means, compare_spreads, mean_difference,
}
import ./helpers { day_of, hours }

const huge_then_negative = [(0, Int.max_value()), (1, 1), (2, -1)]

fn three_watches() -> Baseline { Baseline(Cycle(24), [(0, 1), (4, 1), (8, 1)]) }

test "a negative weight is reported before a total that's too large" {
  expect day_of(huge_then_negative) fails :negative_weight(2)
}

test "too few groups are reported before a mean that isn't clear" {
  expect compare_means([hours([0, 12])]) fails :too_few_groups
}

test "a bad confidence is reported before anything about the data" {
  expect mean_difference(hours([0, 12]), hours([0, 12]), 95.0) fails :confidence_out_of_range
  expect hours([5]).peak_interval(three_watches(), 95.0) fails :confidence_out_of_range
}

test "a refusal says what's wrong in words" {
  expect Cycle(0) fails problem and "{problem}" == "a cycle's length must be at least 1"
  expect day_of(huge_then_negative) fails problem
    and "{problem}" == "the observation at index 2 has a negative weight"
  expect compare_spreads([hours([1, 2]), hours([3]), hours([4])]) fails problem
    and "{problem}" == "the group at index 1 has only one observation"
  expect hours([5]).wave(three_watches()) fails problem
    and "{problem}" == "position 5 was observed, but has no exposure"
}
