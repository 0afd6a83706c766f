import circular { Baseline, Cycle }
import ./helpers { Small }

test "a bad baseline is refused" {
  day = Cycle(24)
  expect Baseline(day, [(0, 3), (1, -1), (2, 4), (3, 2)]) fails :negative_exposure(1)
  expect Baseline(day, [(0, 0), (1, -1), (2, -1)]) fails :negative_exposure(1)
  expect Baseline(day, [(0, Int.max_value() - 1), (1, 1), (2, 1)]) fails :total_exposure_too_large
  expect Baseline(day, [(0, Int.max_value() - 2), (1, 1), (2, 1)]).cycle == day
  expect Baseline(day, []) fails :too_few_directions
  expect Baseline(day, [(0, 1), (1, 1), (2, 0), (25, 1)]) fails :too_few_directions
}

test "opposites count as one direction only if the cycle says so" {
  exposures = [(0, 1), (90, 1), (180, 1)]
  expect Baseline(Cycle(360), exposures).cycle == Cycle(360)
  expect Baseline(Cycle(360, :same), exposures) fails :too_few_directions
}

test "a baseline is accepted exactly when three directions have exposure" (small: Small) {
  exposures = small.observations()
  exposed = small.directions().count(direction => {
    exposures.any(((at, exposure)) => exposure > 0 and small.halves_forward(at, direction) == 0)
  })

  if exposed >= 3 {
    expect Baseline(small.cycle(), exposures).cycle == small.cycle()
  } else {
    expect Baseline(small.cycle(), exposures) fails :too_few_directions
  }
}

test "repeated positions add up, in any order and on any lap" {
  plain = Baseline(Cycle(24), [(0, 3), (5, 1), (9, 2)])
  expect Baseline(Cycle(24), [(-15, 2), (24, 1), (7, 0), (5, 1), (0, 2)]) == plain
  expect Baseline(Cycle(24), [(0, 2), (5, 1), (9, 2)]) != plain
}
