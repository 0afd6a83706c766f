import circular { Cycle, Sample }
import ./helpers { Small, hours }

test "bad input is refused" {
  expect Cycle(each(0, -1, Int.min_value())) fails :length_not_positive
  day = Cycle(24)
  expect Sample(day, []) fails :no_observations
  expect Sample.weighted(day, [(3, 0)]) fails :no_observations
  expect Sample.weighted(day, [(3, 2), (4, -1)]) fails :negative_weight(1)
  expect Sample.weighted(day, [(3, Int.max_value()), (4, 1)]) fails :total_weight_too_large
}

test "a weight counts repeats, in any order" {
  weighted = Sample.weighted(Cycle(24), [(5, 2), (9, 0), (1, 1), (5, 1)])
  expect weighted == hours([5, 1, 5, 5])
  expect weighted != hours([5, 1, 1, 5])
  expect weighted.total_weight() == 4
}

test "adding whole cycles changes nothing" (small: Small, laps: i32) {
  var moved = small.observations()
  for index in 0..moved.size { moved[index].0 += (index + laps) * small.length }
  expect Sample.weighted(small.cycle(), moved) == small.sample()
}

test "the ends of Int wrap like any other position" {
  expect hours([Int.min_value(), Int.max_value()]) == hours([16, 7])
  longest = Cycle(Int.max_value(), each(:different, :same))
  expect Sample(longest, [Int.min_value(), Int.max_value()]) == Sample(longest, [-1, 0])
}

test "opposites are the same only if the cycle says so" {
  axes = Cycle(360, opposites: :same)
  expect Sample(axes, [10, 200]) == Sample(axes, [190, 20])
  expect hours([1]) != hours([13])
}
