// Connects the caller's positions to points on the ring.
part of circular

spec fn Cycle.point_at(self, position: Int) -> Int {
  claim 0 <= result < @ring_size()

  wrapped = position.floor_mod(@ring_size())
  if not @is_interleaved() { return wrapped }
  if 2 * wrapped < @length { 2 * wrapped } else { 2 * wrapped - @length }
}

spec fn Cycle.span_at(self, start: Int, end: Int) -> Span {
  Span { start: @point_at(start), end: @point_at(end) }
}

spec fn Cycle.marks_at(self, observations: [(Int, Int)]) -> [Mark] {
  claim every mark in result { mark.point < @ring_size() }
  claim if observations.all(each => 0 <= each.1 <= Int.max_value()) {
    weight_of(result) == total_of(observations)
  }

  (position, weight) = observations.last() else return []
  earlier = @marks_at(observations[..observations.size - 1])
  if 0 < weight <= Int.max_value() {
    earlier + [Mark { point: @point_at(position), weight }]
  } else {
    earlier
  }
}

proof fn steps_are_gaps(cycle: Cycle, from: Int, to: Int) {
  claim cycle.steps(from, to) == gap(cycle.ring_size(), cycle.point_at(from), cycle.point_at(to))

  difference_wraps(cycle.ring_size(), from, to)
  double_wraps(cycle.ring_size(), to - from)
}

proof fn difference_wraps(size: Int, from: Int, to: Int) {
  require size >= 1
  claim (to - from).floor_mod(size) == gap(size, from.floor_mod(size), to.floor_mod(size))
}

proof fn double_wraps(size: Int, number: Int) {
  require size >= 1

  spec twice = 2 * number.floor_mod(size)
  claim (2 * number).floor_mod(size) == if twice < size { twice } else { twice - size }
}

proof fn remainder_is(size: Int, number: Int, laps: Int, remainder: Int) {
  require 0 <= remainder < size and number == laps * size + remainder
  claim number.floor_mod(size) == remainder
}

proof fn same_direction_same_point(cycle: Cycle, a: Int, b: Int) {
  require cycle.is_whole_cycles(b - a)
  claim cycle.point_at(a) == cycle.point_at(b)

  steps_are_gaps(cycle, a, b)
  halves = if (b - a) % cycle.length == 0 {
    (b - a) / cycle.length * 2
  } else {
    2 * (b - a) / cycle.length
  }

  if cycle.is_interleaved() {
    remainder_is(cycle.length, 2 * (b - a), halves, 0)
  } else if cycle.opposites == :same {
    remainder_is(cycle.length / 2, b - a, halves, 0)
  }
}

proof fn weight_at_a_position(sample: Sample, position: Int) {
  spec point = sample.cycle.point_at(position)
  claim sample.cycle.steps(0, position) == point
  claim sample.weight_between(position, position) == sample.tally.weights()[point]

  steps_are_gaps(sample.cycle, 0, position)
}

proof fn marks_keep_weight(cycle: Cycle, observations: [(Int, Int)], start: Int, end: Int) {
  claim if observations.all(each => 0 <= each.1 <= Int.max_value()) {
    weight_within(cycle.ring_size(), cycle.marks_at(observations), cycle.span_at(start, end))
      == cycle.weight_between(observations, start, end)
  }

  if observations.last() is some(last) {
    marks_keep_weight(cycle, observations[..observations.size - 1], start, end)
    steps_are_gaps(cycle, start, end)
  }
}
